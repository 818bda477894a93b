import /tests/clouds { at }
import ./circle { Circle }
import ./geometry { Point }

// Each circle's rank, when it's given an edge or two of its own in a mesh.
fn ranks(circles: [Circle]) -> List<Size> {
  var mesh = Mesh.new(circles.flat_map(three_points)), cells = List<Cell>()
  for index, circle in circles {
    half = mesh.add_edge(3 * index, 3 * index + 1)
    _ = mesh.extend(half, 3 * index + 2)
    cells.push(if circle is :across(_, _) { :edge(half) } else { :triangle(half) })
  }

  expect cells.map(cell => cell.circle(mesh)) == circles
  ranked = rank_by_radius(mesh, cells)
  expect ranked.map(entry => entry.rank).is_sorted()
  ranked.sorted_by(entry => entry.index).map(entry => entry.rank)
}

fn three_points(circle: Circle) -> List<Point> {
  match circle {
    :across(a, b) => [a, b, a]
    :through(a, b, c) => [a, b, c]
  }
}

expect ranks([]) == []

test "equal circles share a rank, however they're given" {
  expect ranks([
    :through(at(5, 0), at(-3, 4), at(0, -5)),
    :across(at(0, 0), at(11, 0)),
    :across(at(1, 1), at(7, 9)),
    :across(at(0, 0), at(9, 0)),
  ]) == [2, 3, 2, 1]
}

test "equal circles tie when their keys differ" {
  var differing = 0
  for n in [1_000_000, 100_000_000].flat_map(from => List.filled_by(50, i => from + i)) {
    triangle = Circle.through(at(5 * n, 0), at(-3 * n, 4 * n), at(0, -5 * n))
    edge = Circle.across(at(0, 0), at(10 * n, 0))
    expect ranks([triangle, edge]) == [1, 1]
    differing += Int(triangle.key() != edge.key())
  }

  expect differing > 0
}

test "unequal circles don't tie when their keys do" {
  larger = Circle.across(at(0, 0), at(1 << 60, 1))
  smaller = Circle.across(at(0, 0), at(1 << 60, 0))
  expect larger.key() == smaller.key()
  expect ranks([larger, smaller, larger]) == [2, 1, 2]
}
