import /tests/clouds { grid }

test "a mesh isn't finished while a removed edge's number is unused" {
  var mesh = Mesh.new(grid(0, 1))
  half = mesh.add_edge(0, 1)
  expect mesh.is_finished()
  mesh.remove(half)
  expect not mesh.is_finished()
  expect mesh.add_edge(2, 3) == half and mesh.is_finished()
}

test "a mesh isn't finished if an edge runs from a vertex to itself" {
  var mesh = Mesh.new(grid(0, 1))
  _ = mesh.add_edge(2, 2)
  expect not mesh.is_finished()
}
