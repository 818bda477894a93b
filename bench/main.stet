// Times the package on large sets, and checks that its answers still agree with each other there.
// Its argument is the number of points, which is a million if it's left out.

import alphashapes { AlphaShapes, Cleaner, Lifetime, Point, Radius }
import random

type Layout = scattered | crowded | grid | parabola | line | full_range

const least_size = 5

// This is the slowest, since each hole has to be measured, and nearly all of them stay.
const least_area = 1

fn points_in(layout: Layout, count: Size) -> List<Point> {
  var rng = random.new(1)
  side = count.isqrt() + 1
  List.filled_by(count, i => match layout {
    :scattered => Point { x: rng.below(1_000_000_000), y: rng.below(1_000_000_000) }
    :crowded => Point { x: rng.below(4 * side), y: rng.below(4 * side) }
    :grid => Point { x: i / side, y: i % side }
    :parabola => Point { x: i, y: i * i }
    :line => Point { x: i, y: -3 * i }
    :full_range => Point { x: Int.wrap(rng.next()), y: Int.wrap(rng.next()) }
  })
}

// Returns whether the shapes, the counts, the ranges and the lifetimes agreed.
fn measure(layout: Layout, count: Size) -> Bool {
  points = points_in(layout, count)
  start = Clock.monotonic()
  shapes = AlphaShapes(points)
  built = Clock.monotonic()
  radius = shapes.radius_for_at_most(count / 100 + 1) else panic("one island is always reached")
  shape = shapes.shape_at(radius)
  traced = Clock.monotonic()
  lifetimes = shapes.lifetimes()
  listed = Clock.monotonic()
  least_life = Radius.from_float(0.1)
  cleaner = Cleaner(shapes, least_size, least_life)
  steadiest = cleaner.steadiest_range_for(cleaner.island_count_at(radius))
  ranged = Clock.monotonic()
  cleaned = cleaner.shape_at(radius)
  drawn = Clock.monotonic()
  mapper = Cleaner(shapes, least_size, least_life, least_area)
  ready = Clock.monotonic()
  mapped = mapper.shape_at(radius)
  times = [
    built - start,
    traced - built,
    listed - traced,
    ranged - listed,
    drawn - ranged,
    Clock.monotonic() - ready,
  ]
  print_row(layout.name, times.map(time => "{time.ms()} ms"))

  counts = shapes.counts_at(radius)
  alive = lifetimes.filter(life => is_alive(life, radius))
  shape.islands.size == counts.islands
    and shape.holes().size == counts.holes
    and alive.count(life => life.feature is :island(_)) == counts.islands
    and alive.count(life => life.feature is :hole(_)) == counts.holes
    and cleaned.islands.size == shape.islands.count(island => island.points.size >= least_size)
    and cleaned.islands.sum(island => island.points.size) + cleaned.noise.size == counts.vertices
    and cleaned.islands.all(island => island.holes.all(hole => is_alive(hole.lifetime, radius)))
    and mapped.noise == cleaned.noise
    and mapped.islands.size == cleaned.islands.size
    and steadiest is some(range)
    and cleaner.island_count_at(range.from) == cleaned.islands.size
}

fn is_alive(life: Lifetime, radius: Radius) -> Bool {
  life.birth.compare(radius) <= 0 and not (life.death is some(death) and death.compare(radius) <= 0)
}

fn print_row(name: Str, cells: [Text]) {
  Console.print(name.pad_end(10) + cells.map(cell => cell.pad_start(11)).join(""))
}

fn main() -> u8 {
  wanted = if Env.args() is [arg] { arg.to_int() } else { 1_000_000 }
  count = Size.of(wanted else -1) else {
    Log.line("the argument is a number of points")
    return 2
  }

  print_row("", ["new", "shape_at", "lifetimes", "ranges", "cleaned", "with area"])
  for layout in Layout.all {
    if not measure(layout, count) {
      Log.line("the answers disagree")
      return 1
    }
  }

  0
}
