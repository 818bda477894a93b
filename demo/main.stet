// A program that uses the package. It finds the islands and the lagoon in a made-up survey of
// seabird nests. With the argument `svg`, it draws the survey at six radii instead.

import alphashapes { AlphaShapes, Lifetime, Radius }
import ./picture
import ./survey

fn main() -> u8 {
  shapes = AlphaShapes(survey.nests())
  match Env.args() {
    [] => print_report(shapes)
    ["svg"] => Console.print(picture.draw(shapes, [4, 6, 9, 16, 40, 80]).text())
    else => {
      Log.line("the only argument is `svg`, which is optional")
      return 2
    }
  }

  0
}

fn print_report(shapes: AlphaShapes) {
  Console.print("The features that last longest:")
  for life in shapes.lifetimes().first_items(5) { Console.print("  {describe(life)}") }

  // The islands are ragged when they first form, so this looks in the middle of their range.
  if shapes.radii_for_exactly(3) is some(range) and range.until is some(until) {
    middle = (range.from.to_float() + until.to_float()) / 2.0
    Console.print("The three islands at radius {middle.to_fixed(1)}:")
    for island in shapes.shape_at(Radius.from_float(middle)).islands {
      holes = island.holes.size.with_noun("hole", "holes")
      Console.print("  {island.points.size} nests, {island.outline.size} on the outline, {holes}")
    }
  }
}

fn describe(life: Lifetime) -> Text {
  what = match life.feature {
    :island(island) => "an island of {island.size.with_noun("nest", "nests")} at {island.name}"
    :hole(hole) => "a hole beside {hole.closed_by[0]}"
  }

  until = life.death.map(death => "to {death.to_float().to_fixed(1)}") else "on"
  "{what}, from radius {life.birth.to_float().to_fixed(1)} {until}"
}
