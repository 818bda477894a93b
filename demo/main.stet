// A program that uses the package. It finds three colonies and a lagoon in a made-up survey of
// seabird nests, which has some false sightings. With the argument `svg`, it draws them instead.

import alphashapes { AlphaShapes, CleanedShape, Cleaner, Lifetime, Radius }
import ./picture
import ./survey

const colony_count = 3
const least_size = 20
const least_life = 15

fn main() -> u8 {
  shapes = AlphaShapes(survey.sightings())
  (radius, colonies) = find_colonies(shapes) else {
    Log.line("no radius gives {colony_count} colonies")
    return 1
  }

  match Env.args() {
    [] => print_report(shapes, radius, colonies)
    ["svg"] => Console.print(picture.draw(shapes, [4, 6, 9, 16, 80], radius, colonies).text())
    else => {
      Log.line("the only argument is `svg`, which is optional")
      return 2
    }
  }

  0
}

// The islands are ragged when they first form, so this looks in the middle of their steadiest
// range.
fn find_colonies(shapes: AlphaShapes) -> (F64, CleanedShape)? {
  cleaner = Cleaner(shapes, least_size, Radius.from_int(least_life))
  range = try cleaner.steadiest_range_for(colony_count)
  middle = (range.from.to_float() + (try range.until).to_float()) / 2.0
  (middle, cleaner.shape_at(Radius.from_float(middle)))
}

fn print_report(shapes: AlphaShapes, radius: F64, colonies: CleanedShape) {
  Console.print("The features that last longest:")
  for life in shapes.lifetimes().first_items(5) { Console.print("  {describe(life)}") }

  Console.print("The colonies at radius {radius.to_fixed(1)}:")
  for island in colonies.islands {
    holes = island.holes.size.with_noun("hole", "holes")
    Console.print("  {island.points.size} nests, {island.outline.size} on the outline, {holes}")
    for hole in island.holes { Console.print("    {describe(hole.lifetime)}") }
  }

  Console.print("Left out as noise: {colonies.noise.size.with_noun("sighting", "sightings")}")
}

fn describe(life: Lifetime) -> Text {
  what = match life.feature {
    :island(island) => "an island of {island.size.with_noun("nest", "nests")} at {island.name}"
    :hole(hole) => "a hole beside {hole.closed_by[0]}"
  }

  until = life.death.map(death => "to {death.to_float().to_fixed(1)}") else "on"
  "{what}, from radius {life.birth.to_float().to_fixed(1)} {until}"
}
