import system { FakeStdout }

test "the report finds the atoll, its lagoon and the two islets" with Console = FakeStdout.new() {
  shapes = AlphaShapes(survey.sightings())
  (radius, colonies) = try find_colonies(shapes)
  print_report(shapes, radius, colonies)
  expect Console.out.utf8_lossy() == """
    The features that last longest:
      an island of 520 nests at (177, 200), from radius 0.0 on
      an island of 1 nest at (12, 288), from radius 0.0 to 39.3
      an island of 53 nests at (320, 74), from radius 0.0 to 33.4
      an island of 1 nest at (232, 292), from radius 0.0 to 32.7
      an island of 121 nests at (341, 210), from radius 0.0 to 32.4
    The colonies at radius 19.3:
      340 nests, 45 on the outline, 1 hole
        a hole beside (68, 171), from radius 8.5 to 35.3
      120 nests, 25 on the outline, 0 holes
      52 nests, 15 on the outline, 0 holes
    Left out as noise: 8 sightings

    """
}

test "the noise is just the false sightings, which mislead a plain pick" {
  shapes = AlphaShapes(survey.sightings())
  (_, colonies) = try find_colonies(shapes)
  expect colonies.noise == survey.false_sightings().sorted()

  plain = shapes.shape_at((try shapes.radii_for_exactly(colony_count)).from)
  expect plain.islands.map(island => island.points.size) == [466, 1, 53]
}

test "the picture has a panel for each radius, and one of the colonies" {
  shapes = AlphaShapes(survey.sightings())
  (radius, colonies) = try find_colonies(shapes)
  svg = picture.draw(shapes, [16, 80], radius, colonies).text()
  expect svg.contains("radius 16: 10 islands, 1 hole<")
  expect svg.contains("radius 80: 1 island, 0 holes<")
  expect svg.count("Z") == 10 and svg.count("<circle") == 3 * 520

  cleaned = try svg.split_text("<g ").last()
  expect cleaned.contains("cleaned at radius 19.3: 3 islands, 1 hole<")
  expect cleaned.count("Z") == 4 and cleaned.count("#d1495b") == 8
}
