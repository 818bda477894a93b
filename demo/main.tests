import system { FakeStdout }

test "the report finds the atoll, its lagoon and the two islets" with Console = FakeStdout.new() {
  print_report(AlphaShapes(survey.nests()))
  expect Console.out.utf8_lossy() == """
    The features that last longest:
      an island of 512 nests at (177, 200), from radius 0.0 on
      a hole beside (65, 148), from radius 8.5 to 60.2
      an island of 52 nests at (320, 74), from radius 0.0 to 39.6
      an island of 120 nests at (341, 210), from radius 0.0 to 32.4
      a hole beside (230, 154), from radius 40.9 to 52.0
    The three islands at radius 20.0:
      340 nests, 45 on the outline, 1 hole
      120 nests, 24 on the outline, 0 holes
      52 nests, 15 on the outline, 0 holes

    """
}

test "the picture has a panel for each radius" {
  svg = picture.draw(AlphaShapes(survey.nests()), [16, 80]).text()
  expect svg.contains("radius 16: 3 islands, 1 hole<")
  expect svg.contains("radius 80: 1 island, 0 holes<")
  expect svg.count("Z") == 5 and svg.count("<circle") == 2 * 512
}
