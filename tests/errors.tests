// How the package's errors print.

import alphashapes { InvalidLeastArea, InvalidLeastSize, InvalidRadius }

test "each error says what's wanted" {
  (radius, size, area) = (InvalidRadius {}, InvalidLeastSize {}, InvalidLeastArea {})
  expect "{radius}" == "a radius must be a finite number that isn't negative"
  expect "{size}" == "a least size must be at least 1"
  expect "{area}" == "a least area can't be negative"
}
