fn after_moving(from: Size, before: Size?) -> Text {
  var letters: List<Text> = ["a", "b", "c"]
  move(edit letters, from, before)
  letters.join("")
}

test "an item goes ahead of any other, stays ahead of itself, or goes last" {
  places: List<Size?> = [0, 1, 2, none]
  expect places.map(before => after_moving(0, before)) == ["abc", "abc", "bac", "bca"]
  expect places.map(before => after_moving(1, before)) == ["bac", "abc", "abc", "acb"]
  expect places.map(before => after_moving(2, before)) == ["cab", "acb", "abc", "abc"]
}
