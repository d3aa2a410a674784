test "an edit is missed if it's to the last title that was fetched, or an earlier one" {
  edits =
    ["Ant", "Dog", "Cat", "Bee", "Eel"].map(page => Edit { number: 0, at: 0s, page, summary: "" })
  expect first_missed(edits, 0, none) == 5
  expect first_missed(edits, 1, "Ant") == 5
  expect first_missed(edits, 1, "Bee") == 3
  expect first_missed(edits, 1, "Cow") == 2
  expect first_missed(edits, 1, "Dog") == 1
  expect first_missed(edits, 5, "Fox") == 5
}
