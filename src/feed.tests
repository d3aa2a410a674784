fn Feed.pages(self) -> List<Text> { @logs.map(log => log.edits.map(e => e.page).join(" ")) }

test "an edit goes to the open log that holds its page" {
  var feed = Feed.new()
  feed.publish("Zebra", "")
  feed.split(0, "M")
  for page in ["Zebra", "Ant", "M"] { feed.publish(page, "") }
  feed.merge(2, 1)
  for page in ["Ant", "Zebra"] { feed.publish(page, "") }

  expect feed.pages() == ["Zebra", "Ant", "Zebra M", "Ant Zebra"]
  expect feed.logs.map(log => log.parents.size) == [0, 1, 1, 2]
  expect feed.logs[3].parents == [1, 2]
  expect feed.logs.map(log => log.is_closed) == [true, true, true, false]
}

test "a split or merge that makes no sense is refused, and changes nothing" {
  var feed = Feed.new()
  feed.split(0, "M")
  feed.split(2, "T")
  before = feed.logs

  expect feed.split(0, "C") fails :closed
  expect feed.split(3, each("A", "M", "T", "Z")) fails :boundary_outside
  expect feed.merge(1, 2) fails :closed
  expect feed.merge(1, 4) fails :not_neighbors
  expect feed.merge(3, 3) fails :not_neighbors
  expect feed.logs == before
}
