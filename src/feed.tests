fn Feed.pages(self) -> List<Text> { @logs.map(log => log.edits.map(e => e.page).join(" ")) }

test "an edit goes to the open log that holds its page" {
  var feed = Feed.new(retention: 10s)
  feed.publish("Zebra", "")
  feed.split(0, "M")
  for page in ["Zebra", "Ant", "M"] { feed.publish(page, "") }
  feed.merge(2, 1)
  for page in ["Ant", "Zebra"] { feed.publish(page, "") }

  expect feed.pages() == ["Zebra", "Ant", "Zebra M", "Ant Zebra"]
  expect feed.logs.map(log => log.parents.size) == [0, 1, 1, 2]
  expect feed.logs[3].parents == [1, 2]
  expect feed.logs.map(log => log.is_closed()) == [true, true, true, false]
}

test "a split or merge that makes no sense is refused, and changes nothing" {
  var feed = Feed.new(retention: 10s)
  feed.split(0, "M")
  feed.split(2, "T")
  before = feed.logs

  expect feed.split(0, "C") fails :closed
  expect feed.split(3, each("A", "M", "T", "Z")) fails :boundary_outside
  expect feed.merge(1, 2) fails :closed
  expect feed.merge(1, 4) fails :not_neighbors
  expect feed.merge(3, 3) fails :not_neighbors
  expect feed.logs == before
}

fn Batch.outline(self) -> (Int, Text, Bool) { (@start, @edits.map(e => e.page).join(""), @is_last) }

test "only the end of a closed log is its last batch" {
  var feed = Feed.new(retention: 10s)
  for page in ["A", "B", "C"] { feed.publish(page, "") }
  expect feed.read(0, from: 0, max_edits: 9).outline() == (0, "ABC", false)

  feed.split(0, "M")
  expect feed.read(0, from: 0, max_edits: 2).outline() == (0, "AB", false)
  expect feed.read(0, from: 2, max_edits: 2).outline() == (2, "C", true)
  expect feed.read(0, from: 3, max_edits: 2).outline() == (3, "", true)
}

test "an edit expires when it's exactly as old as the retention" {
  var feed = Feed.new(retention: 10s)
  feed.publish("A", "")
  feed.advance(1s)
  feed.publish("B", "")

  feed.advance(10s - 1us)
  expect feed.read(0, from: 0, max_edits: 9).outline() == (0, "AB", false)
  feed.advance(10s)
  expect feed.read(0, from: 0, max_edits: 9).outline() == (1, "B", false)
  feed.advance(11s)
  expect feed.read(0, from: 0, max_edits: 9).outline() == (2, "", false)
}

test "a retired log is listed only when it's asked for" {
  var feed = Feed.new(retention: 10s)
  feed.split(0, "M")
  expect feed.list(Set(), left_out: Set.of([1])).map(entry => entry.log) == [0, 2]

  feed.advance(10s)
  expect feed.list(Set(), Set()).map(entry => entry.log) == [1, 2]
  expect feed.list(wanted: Set.of([0]), left_out: Set()).map(entry => entry.log) == [0, 1, 2]
}

test "a log retires when it has been closed for exactly the retention" {
  var feed = Feed.new(retention: 10s)
  feed.advance(5s)
  feed.split(0, "M")
  feed.advance(15s - 1us)
  expect feed.list(Set(), Set()).map(entry => entry.log) == [0, 1, 2]
  feed.advance(15s)
  expect feed.list(Set(), Set()).map(entry => entry.log) == [1, 2]
}
