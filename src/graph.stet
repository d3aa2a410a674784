// Draws the logs' ancestry, oldest first. Each log that's open at that point has a lane, and the
// lanes are in the order of their titles. Only neighbors merge, so no two lines ever cross.
import ./feed { ChangeLog, LogId }

// A row either has a log's mark in its lane, or shows a split or a merge.
pub data Row { drawing: Text, log: LogId? = none }

pub fn draw(logs: [ChangeLog], mark: fn(LogId) -> Text) -> List<Row> {
  var lanes: List<LogId> = [0], rows = List<Row>()
  for id, log in logs {
    // The second child of a split got its lane along with the first.
    if not lanes.has(id) {
      lane = lanes.find(log.parents[0]) else panic("a log's parent was open until now")
      if log.parents.size == 1 {
        rows.push(junction("\\", lane, lanes_after: lanes.size - lane - 1))
        lanes.insert(lane + 1, id + 1)
      } else {
        lanes.remove(lane + 1)
        rows.push(junction("/", lane, lanes_after: lanes.size - lane - 1))
      }

      lanes[lane] = id
    }

    drawing = lanes.map(each_log => if each_log == id { mark(id) } else { "|" }).join(" ")
    rows.push(Row { drawing, log: id })
  }

  rows
}

// The lanes to the right of a split move out to make room, and those right of a merge move in.
fn junction(slant: Str, lane: Int, lanes_after: Int) -> Row {
  Row { drawing: "| ".repeat(lane) + "|{slant}" + " {slant}".repeat(lanes_after) }
}

test "lanes make room for a split, and close up after a merge" {
  var source = feed.Feed.new(retention: 1h)
  source.split(0, "M")
  source.split(1, "F")
  source.split(2, "T")
  source.merge(5, 4)
  expect draw(source.logs, id => "{id}").map(row => row.drawing).join("\n") == """
    0
    |\\
    1 |
    | 2
    |\\ \\
    3 | |
    | 4 |
    | | |\\
    | | 5 |
    | | | 6
    | |/ /
    | 7 |
    """
}

test "a junction may have several lanes on either side" {
  var source = feed.Feed.new(retention: 1h)
  for step, boundary in ["B", "C", "D", "E"] { source.split(2 * step, boundary) }
  source.merge(1, 3)
  expect draw(source.logs, _ => "o").last_items(5).map(row => row.drawing).join("\n") == """
    | | | |\\
    | | | o |
    | | | | o
    |/ / / /
    o | | |
    """
}
