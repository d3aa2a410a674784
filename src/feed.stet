// The encyclopedia's change feed: logs of edits that split and merge. It knows nothing of readers.
import ./titles { Titles }

// Logs are numbered in the order that they were opened, so a parent comes before its children.
pub type LogId = Size

// Edits are numbered across the whole feed, in the order that they were made.
pub data Edit { number: Size, at: Duration, page: Text, summary: Text }

pub data ChangeLog {
  titles: Titles,
  parents: List<LogId>,
  opened_at: Duration,
  edits: List<Edit> = [],
  closed_at: Duration? = none,
}

pub fn ChangeLog.is_closed(self) -> Bool { @closed_at is not none }

// The answer to a read at the position `from`. The edits in `from..start` had expired.
pub data Batch {
  log: LogId,
  from: Size,
  start: Size,
  edits: List<Edit>,
  is_last: Bool,   // The log is closed, and has nothing after these edits.
  log_size: Size,  // Where the log ended when this was read.
}

pub fn Batch.end(self) -> Size { @start + @edits.size }

// All that a listing says about one log.
pub data Listed { log: LogId, parents: List<LogId> }

pub table Refusal  | message: Str {
  closed           | "a closed log can't be split or merged"
  boundary_outside | "the boundary has to be inside the log's titles"
  not_neighbors    | "only two neighboring logs can be merged"
}

pub type Feed {
  pub readonly logs: List<ChangeLog>,
  pub readonly retention: Duration,
  pub readonly now: Duration = 0s,
  pub readonly edit_count: Size = 0,
  open_logs: List<LogId>,  // So that `publish` needn't search the closed logs.
}
  claim every log in @open_logs { log < @logs.size and not @logs[log].is_closed() }
  claim every log in @logs { log.titles.has(log.titles.from) }
  claim @edit_count == @logs.sum(log => log.edits.size)
  claim edits_are_in_place(@logs, @edit_count)
  claim edits_are_in_time_order(@logs, @now)
  claim pages_move_forward(@logs)
  claim titles_are_handed_down(@logs)

pub spec fn edits_are_in_place(logs: [ChangeLog], edit_count: Int) -> Bool {
  every log in 0..logs.size {
    every made in logs[log].edits { logs[log].titles.has(made.page) and made.number < edit_count }
  }
}

// So a log's edits expire from its front.
pub spec fn edits_are_in_time_order(logs: [ChangeLog], now: Duration) -> Bool {
  every log in 0..logs.size {
    every later, made in logs[log].edits {
      made.at <= now and every earlier in 0..later { logs[log].edits[earlier].at <= made.at }
    }
  }
}

// Reading the logs one after another gives each page's edits in the order that they were made.
pub spec fn pages_move_forward(logs: [ChangeLog]) -> Bool {
  every a in 0..logs.size {
    every b in a..logs.size {
      every i, first in logs[a].edits {
        every j, second in logs[b].edits {
          if first.page == second.page and (a < b or i < j) { first.number < second.number }
        }
      }
    }
  }
}

// If two logs hold the same title, the older is closed, and is an ancestor of the newer.
pub spec fn titles_are_handed_down(logs: [ChangeLog]) -> Bool {
  every newer in 0..logs.size {
    every older in 0..newer {
      every title: Text {
        if logs[older].titles.has(title) and logs[newer].titles.has(title) {
          logs[older].is_closed() and hands_down(logs, older, logs[newer].parents, title, newer)
        }
      }
    }
  }
}

// One of the parents holds the title too, and is `older` or came between it and `newer`.
pub spec fn hands_down(
  logs: [ChangeLog],
  older: Int,
  parents: [LogId],
  title: Str,
  newer: Int,
) -> Bool {
  any parent in parents {
    older <= parent < newer and parent < logs.size and logs[parent].titles.has(title)
  }
}

// All that can happen to a feed: time passes, logs open and close, and open logs get new edits.
pub spec fn Feed.grew_from(self, before: Feed) -> Bool {
  @now >= before.now
    and @retention == before.retention
    and @edit_count >= before.edit_count
    and @logs.size >= before.logs.size
    and (every log in 0..before.logs.size { @logs[log].grew_from(before.logs[log]) })
    and every log in 0..@logs.size {
      every i, made in @logs[log].edits {
        (log < before.logs.size and i < before.logs[log].edits.size)
          or made.number >= before.edit_count
      }
    }
}

pub spec fn ChangeLog.grew_from(self, before: ChangeLog) -> Bool {
  @titles == before.titles
    and @parents == before.parents
    and @edits.size >= before.edits.size
    and (every i in 0..before.edits.size { @edits[i] == before.edits[i] })
    and if before.is_closed() { @is_closed() and @edits.size == before.edits.size }
}

// A feed begins with one log, which holds every page.
pub fn Feed.new(retention: Duration) -> Feed {
  root = ChangeLog { titles: Titles {}, parents: [], opened_at: 0s }
  Feed { logs: [root], retention, open_logs: [0] }
}

pub fn Feed.advance(edit self, to: Duration) {
  require to >= @now
  claim @grew_from(old self)

  @now = to
}

pub fn Feed.publish(edit self, page: Str, summary: Str) {
  claim @grew_from(old self)

  // The edit is added to a log, with the next number.
  claim @edit_count == old @edit_count + 1
  claim any log in @logs {
    log.edits.last() == Edit { number: old @edit_count, at: @now, page, summary }
  }

  log = @open_logs.first_where(id => @logs[id].titles.has(page))
    else panic("the open logs cover every title")
  @logs[log].edits.push(Edit { number: @edit_count, at: @now, page, summary })
  @edit_count += 1
}

// Closes a log and opens two: first for its titles before the boundary, and then for the rest.
pub fn Feed.split(edit self, parent: LogId, boundary: Str) {
  claim @grew_from(old self)

  // Both of the new logs wait for the parent, and between them they have just its titles.
  claim if succeeds {
    first = (old @logs).size
    @logs.size == first + 2
      and @logs[parent].is_closed()
      and @logs[first].parents == [parent]
      and @logs[first + 1].parents == [parent]
      and every title: Text {
        @logs[parent].titles.has(title)
          == (@logs[first].titles.has(title) or @logs[first + 1].titles.has(title))
      }
  }

  if @logs[parent].is_closed() { fail Refusal.closed }
  (left, right) = @logs[parent].titles.split(boundary) else fail Refusal.boundary_outside
  @close(parent)
  @open(left, [parent])
  @open(right, [parent])
}

// Closes two neighbors, given in either order, and opens one log for the titles of both.
pub fn Feed.merge(edit self, one: LogId, other: LogId) {
  claim @grew_from(old self)

  // The new log waits for both, and has just the titles of both.
  claim if succeeds {
    child = (old @logs).size
    @logs.size == child + 1
      and @logs[one].is_closed()
      and @logs[other].is_closed()
      and (@logs[child].parents == [one, other] or @logs[child].parents == [other, one])
      and every title: Text {
        @logs[child].titles.has(title)
          == (@logs[one].titles.has(title) or @logs[other].titles.has(title))
      }
  }

  if @logs[one].is_closed() or @logs[other].is_closed() { fail Refusal.closed }
  is_in_order = @logs[one].titles.from < @logs[other].titles.from
  (left, right) = if is_in_order { (one, other) } else { (other, one) }
  titles = @logs[left].titles.join(@logs[right].titles) else fail Refusal.not_neighbors
  @close(left)
  @close(right)
  @open(titles, [left, right])
}

fn Feed.close(edit self, log: LogId) {
  @logs[log].closed_at = @now
  @open_logs.retain(id => id != log)
}

fn Feed.open(edit self, take titles: Titles, take parents: List<LogId>) {
  proved require titles.has(titles.from)
  proved require every older in 0..@logs.size {
    every title: Text {
      if @logs[older].titles.has(title) and titles.has(title) {
        @logs[older].is_closed() and hands_down(@logs, older, parents, title, @logs.size)
      }
    }
  }

  @open_logs.push(@logs.size)
  @logs.push(ChangeLog { titles, parents, opened_at: @now })
}

pub fn Feed.has_expired(self, made_at: Duration) -> Bool { @now - made_at >= @retention }

// The position of the first edit, at or after `from`, that the log still keeps.
pub fn Feed.first_kept(self, log: LogId, from: Size) -> Size {
  require log < @logs.size, from <= @logs[log].edits.size
  claim from <= result <= @logs[log].edits.size
  claim every i in from..@logs[log].edits.size {
    (i < result) == @has_expired(@logs[log].edits[i].at)
  }

  edits = @logs[log].edits
  var position = from
  while position < edits.size and @has_expired(edits[position].at) { position += 1 }
  position
}

pub fn Feed.read(self, log: LogId, from: Size, max_edits: Int) -> Batch {
  require log < @logs.size, from <= @logs[log].edits.size, max_edits >= 1
  claim result.log == log and result.from == from and @is_true_batch(result)
  claim result.log_size == @logs[log].edits.size

  // An edit that has expired can't be read.
  claim every made in result.edits { @now - made.at < @retention }

  edits = @logs[log].edits
  start = @first_kept(log, from)
  end = start + min(max_edits, edits.size - start)
  is_last = @logs[log].is_closed() and end == edits.size
  Batch { log, from, start, edits: copy edits[start..end], is_last, log_size: edits.size }
}

// A log is retired once it has been closed for so long that all of its edits have expired.
pub fn Feed.is_retired(self, log: LogId) -> Bool {
  @logs[log].closed_at is some(closed_at) and @has_expired(closed_at)
}

// Lists the logs that aren't `left_out`. A retired log is listed only if it's `wanted` by name.
pub fn Feed.list(self, wanted: Set<LogId>, left_out: Set<LogId>) -> List<Listed> {
  claim every entry in result { @is_true_entry(entry) }

  // However old a log is, a reader that asks for it by name can find it.
  claim every log in 0..@logs.size {
    if not left_out.has(log) and (wanted.has(log) or not @logs[log].is_closed()) {
      any entry in result { entry.log == log }
    }
  }

  var listing = List<Listed>()
  for log in 0..@logs.size {
    if left_out.has(log) or (@is_retired(log) and not wanted.has(log)) { continue }
    listing.push(Listed { log, parents: @logs[log].parents })
  }

  listing
}

// A batch leaves out only expired edits, copies the rest, and is last only at a closed log's end.
pub spec fn Feed.is_true_batch(self, batch: Batch) -> Bool {
  if batch.log >= @logs.size { return false }
  log = @logs[batch.log]
  end = batch.start + batch.edits.size
  batch.from <= batch.start
    and end <= batch.log_size <= log.edits.size
    and (every i in batch.from..batch.start { @now - log.edits[i].at >= @retention })
    and (every i, made in batch.edits { made == log.edits[batch.start + i] })
    and if batch.is_last { log.is_closed() and end == log.edits.size }
}

pub spec fn Feed.has_edit(self, made: Edit) -> Bool {
  any log in 0..@logs.size {
    any other in @logs[log].edits { other == made }
  }
}

pub spec fn Feed.is_true_entry(self, entry: Listed) -> Bool {
  entry.log < @logs.size and entry.parents == @logs[entry.log].parents
}
