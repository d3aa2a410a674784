// A model of what a run may print. It knows only the scene and the printed text, and must use none
// of the program's code, or one slip could change both.
import time
import ./scenes { Scene, SceneEdit }

// Checks a report's timeline, last picture and summary. Returns whether the readers caught up with
// every edit applied.
pub fn follow_to_the_end(scene: Scene, printed: Str) -> Bool {
  [timeline, picture_text, summary] =
    printed.split_text("\n\n").list() else panic("a scene has no `show`")
  var onlooker = Onlooker { scene, logs: List.filled(scene.logs.size, Followed {}) }
  for line in timeline.lines() { onlooker.read_line(line) }
  for log in 0..scene.logs.size { onlooker.expect_row(picture_text, log) }

  passed = onlooker.logs.sum(log => log.position)

  // Whether or not a reader got that far, each edit that expired unread is in a gap by the end.
  for log in 0..scene.logs.size {
    expired = onlooker.expired_count(log)
    if expired > 0 { onlooker.pass_gap(log, expired) }
  }

  lost = onlooker.logs.sum(log => log.lost)
  applied = timeline.count(" applies from ")
  unread = scene.edit_count - onlooker.logs.sum(log => log.position)
  (skipped, page_lines) = if scene.settings.repairs_gaps {
    ("{onlooker.logs.sum(log => log.skipped)} skipped, ", onlooker.page_lines())
  } else {
    ("", "")
  }

  expect summary
    == "{scene.edit_count} edits: {applied} applied, {skipped}{lost} lost in gaps, {unread} unread\n"
      + onlooker.gap_lines
      + page_lines

  is_caught_up = timeline.ends_with("the readers have caught up:")
  expect is_caught_up != timeline.ends_with("the readers are STUCK:")
  if is_caught_up {
    expect passed == scene.edit_count
    expect onlooker.logs.map(log => log.is_finished) == scene.logs.map(log => log.is_closed)
    expect onlooker.logs.all(log => not log.is_under_repair)
    if scene.settings.repairs_gaps { expect summary.ends_with(" 0 stale\n") }
  }

  is_caught_up and applied == scene.edit_count
}

// What someone who reads only the timeline knows of a log.
data Followed {
  owner: Text = "",
  position: Int = 0,
  lost: Int = 0,
  skipped: Int = 0,
  is_under_repair: Bool = false,
  last_refreshed: Text = "",
  is_finished: Bool = false,
}

// Follows a printed timeline, and expects each line to be one that the spec allows at that point.
type Onlooker {
  scene: Scene,
  logs: List<Followed>,
  now: Duration = 0s,
  copies: Map<Text, Int> = Map(),
  gap_lines: Text = "",
}

fn Onlooker.read_line(edit self, line: Str) {
  words = line.words().list()
  at = time.parse_duration(words.first() else "") else return
  expect at >= @now
  @now = at

  match words[1..] {
    [reader, "begins", name] => {
      log = @log_named(name)
      expect @scene.logs[log].parents.all(parent => @logs[parent].is_finished)
      expect @logs[log] == Followed {}
      @logs[log].owner = reader
    }
    [reader, "takes", "over", name, "from", previous, "at", "position", position] => {
      log = @held_log(name, previous)
      expect position == "{@logs[log].position}"
      @logs[log].owner = reader
    }
    [reader, "applies", "from", name, number, page] => {
      made = @pass_edit(@held_log(name, reader), number, page)
      expect made.number > (@copies.put(made.page, made.number) else 0)
    }
    [reader, "skips", "from", name, number, page] => {
      log = @held_log(name, reader)
      expect @has_copy(@pass_edit(log, number, page))
      @logs[log].skipped += 1
    }
    [reader, "refreshes", "in", name, number, page] =>
      @refresh(@held_log(name, reader), number, page)
    [reader, "repairs", name, "up", "to", "position", position] =>
      @end_repair(@held_log(name, reader), position.to_int() else panic("a position"))
    [reader, "reports", "a", "GAP", "in", name, count, ..] => {
      log = @held_log(name, reader)
      expect line.ends_with(@pass_gap(log, count.to_int() else panic("a count")))
      expect not @logs[log].is_under_repair
      @logs[log].is_under_repair = @scene.settings.repairs_gaps
    }
    [reader, "finishes", name] => {
      log = @held_log(name, reader)
      expect @scene.logs[log].is_closed and @logs[log].position == @scene.logs[log].edits.size
      expect not @logs[log].is_under_repair
      @logs[log].is_finished = true
    }
    else => {}
  }
}

fn Onlooker.log_named(self, name: Str) -> Int {
  @scene.logs.find_where(log => log.name == name.trim_suffix(":")) else panic("no log is {name}")
}

fn Onlooker.held_log(self, name: Str, reader: Str) -> Int {
  log = @log_named(name)
  expect @logs[log].owner == reader and not @logs[log].is_finished
  log
}

fn Onlooker.pass_edit(edit self, log: Int, number: Str, page: Str) -> SceneEdit {
  made = @scene.logs[log].edits[@logs[log].position]
  expect number == "#{made.number}" and page == made.page and made.at <= @now
  @logs[log].position += 1
  made
}

fn Onlooker.has_copy(self, made: SceneEdit) -> Bool {
  (@copies.get(made.page) else 0) >= made.number
}

// A repair goes through its log's titles in order, whoever carries it on.
fn Onlooker.refresh(edit self, log: Int, number: Str, page: Str) {
  made = @scene.edits().first_where(each_edit => "#{each_edit.number}" == number)
    else panic("no edit is {number}")
  expect page == made.page and made.at <= @now and @scene.logs[log].has_title(page)
  expect @logs[log].is_under_repair and page > @logs[log].last_refreshed
  expect made.number > (@copies.put(made.page, made.number) else 0)
  @logs[log].last_refreshed = page
}

// By now the copies make up for every edit before the new position, even those in a gap. They don't
// for the next edit, which was either missed or made after the last fetch was answered.
fn Onlooker.end_repair(edit self, log: Int, position: Int) {
  followed = copy @logs[log]
  expect followed.is_under_repair and position >= followed.position
  made_edits = @scene.logs[log].edits
  expect position == (made_edits.find_where(made => not @has_copy(made)) else made_edits.size)
  skipped = followed.skipped + position - followed.position
  @logs[log] = Followed { owner: followed.owner, position, lost: followed.lost, skipped }
}

// The lines that end the summary.
fn Onlooker.page_lines(self) -> Text {
  made_edits = @scene.edits()
  page_count = Set.of(made_edits.map(made => made.page)).size
  stale = Set.of(made_edits.filter(made => not @has_copy(made)).map(made => made.page)).keys()
  "{page_count} pages: {page_count - stale.size} up to date, {stale.size} stale\n"
    + if stale.is_empty() { "" } else { "stale: {stale.sorted().join(" | ")}\n" }
}

fn Onlooker.has_expired(self, made: SceneEdit) -> Bool {
  made.at + @scene.settings.retention <= @now
}

// The edits that the timeline hasn't got to, and that can no longer be read.
fn Onlooker.expired_count(self, log: Int) -> Int {
  @scene.logs[log].edits[@logs[log].position..].count(made => @has_expired(made))
}

// Returns the words for the gap.
fn Onlooker.pass_gap(edit self, log: Int, count: Int) -> ignorable Text {
  from = @logs[log].position
  var pages = List<Text>()
  for missed in @scene.logs[log].edits[from..from + count] {
    expect @has_expired(missed)
    _ = pages.push_unique(missed.page)
  }

  size = count.with_noun("edit", "edits")
  gap = "in {@scene.logs[log].name}: {size} expired unread, from position {from}"
  expect count > 0
  @gap_lines.add("gap {gap}, to {pages.join(" | ")}\n")
  @logs[log].position += count
  @logs[log].lost += count
  gap
}

// The last picture's row for a log agrees with the timeline.
fn Onlooker.expect_row(self, picture_text: Str, log: Int) {
  (given, followed) = (@scene.logs[log], @logs[log])
  row = picture_text.lines().first_where(line => {
    line.words().first_where(word => word.size > 1) == given.name
  }) else panic("every log has a row")

  applied = followed.position - followed.lost - followed.skipped
  expect row.contains(" {applied}/{given.edits.size}  ")
  expect not row.contains(if followed.is_under_repair { "read by" } else { "under repair by" })
  expect row.contains("  finished") == followed.is_finished
  expect row.contains(" {followed.owner}") or followed.is_finished

  expired = @expired_count(log)
  var notes = List<Text>()
  if followed.lost > 0 { notes.push("{followed.lost} lost in a gap") }
  if followed.skipped > 0 { notes.push("{followed.skipped} skipped") }
  if expired > 0 { notes.push("{expired} expired unread") }
  expect (row.cut_text("; ").1 else "") == notes.join("; ")

  if not followed.is_finished {
    for parent in given.parents {
      expect row.contains(" {@scene.logs[parent].name} (") == not @logs[parent].is_finished
      untrue = if @logs[parent].is_under_repair { "being read" } else { "under repair" }
      expect not row.contains(" {@scene.logs[parent].name} ({untrue})")
    }
  }
}
