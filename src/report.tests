import time
import ./network { Faults }
import ./runs { calm }
import ./scenes { Scene, SceneEdit }

fn play_texts(
  edit_lines: Str,
  script_lines: Str,
  retention: Duration = calm.retention,
  repairs_gaps: Bool = false,
) -> Report {
  play(Plan {
    settings: Settings { ..calm, retention, repairs_gaps },
    edits: edits.parse(edit_lines),
    script: script.parse(script_lines, calm.reader_count),
    patience: 10s,
    lists_edits: true,
  })
}

test "a page's edits wait for a crashed reader's log, and stay in order" {
  report = play_texts(
    "5s Moth | first\n7s Moth | second\n7s Ant",
    "0s split all at M into a m\n4s crash r2\n6s merge a m into whole",
  )
  expect report.is_complete
  expect report.text == """
      0.000s  all splits at M into a and m
      1.250s  r1 begins all
      1.250s  r1 finishes all
      1.750s  r1 begins a
      2.000s  r2 begins m
      4.000s  r2 crashes
      6.000s  a and m merge into whole
      6.250s  r1 finishes a
      9.250s  r1 takes over m from r2 at position 0
      9.250s  r1 applies from m: #1 Moth | first
      9.250s  r1 finishes m
     10.250s  r1 begins whole
     10.250s  r1 applies from whole: #2 Moth | second
     10.250s  r1 applies from whole: #3 Ant
     10.500s  the readers have caught up:

         log    titles  applied  status
    *    all    ..          0/0  finished
    |\\
    * |  a      ..M         0/0  finished
    | *  m      M..         1/1  finished
    |/
    @    whole  ..          2/2  read by r1

    3 edits: 3 applied, 0 lost in gaps, 0 unread

    """
}

test "a parent that has expired and left the listings is found, and reported as a gap" {
  report = play_texts(
    "1s Moth\n1s Ant\n1s Moth\n3s Zebra\n20s Moth",
    "0s crash r1\n0s crash r2\n2s split all at M into a m\n4s merge a m into whole\n20s restart r1",
    retention: 12s,
  )
  expect not report.is_complete
  expect report.text.ends_with("""
    5 edits: 1 applied, 4 lost in gaps, 0 unread
    gap in all: 3 edits expired unread, from position 0, to Moth | Ant
    gap in m: 1 edit expired unread, from position 0, to Zebra

    """)
  expect report.text.contains("r1 reports a GAP in all: 3 edits expired unread, from position 0\n")
}

test "a gap in the middle of a log names only the pages that lost an edit in it" {
  report = play_texts(
    "1s Ant\n6s Bee\n6s Cat\n6s Bee\n19s Dog\n31s Eel\n49s Fox",
    "0s crash r2\n5s crash r1\n20s restart r1\n30s crash r1\n50s restart r1",
    retention: 10s,
  )
  expect report.text.ends_with("""
    7 edits: 3 applied, 4 lost in gaps, 0 unread
    gap in all: 3 edits expired unread, from position 1, to Bee | Cat
    gap in all: 1 edit expired unread, from position 5, to Eel

    """)
}

test "a run that's stuck says so, and counts what's unread" {
  report = play_texts("1s Ant", "0s hide all")
  expect not report.is_complete and report.text.contains("the readers are STUCK:")
  expect report.text.ends_with("1 edit: 0 applied, 0 lost in gaps, 1 unread\n")
}

test "edits that expired where no reader got to them are a gap too" {
  report = play_texts("1s Ant\n9s Bee\n9s Cat\n50s Dog", "5s crash r1\n5s crash r2", retention: 40s)
  expect report.text.ends_with("""
    4 edits: 1 applied, 2 lost in gaps, 1 unread
    gap in all: 2 edits expired unread, from position 1, to Bee | Cat

    """)
}

test "each line of the script is told, and `show` draws the logs as they are then" {
  report = play_texts(
    "",
    """
      1ms hide all
      12ms disconnect r2
      123ms crash r1
      1s show
      2s restart r1
      2s reconnect r2
      2s unhide all
      """,
  )
  expect report.text.split_text("\n\n").list()[..3].join("\n") == """
      0.001s  all is hidden from listings
      0.012s  r2 is disconnected
      0.123s  r1 crashes
      1.000s  the logs so far:
       log  titles  applied  status
    o  all  ..          0/0  waits for a working reader
      2.000s  r1 restarts
      2.000s  r2 is reconnected
      2.000s  all is no longer hidden
      3.000s  the readers have caught up:
    """
}

test "a title can't send escape codes to the terminal" {
  report = play_texts("1s \u{1b}[2J", "0s split all at \u{1b} into \u{1b} b", each(0s, 1h))
  expect not report.text.contains("\u{1b}")
}

test "nor can the title of a page that's refreshed, skipped or stale" {
  script_lines = "0s split all at M into a m\n" + each("", "0s pause fetches")
  report = play_texts("0s \u{1b}[2J\n1s \u{1b}[2J", script_lines, 1s, repairs_gaps: true)
  expect report.text.contains("stale: ") != report.text.contains(" skips from a: ")
  expect not report.text.contains("\u{1b}")
}

// What someone who reads only the timeline knows of a log.
data Followed {
  owner: Text = "",
  position: Int = 0,
  lost: Int = 0,
  skipped: Int = 0,
  is_under_repair: Bool = false,
  last_refreshed: Text = "",
  is_finished: Bool = false,
}

// Follows a printed timeline, and expects each line to be one that the spec allows at that point.
type Onlooker {
  scene: Scene,
  logs: List<Followed>,
  now: Duration = 0s,
  copies: Map<Text, Int> = Map(),
  gap_lines: Text = "",
}

fn Onlooker.read_line(edit self, line: Str) {
  words = line.words().list()
  at = time.parse_duration(words.first() else "") else return
  expect at >= @now
  @now = at

  match words[1..] {
    [reader, "begins", name] => {
      log = @log_named(name)
      expect @scene.logs[log].parents.all(parent => @logs[parent].is_finished)
      expect @logs[log] == Followed {}
      @logs[log].owner = reader
    }
    [reader, "takes", "over", name, "from", previous, "at", "position", position] => {
      log = @held_log(name, previous)
      expect position == "{@logs[log].position}"
      @logs[log].owner = reader
    }
    [reader, "applies", "from", name, number, page] => {
      made = @pass_edit(@held_log(name, reader), number, page)
      expect made.number > (@copies.put(made.page, made.number) else 0)
    }
    [reader, "skips", "from", name, number, page] => {
      log = @held_log(name, reader)
      expect @has_copy(@pass_edit(log, number, page))
      @logs[log].skipped += 1
    }
    [reader, "refreshes", "in", name, number, page] =>
      @refresh(@held_log(name, reader), number, page)
    [reader, "repairs", name, "up", "to", "position", position] =>
      @end_repair(@held_log(name, reader), position.to_int() else panic("a position"))
    [reader, "reports", "a", "GAP", "in", name, count, ..] => {
      log = @held_log(name, reader)
      expect line.ends_with(@pass_gap(log, count.to_int() else panic("a count")))
      expect not @logs[log].is_under_repair
      @logs[log].is_under_repair = @scene.settings.repairs_gaps
    }
    [reader, "finishes", name] => {
      log = @held_log(name, reader)
      expect @scene.logs[log].is_closed and @logs[log].position == @scene.logs[log].edits.size
      expect not @logs[log].is_under_repair
      @logs[log].is_finished = true
    }
    else => {}
  }
}

fn Onlooker.log_named(self, name: Str) -> Int {
  @scene.logs.find_where(log => log.name == name.trim_suffix(":")) else panic("no log is {name}")
}

fn Onlooker.held_log(self, name: Str, reader: Str) -> Int {
  log = @log_named(name)
  expect @logs[log].owner == reader and not @logs[log].is_finished
  log
}

fn Onlooker.pass_edit(edit self, log: Int, number: Str, page: Str) -> SceneEdit {
  made = @scene.logs[log].edits[@logs[log].position]
  expect number == "#{made.number}" and page == made.page and made.at <= @now
  @logs[log].position += 1
  made
}

fn Onlooker.has_copy(self, made: SceneEdit) -> Bool {
  (@copies.get(made.page) else 0) >= made.number
}

// A repair goes through its log's titles in order, whoever carries it on.
fn Onlooker.refresh(edit self, log: Int, number: Str, page: Str) {
  made = @scene.edits().first_where(each_edit => "#{each_edit.number}" == number)
    else panic("no edit is {number}")
  expect page == made.page and made.at <= @now and @scene.logs[log].has_title(page)
  expect @logs[log].is_under_repair and page > @logs[log].last_refreshed
  expect made.number > (@copies.put(made.page, made.number) else 0)
  @logs[log].last_refreshed = page
}

// By now the copies make up for every edit before the new position, even those in a gap. They don't
// for the next edit, which was either missed or made after the last fetch was answered.
fn Onlooker.end_repair(edit self, log: Int, position: Int) {
  followed = copy @logs[log]
  expect followed.is_under_repair and position >= followed.position
  made_edits = @scene.logs[log].edits
  expect position == (made_edits.find_where(made => not @has_copy(made)) else made_edits.size)
  skipped = followed.skipped + position - followed.position
  @logs[log] = Followed { owner: followed.owner, position, lost: followed.lost, skipped }
}

// The lines that end the summary.
fn Onlooker.page_lines(self) -> Text {
  made_edits = @scene.edits()
  page_count = Set.of(made_edits.map(made => made.page)).size
  stale = Set.of(made_edits.filter(made => not @has_copy(made)).map(made => made.page)).keys()
  "{page_count} pages: {page_count - stale.size} up to date, {stale.size} stale\n"
    + if stale.is_empty() { "" } else { "stale: {stale.sorted().join(" | ")}\n" }
}

fn Onlooker.has_expired(self, made: SceneEdit) -> Bool {
  made.at + @scene.settings.retention <= @now
}

// The edits that the timeline hasn't got to, and that can no longer be read.
fn Onlooker.expired_count(self, log: Int) -> Int {
  @scene.logs[log].edits[@logs[log].position..].count(made => @has_expired(made))
}

// Returns the words for the gap.
fn Onlooker.pass_gap(edit self, log: Int, count: Int) -> ignorable Text {
  from = @logs[log].position
  var pages = List<Text>()
  for missed in @scene.logs[log].edits[from..from + count] {
    expect @has_expired(missed)
    _ = pages.push_unique(missed.page)
  }

  size = count.with_noun("edit", "edits")
  gap = "in {@scene.logs[log].name}: {size} expired unread, from position {from}"
  expect count > 0
  @gap_lines.add("gap {gap}, to {pages.join(" | ")}\n")
  @logs[log].position += count
  @logs[log].lost += count
  gap
}

// The last picture's row for a log agrees with the timeline.
fn Onlooker.expect_row(self, picture_text: Str, log: Int) {
  (given, followed) = (@scene.logs[log], @logs[log])
  row = picture_text.lines().first_where(line => {
    line.words().first_where(word => word.size > 1) == given.name
  }) else panic("every log has a row")

  applied = followed.position - followed.lost - followed.skipped
  expect row.contains(" {applied}/{given.edits.size}  ")
  expect not row.contains(if followed.is_under_repair { "read by" } else { "under repair by" })
  expect row.contains("  finished") == followed.is_finished
  expect row.contains(" {followed.owner}") or followed.is_finished

  expired = @expired_count(log)
  var notes = List<Text>()
  if followed.lost > 0 { notes.push("{followed.lost} lost in a gap") }
  if followed.skipped > 0 { notes.push("{followed.skipped} skipped") }
  if expired > 0 { notes.push("{expired} expired unread") }
  expect (row.cut_text("; ").1 else "") == notes.join("; ")

  if not followed.is_finished {
    for parent in given.parents {
      expect row.contains(" {@scene.logs[parent].name} (") == not @logs[parent].is_finished
      untrue = if @logs[parent].is_under_repair { "being read" } else { "under repair" }
      expect not row.contains(" {@scene.logs[parent].name} ({untrue})")
    }
  }
}

fn expect_true_story(scene: Scene) -> Report {
  report = play(Plan {
    settings: scene.settings,
    edits: edits.parse(scene.edit_lines),
    script: script.parse(scene.script_lines, scene.settings.reader_count),
    patience: 1m,
    lists_edits: true,
  })

  [timeline, picture_text, summary_text] =
    report.text.split_text("\n\n").list() else panic("a scene has no `show`")
  var onlooker = Onlooker { scene, logs: List.filled(scene.logs.size, Followed {}) }
  for line in timeline.lines() { onlooker.read_line(line) }
  for log in 0..scene.logs.size { onlooker.expect_row(picture_text, log) }

  passed = onlooker.logs.sum(log => log.position)

  // Whether or not a reader got that far, each edit that expired unread is in a gap by the end.
  for log in 0..scene.logs.size {
    expired = onlooker.expired_count(log)
    if expired > 0 { onlooker.pass_gap(log, expired) }
  }

  lost = onlooker.logs.sum(log => log.lost)
  applied = timeline.count(" applies from ")
  unread = scene.edit_count - onlooker.logs.sum(log => log.position)
  (skipped, page_lines) = if scene.settings.repairs_gaps {
    ("{onlooker.logs.sum(log => log.skipped)} skipped, ", onlooker.page_lines())
  } else {
    ("", "")
  }

  expect summary_text
    == "{scene.edit_count} edits: {applied} applied, {skipped}{lost} lost in gaps, {unread} unread\n"
      + onlooker.gap_lines
      + page_lines

  is_caught_up = timeline.ends_with("the readers have caught up:")
  expect is_caught_up != timeline.ends_with("the readers are STUCK:")
  expect report.is_complete == (is_caught_up and applied == scene.edit_count)
  if is_caught_up {
    expect passed == scene.edit_count
    expect onlooker.logs.map(log => log.is_finished) == scene.logs.map(log => log.is_closed)
    expect onlooker.logs.all(log => not log.is_under_repair)
    if scene.settings.repairs_gaps { expect summary_text.ends_with(" 0 stale\n") }
  }

  report
}

test "the timeline keeps the rules, and the picture and the summary agree with it" (seed: u32) {
  _ = expect_true_story(scenes.random_scene(seed, repairs_gaps: each(false, true)))
}

// With a gap at every read and a slow fetch for each page, many edits are made during a repair.
test "the timeline keeps the rules when repairs miss edits" (seed: u32) {
  var scene = scenes.random_scene(seed, repairs_gaps: true)
  faults = Faults { delay: 400ms, repeats: 20 }
  scene.settings = Settings { ..scene.settings, batch_size: 1, retention: each(0s, 1s), faults }
  _ = expect_true_story(scene)
}

test "one working reader is enough to catch up, once nothing is hidden or paused" (seed: u32) {
  var scene = scenes.random_scene(seed, repairs_gaps: each(false, true))
  reader = "r{1 + seed % scene.settings.reader_count}"
  scene.script_lines.add("1m restart {reader}\n1m reconnect {reader}\n1m resume fetches\n")
  for log in scene.logs.map(log => log.name) { scene.script_lines.add("1m unhide {log}\n") }

  report = expect_true_story(scene)
  expect report.text.contains("the readers have caught up:")
  expect report.is_complete or scene.settings.retention < 1h
}
