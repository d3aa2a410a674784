import ./network { Faults }
import ./onlooker
import ./runs { calm }
import ./scenes { Scene }

fn play_texts(
  edit_lines: Str,
  script_lines: Str,
  retention: Duration = calm.retention,
  repairs_gaps: Bool = false,
) -> Report {
  play(Plan {
    settings: Settings { ..calm, retention, repairs_gaps },
    edits: edits.parse(edit_lines),
    script: script.parse(script_lines, calm.reader_count),
    patience: 10s,
    lists_edits: true,
  })
}

test "a page's edits wait for a crashed reader's log, and stay in order" {
  report = play_texts(
    "5s Moth | first\n7s Moth | second\n7s Ant",
    "0s split all at M into a m\n4s crash r2\n6s merge a m into whole",
  )
  expect report.outcome == :complete
  expect report.text == """
      0.000s  all splits at M into a and m
      1.250s  r1 begins all
      1.250s  r1 finishes all
      1.750s  r1 begins a
      2.000s  r2 begins m
      4.000s  r2 crashes
      6.000s  a and m merge into whole
      6.250s  r1 finishes a
      9.250s  r1 takes over m from r2 at position 0
      9.250s  r1 applies from m: #1 Moth | first
      9.250s  r1 finishes m
     10.250s  r1 begins whole
     10.250s  r1 applies from whole: #2 Moth | second
     10.250s  r1 applies from whole: #3 Ant
     10.500s  the readers have caught up:

         log    titles  applied  status
    *    all    ..          0/0  finished
    |\\
    * |  a      ..M         0/0  finished
    | *  m      M..         1/1  finished
    |/
    @    whole  ..          2/2  read by r1

    3 edits: 3 applied, 0 lost in gaps, 0 unread

    """
}

test "a parent that has expired and left the listings is found, and reported as a gap" {
  report = play_texts(
    "1s Moth\n1s Ant\n1s Moth\n3s Zebra\n20s Moth",
    "0s crash r1\n0s crash r2\n2s split all at M into a m\n4s merge a m into whole\n20s restart r1",
    retention: 12s,
  )
  expect report.outcome == :incomplete
  expect report.text.ends_with("""
    5 edits: 1 applied, 4 lost in gaps, 0 unread
    gap in all: 3 edits expired unread, from position 0, to Moth | Ant
    gap in m: 1 edit expired unread, from position 0, to Zebra

    """)
  expect report.text.contains("r1 reports a GAP in all: 3 edits expired unread, from position 0\n")
}

test "a gap in the middle of a log names only the pages that lost an edit in it" {
  report = play_texts(
    "1s Ant\n6s Bee\n6s Cat\n6s Bee\n19s Dog\n31s Eel\n49s Fox",
    "0s crash r2\n5s crash r1\n20s restart r1\n30s crash r1\n50s restart r1",
    retention: 10s,
  )
  expect report.text.ends_with("""
    7 edits: 3 applied, 4 lost in gaps, 0 unread
    gap in all: 3 edits expired unread, from position 1, to Bee | Cat
    gap in all: 1 edit expired unread, from position 5, to Eel

    """)
}

test "a run that's stuck says so, and counts what's unread" {
  report = play_texts("1s Ant", "0s hide all")
  expect report.outcome == :incomplete and report.text.contains("the readers are STUCK:")
  expect report.text.ends_with("1 edit: 0 applied, 0 lost in gaps, 1 unread\n")
}

test "edits that expired where no reader got to them are a gap too" {
  report = play_texts("1s Ant\n9s Bee\n9s Cat\n50s Dog", "5s crash r1\n5s crash r2", retention: 40s)
  expect report.text.ends_with("""
    4 edits: 1 applied, 2 lost in gaps, 1 unread
    gap in all: 2 edits expired unread, from position 1, to Bee | Cat

    """)
}

test "each line of the script is told, and `show` draws the logs as they are then" {
  report = play_texts(
    "",
    """
      1ms hide all
      12ms disconnect r2
      123ms crash r1
      1s show
      2s restart r1
      2s reconnect r2
      2s unhide all
      """,
  )
  expect report.text.split_text("\n\n").list()[..3].join("\n") == """
      0.001s  all is hidden from listings
      0.012s  r2 is disconnected
      0.123s  r1 crashes
      1.000s  the logs so far:
       log  titles  applied  status
    o  all  ..          0/0  waits for a working reader
      2.000s  r1 restarts
      2.000s  r2 is reconnected
      2.000s  all is no longer hidden
      3.000s  the readers have caught up:
    """
}

test "a title can't send escape codes to the terminal" {
  report = play_texts("1s \u{1b}[2J", "0s split all at \u{1b} into \u{1b} b", each(0s, 1h))
  expect not report.text.contains("\u{1b}")
}

test "nor can the title of a page that's refreshed, skipped or stale" {
  script_lines = "0s split all at M into a m\n" + each("", "0s pause fetches")
  report = play_texts("0s \u{1b}[2J\n1s \u{1b}[2J", script_lines, 1s, repairs_gaps: true)
  expect report.text.contains("stale: ") != report.text.contains(" skips from a: ")
  expect not report.text.contains("\u{1b}")
}

fn expect_true_story(scene: Scene) -> Report {
  report = play(Plan {
    settings: scene.settings,
    edits: edits.parse(scene.edit_lines),
    script: script.parse(scene.script_lines, scene.settings.reader_count),
    patience: 1m,
    lists_edits: true,
  })

  expect (report.outcome == :complete) == onlooker.follow_to_the_end(scene, report.text)
  report
}

test "the timeline keeps the rules, and the picture and the summary agree with it" (seed: u32) {
  _ = expect_true_story(scenes.random_scene(seed, repairs_gaps: each(false, true)))
}

// With a gap at every read and a slow fetch for each page, many edits are made during a repair.
test "the timeline keeps the rules when repairs miss edits" (seed: u32) {
  var scene = scenes.random_scene(seed, repairs_gaps: true)
  faults = Faults { delay: 400ms, repeats: 20 }
  scene.settings = Settings { ..scene.settings, batch_size: 1, retention: each(0s, 1s), faults }
  _ = expect_true_story(scene)
}

test "one working reader is enough to catch up, once nothing is hidden or paused" (seed: u32) {
  var scene = scenes.random_scene(seed, repairs_gaps: each(false, true))
  reader = "r{1 + seed % scene.settings.reader_count}"
  scene.script_lines.add("1m restart {reader}\n1m reconnect {reader}\n1m resume fetches\n")
  for log in scene.logs.map(log => log.name) { scene.script_lines.add("1m unhide {log}\n") }

  report = expect_true_story(scene)
  expect report.text.contains("the readers have caught up:")
  expect report.outcome == :complete or scene.settings.retention < 1h
}
