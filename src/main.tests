// These tests run the real main on a simulated machine.
import time
import server/scenarios { CommandResult, run_command, start_command, write_file }

fn with_tool(scene: fn()) {
  files = [
    ("edits", "# A comment.\n1s Moth | first\n3s Ant\n5s Moth | second\n"),
    ("script", "2s split all at M into a m\n3s crash r1\n4s merge a m into whole\n4s show\n"),
    ("empty", ""),
    ("burst", "0s Ant\n".repeat(25)),
    ("split", "2s split all at M into left right\n"),
  ]
  scenarios.run(main, autostart: false, files: files.map(x => (x.0, x.1.bytes)), scene)
}

fn expect_ending(arguments: Str, exit_code: u8, ending: Str) {
  result = run_command(arguments)
  expect result.exit_code == exit_code and result.stderr == ""
  expect result.stdout.ends_with(ending)
}

// Every message arrives at once, and a listing leaves a log out only if it lags.
const prompt_network = "--delay 0s --loss 0 --omit 0"
const perfect_network = "{prompt_network} --repeats 0 --lag 0s"

// Runs the command on a perfect network, and checks all that it prints.
fn expect_run(edit_lines: Str, script_lines: Str, options: Str, exit_code: u8, stdout: Str) {
  with_tool(() => {
    write_file("edits", edit_lines)
    write_file("script", script_lines)
    expect run_command("edits script {perfect_network} {options}")
      == CommandResult { exit_code, stdout }
  })
}

test "it exits with 0 only if every edit was applied" with scenarios {
  with_tool(() => {
    expect_ending("edits script", 0, "3 edits: 3 applied, 0 lost in gaps, 0 unread\n")
    expect_ending("edits script --batch {Int.max_value()}", 0, "0 lost in gaps, 0 unread\n")
    expect_ending("empty empty", 0, "0 edits: 0 applied, 0 lost in gaps, 0 unread\n")
    expect_ending("edits script --retention 0s", 1, "from position 0, to Moth\n")
    for hopeless in ["--loss 100", "--omit 100", "--readers 1"] {
      result = run_command("edits script {hopeless}")
      expect result.exit_code == 1 and result.stdout.contains("STUCK")
    }
  })
}

test "a seed repeats a run, and edits are printed only on request" with scenarios {
  with_tool(() => {
    first = run_command("edits script --seed 7")
    expect run_command("edits script --seed 7") == first
    expect run_command("edits script --seed 8") != first
    expect not first.stdout.contains("second")
    expect run_command("edits script --applied").stdout.contains("from whole: #3 Moth | second\n")
  })
}

// When the first line of the timeline that has these words happened.
fn time_of(words: Str, arguments: Str) -> Duration {
  line = run_command(arguments).stdout.lines().first_where(each_line => each_line.contains(words))
    else panic("no line says {words}")
  time.parse_duration(line.words().first() else "") else panic("a line begins with its time")
}

test "--lag keeps a new log out of the listings, but for no longer than it says" with scenarios {
  with_tool(() => {
    arguments = "edits split {prompt_network} --seed {each(1..=3)}"
    expect 2s < time_of("begins left", "{arguments} --lag 0s") < 4s
    expect 10s < time_of("begins left", "{arguments} --lag 1h") < 1h + 4s
  })
}

test "--patience is waited out, after the lag and two leases" with scenarios {
  with_tool(() => {
    expect time_of("STUCK", "empty empty --omit 100") == 2m + 2s + 10s
    expect time_of("STUCK", "empty empty --omit 100 --patience 20s --lag 3s --delay 1s") == 43s
  })
}

test "a slow network that loses nothing is given the time to hand a log over" with scenarios {
  with_tool(() => {
    write_file("late", "1s Ant\n1h Ant")
    write_file("crash", "1h crash r1")
    expect_ending(
      "late crash --readers 2 --delay 3m --loss 0 --omit 0",
      0,
      "2 edits: 2 applied, 0 lost in gaps, 0 unread\n",
    )
  })
}

test "--batch is the most edits that are applied at one time" with scenarios {
  with_tool(() => {
    (option, sizes) = each(("", [10, 10, 5]), ("--batch 12", [12, 12, 1]))
    printed = run_command("burst empty --applied {option}").stdout
    applied = printed.lines().filter(line => line.contains("applies"))
    expect applied.chunks_by(line => line[..8]).map(batch => Int(batch.size)) == sizes
  })
}

test "an edit is kept for a day, unless --retention says otherwise" with scenarios {
  with_tool(() => {
    (back_at, exit_code) = each(("23h59m", 0), ("24h", 1))
    write_file("outage", "0s crash r1\n{back_at} restart r1")
    expect run_command("burst outage --readers 1").exit_code == exit_code
    expect run_command("burst outage --readers 1 --retention 25h").exit_code == 0
  })
}

test "the defaults are as --help says, and each option changes the run" with scenarios {
  with_tool(() => {
    usual = run_command("edits script")
    expect usual == run_command(
      "edits script --readers 3 --delay 100ms --loss 5 --repeats 5 --lag 2s --omit 25 --seed 1"
    )
    for option in [
      "--readers 4",
      "--delay 200ms",
      "--loss 30",
      "--repeats 30",
      "--lag 20s",
      "--omit 90",
    ] {
      changed = run_command("edits script {option}")
      expect changed.exit_code == 0 and changed.stdout != usual.stdout
    }
  })
}

test "bad input is refused before anything runs" with scenarios {
  with_tool(() => {
    expect run_command("edits x")
      == CommandResult { exit_code: 2, stderr: "follow: \"x\": no such file or folder\n" }
    expect run_command("edits edits").stderr.starts_with("follow: edits:2: expected split, merge")
    for option in [
      "--readers 0",
      "--readers {Int.max_value()}",
      "--batch 0",
      "--loss 101",
      "--delay=-1s",
    ] {
      result = run_command("edits script {option}")
      expect result.exit_code == 2 and result.stdout == ""
    }
  })
}

test "a reader that goes away ends the tool with 141" with scenarios {
  with_tool(() => {
    process = start_command("edits script")
    process.close_output()
    expect process.wait_for_exit(1m) == 141
  })
}

test "a time past 30 days is refused, at the first line that has one" with scenarios {
  with_tool(() => {
    write_file("dump", "1799345897s Ant\n1799345899s Bee\n")
    write_file(
      "long",
      "# the limit, and then just past it\n30d show\n2592000001ms show\n31d show\n",
    )
    (arguments, place, word) =
      each(("dump empty", "dump:1", "1799345897s"), ("edits long", "long:3", "2592000001ms"))
    expect run_command(arguments) == CommandResult {
      exit_code: 2,
      stderr: "follow: {place}: {word} is past the limit of 30 days (30d). "
        + "Times count from the start of the run\n",
    }
  })
}

test "lines may end with a CR alone, in both files" with scenarios {
  expect_run(
    edit_lines: "# my edits\r1s Ant\r2s Moon | fix the date\r4s Ant\r",
    script_lines: "# my script\r3s split all at M into early late\r",
    options: "--readers 1 --applied",
    exit_code: 0,
    stdout: """
        1.500s  r1 begins all
        1.500s  r1 applies from all: #1 Ant
        2.000s  r1 applies from all: #2 Moon | fix the date
        3.000s  all splits at M into early and late
        3.500s  r1 finishes all
        4.500s  r1 begins early
        4.500s  r1 begins late
        4.500s  r1 applies from early: #3 Ant
        4.500s  the readers have caught up:

           log    titles  applied  status
      *    all    ..          2/2  finished
      |\\
      @ |  early  ..M         1/1  read by r1
      | @  late   M..         0/0  read by r1

      3 edits: 3 applied, 0 lost in gaps, 0 unread

      """,
  )
}

test "a message's line number counts LF, CR LF and CR" with scenarios {
  with_tool(() => {
    write_file("mixed", "1s Ant\r\n2s Bee\r\r3s\n4s Cat\n")
    expect run_command("mixed empty")
      == CommandResult { exit_code: 2, stderr: "follow: mixed:4: expected the title of a page\n" }
  })
}

test "an option that's past its limit is refused" with scenarios {
  with_tool(() => {
    (option, message) = each(
      ("--readers 1001", "--readers: the limit is 1,000"),
      ("--delay 3600001ms", "--delay: the limit is one hour (1h)"),
      ("--lag 2592000001ms", "--lag: the limit is 30 days (30d)"),
      ("--patience 721h", "--patience: the limit is 30 days (30d)"),
    )
    expect run_command("burst empty {option}")
      == CommandResult { exit_code: 2, stderr: "follow: {message} (see --help)\n" }
  })
}

// An option that's allowed gets as far as the missing file, so nothing has to run. The zeros take a
// value far past what a Duration, or even an Int, can hold.
test "an option is refused just when it's past its limit, which is named" (past: i8, zeros: u8)
    with scenarios {
  with_tool(() => {
    for (option, last_allowed, unit, limit) in [
      ("--readers", 1000, "", "1,000"),
      ("--delay", 3_600_000_000, "us", "one hour (1h)"),
      ("--lag", 2_592_000_000_000, "us", "30 days (30d)"),
      ("--patience", 2_592_000_000_000, "us", "30 days (30d)"),
    ] {
      value = "{last_allowed + past}{"0".repeat(if past > 0 { zeros % 32 } else { 0 })}{unit}"
      message = if past > 0 {
        "{option}: the limit is {limit} (see --help)"
      } else {
        "\"x\": no such file or folder"
      }

      for separator in [" ", "="] {
        expect run_command("x empty {option}{separator}{value}")
          == CommandResult { exit_code: 2, stderr: "follow: {message}\n" }
      }
    }
  })
}

test "a value that's wrong in another way isn't said to be past the limit" with scenarios {
  with_tool(() => {
    (option, message) = each(
      ("--readers 0", "--readers must be at least 1"),
      ("--readers -99999999999999999999", "--readers is out of range"),
      ("--delay soon", "--delay has to be a length of time"),
      ("--lag=-99999999999d", "--lag has to be a length of time"),
    )
    expect run_command("edits script {option}").stderr.starts_with("follow: {message}")
  })
}

test "options at their limits are allowed" with scenarios {
  expect_run(
    edit_lines: "1s Ant\n",
    script_lines: "",
    options: "--readers 1000 --patience 30d --retention 365d",
    exit_code: 0,
    stdout: """
        1.000s  r1 begins all
        1.500s  the readers have caught up:

         log  titles  applied  status
      @  all  ..          1/1  read by r1

      1 edit: 1 applied, 0 lost in gaps, 0 unread

      """,
  )
}

test "--help gives the limits" with scenarios {
  with_tool(() => {
    help = run_command("--help").stdout.lines().map(line => "{line}")
    for (option, limit) in [
      ("--readers", "1,000"),
      ("--delay", "1h"),
      ("--lag", "30d"),
      ("--patience", "30d"),
    ] {
      expect help.any(line => line.contains(option) and line.contains("(at most {limit})"))
    }
  })
}

test "fetches may be paused twice, and without --repair" with scenarios {
  expect_run(
    edit_lines: "1s Ant\n3s Bee\n",
    script_lines: """
      2.2s crash r1
      10.2s restart r1
      11.2s pause fetches
      11.2s pause fetches
      12.2s resume fetches
      """,
    options: "--readers 1 --retention 5s",
    exit_code: 1,
    stdout: """
        1.500s  r1 begins all
        2.200s  r1 crashes
       10.200s  r1 restarts
       10.500s  r1 reports a GAP in all: 1 edit expired unread, from position 1
       11.200s  fetches are paused
       11.200s  fetches are paused
       12.200s  fetches are resumed
       12.200s  the readers have caught up:

         log  titles  applied  status
      @  all  ..          1/2  read by r1; 1 lost in a gap

      2 edits: 1 applied, 1 lost in gaps, 0 unread
      gap in all: 1 edit expired unread, from position 1, to Bee

      """,
  )
}

test "a repair refreshes the stale pages, and jumps to where the log had ended" with scenarios {
  expect_run(
    edit_lines: "1s Ant\n3s Bee | add a photo\n4s Cat\n7s Cat\n8s Dog\n9s Ant | fix the date\n10s Dog\n11.8s Bee\n",
    script_lines: "2.2s crash r1\n10.2s restart r1\n",
    options: "--readers 1 --retention 5s --batch 2 --applied --repair",
    exit_code: 4,
    stdout: """
        1.500s  r1 begins all
        1.500s  r1 applies from all: #1 Ant
        2.200s  r1 crashes
       10.200s  r1 restarts
       10.500s  r1 reports a GAP in all: 2 edits expired unread, from position 1
       10.500s  r1 applies from all: #4 Cat
       10.500s  r1 applies from all: #5 Dog
       10.500s  r1 refreshes in all: #6 Ant | fix the date
       10.500s  r1 refreshes in all: #2 Bee | add a photo
       10.500s  r1 refreshes in all: #7 Dog
       10.500s  r1 repairs all up to position 7
       12.000s  r1 applies from all: #8 Bee
       12.300s  the readers have caught up:

         log  titles  applied  status
      @  all  ..          4/8  read by r1; 2 lost in a gap; 2 skipped

      8 edits: 4 applied, 2 skipped, 2 lost in gaps, 0 unread
      gap in all: 2 edits expired unread, from position 1, to Bee | Cat
      4 pages: 4 up to date, 0 stale

      """,
  )
}

test "a repair takes edits from later logs, which then skip them" with scenarios {
  expect_run(
    edit_lines: "1s Ant\n3s Moon\n4s Bee\n9s Ant\n9.2s Moon\n10s Moon | revert\n11.2s Ant\n",
    script_lines: "2.2s crash r1\n8s split all at M into early late\n10.2s restart r1\n",
    options: "--readers 1 --retention 5s --applied --repair",
    exit_code: 4,
    stdout: """
        1.500s  r1 begins all
        1.500s  r1 applies from all: #1 Ant
        2.200s  r1 crashes
        8.000s  all splits at M into early and late
       10.200s  r1 restarts
       10.500s  r1 reports a GAP in all: 2 edits expired unread, from position 1
       10.500s  r1 refreshes in all: #4 Ant
       10.500s  r1 refreshes in all: #3 Bee
       10.500s  r1 refreshes in all: #6 Moon | revert
       10.500s  r1 repairs all up to position 3
       10.500s  r1 finishes all
       11.500s  r1 begins early
       11.500s  r1 begins late
       11.500s  r1 skips from early: #4 Ant
       11.500s  r1 applies from early: #7 Ant
       11.500s  r1 skips from late: #5 Moon
       11.500s  r1 skips from late: #6 Moon | revert
       11.700s  the readers have caught up:

           log    titles  applied  status
      *    all    ..          1/3  finished; 2 lost in a gap
      |\\
      @ |  early  ..M         1/2  read by r1; 1 skipped
      | @  late   M..         0/2  read by r1; 2 skipped

      7 edits: 2 applied, 3 skipped, 2 lost in gaps, 0 unread
      gap in all: 2 edits expired unread, from position 1, to Moon | Bee
      3 pages: 3 up to date, 0 stale

      """,
  )
}

test "an heir carries on a repair, and the drawing shows it" with scenarios {
  expect_run(
    edit_lines: "1s Ant\n3s Bee\n9s Moon\n12s Zebra\n18.7s Bee\n",
    script_lines: """
      2.1s disconnect r1
      2.1s disconnect r2
      2.1s pause fetches
      10.1s reconnect r1
      12.1s split all at M into early late
      13.1s show
      13.1s crash r1
      13.1s reconnect r2
      14.1s resume fetches
      15.1s show
      """,
    options: "--readers 2 --retention 7s --repair",
    exit_code: 4,
    stdout: """
        1.250s  r1 begins all
        2.100s  r1 is disconnected
        2.100s  r2 is disconnected
        2.100s  fetches are paused
       10.100s  r1 is reconnected
       10.250s  r1 reports a GAP in all: 1 edit expired unread, from position 1
       12.100s  all splits at M into early and late
       13.100s  the logs so far:

           log    titles  applied  status
      @    all    ..          2/4  under repair by r1; 1 lost in a gap
      |\\
      o |  early  ..M         0/0  waits for all (under repair)
      | o  late   M..         0/0  waits for all (under repair)

       13.100s  r1 crashes
       13.100s  r2 is reconnected
       14.100s  fetches are resumed
       15.100s  the logs so far:

           log    titles  applied  status
      @    all    ..          2/4  held by r1, crashed; 1 lost in a gap
      |\\
      o |  early  ..M         0/0  waits for all (r1, crashed)
      | o  late   M..         0/0  waits for all (r1, crashed)

       18.000s  r2 takes over all from r1 at position 3
       18.000s  r2 repairs all up to position 4
       18.000s  r2 finishes all
       19.000s  r2 begins early
       19.000s  r2 begins late
       19.200s  the readers have caught up:

           log    titles  applied  status
      *    all    ..          2/4  finished; 1 lost in a gap; 1 skipped
      |\\
      @ |  early  ..M         1/1  read by r2
      | @  late   M..         0/0  read by r2

      5 edits: 3 applied, 1 skipped, 1 lost in gaps, 0 unread
      gap in all: 1 edit expired unread, from position 1, to Bee
      4 pages: 4 up to date, 0 stale

      """,
  )
}

test "a run that's stuck in a repair names the stale pages" with scenarios {
  expect_run(
    edit_lines: "1s Cat\n3s ant\n4s Zebra\n4.2s Bee\n15s Bee\n18s Cat\n21s Dog\n",
    script_lines: "2.2s crash r1\n2.2s pause fetches\n17.2s restart r1\n",
    options: "--readers 1 --retention 12s --patience 0s --repair",
    exit_code: 1,
    stdout: """
        1.500s  r1 begins all
        2.200s  r1 crashes
        2.200s  fetches are paused
       17.200s  r1 restarts
       17.500s  r1 reports a GAP in all: 3 edits expired unread, from position 1
       31.000s  the readers are STUCK:

         log  titles  applied  status
      @  all  ..          2/7  under repair by r1; 3 lost in a gap; 1 expired unread

      7 edits: 2 applied, 0 skipped, 4 lost in gaps, 1 unread
      gap in all: 3 edits expired unread, from position 1, to ant | Zebra | Bee
      gap in all: 1 edit expired unread, from position 5, to Cat
      5 pages: 1 up to date, 4 stale
      stale: Cat | Dog | Zebra | ant

      """,
  )
}

test "the edits made during a long repair don't lead to a second gap" with scenarios {
  expect_run(
    edit_lines: "1s Ant\n3s Bee\n9s Cat\n10s Ant\n11s Dog\n19s Cat\n21.2s Dog\n",
    script_lines: "2.2s crash r1\n2.2s pause fetches\n10.2s restart r1\n20.2s resume fetches\n",
    options: "--readers 1 --retention 5s --batch 1 --applied --repair",
    exit_code: 4,
    stdout: """
        1.500s  r1 begins all
        1.500s  r1 applies from all: #1 Ant
        2.200s  r1 crashes
        2.200s  fetches are paused
       10.200s  r1 restarts
       10.500s  r1 reports a GAP in all: 1 edit expired unread, from position 1
       10.500s  r1 applies from all: #3 Cat
       20.200s  fetches are resumed
       20.500s  r1 refreshes in all: #4 Ant
       20.500s  r1 refreshes in all: #2 Bee
       20.500s  r1 refreshes in all: #6 Cat
       20.500s  r1 refreshes in all: #5 Dog
       20.500s  r1 repairs all up to position 6
       21.500s  r1 applies from all: #7 Dog
       21.700s  the readers have caught up:

         log  titles  applied  status
      @  all  ..          3/7  read by r1; 1 lost in a gap; 3 skipped

      7 edits: 3 applied, 3 skipped, 1 lost in gaps, 0 unread
      gap in all: 1 edit expired unread, from position 1, to Bee
      4 pages: 4 up to date, 0 stale

      """,
  )
}

test "a repair fetches only its own log's titles" with scenarios {
  expect_run(
    edit_lines: "1s Ant\n5s Bee\n12s Moon\n13.2s Ant\n13.4s Sun\n",
    script_lines: """
      2.2s split all at M into early late
      4.2s crash r1
      12.2s merge early late into both
      14.2s restart r1
      """,
    options: "--readers 1 --retention 5s --applied --repair",
    exit_code: 4,
    stdout: """
        1.500s  r1 begins all
        1.500s  r1 applies from all: #1 Ant
        2.200s  all splits at M into early and late
        2.500s  r1 finishes all
        3.500s  r1 begins early
        3.500s  r1 begins late
        4.200s  r1 crashes
       12.200s  early and late merge into both
       14.200s  r1 restarts
       14.500s  r1 reports a GAP in early: 1 edit expired unread, from position 0
       14.500s  r1 applies from late: #3 Moon
       14.500s  r1 finishes late
       14.500s  r1 refreshes in early: #4 Ant
       14.500s  r1 refreshes in early: #2 Bee
       14.500s  r1 repairs early up to position 1
       14.500s  r1 finishes early
       15.500s  r1 begins both
       15.500s  r1 skips from both: #4 Ant
       15.500s  r1 applies from both: #5 Sun
       15.700s  the readers have caught up:

           log    titles  applied  status
      *    all    ..          1/1  finished
      |\\
      * |  early  ..M         0/1  finished; 1 lost in a gap
      | *  late   M..         1/1  finished
      |/
      @    both   ..          1/2  read by r1; 1 skipped

      5 edits: 3 applied, 1 skipped, 1 lost in gaps, 0 unread
      gap in early: 1 edit expired unread, from position 0, to Bee
      4 pages: 4 up to date, 0 stale

      """,
  )
}

test "with --repair and no gap, nothing is fetched and it exits with 0" with scenarios {
  expect_run(
    edit_lines: "1s Ant\n1.8s Ant\n",
    script_lines: "0s pause fetches\n",
    options: "--readers 1 --repair",
    exit_code: 0,
    stdout: """
        0.000s  fetches are paused
        1.500s  r1 begins all
        2.300s  the readers have caught up:

         log  titles  applied  status
      @  all  ..          2/2  read by r1

      2 edits: 2 applied, 0 skipped, 0 lost in gaps, 0 unread
      1 page: 1 up to date, 0 stale

      """,
  )
}

test "a repair jumps over the edits made while it ran, even those that have expired"
    with scenarios {
  expect_run(
    edit_lines: "1s Ant\n3s Bee\n12s Cat\n13s Ant | fix the date\n14s Cat\n22.2s Bee\n",
    script_lines: """
      2.2s crash r1
      2.2s pause fetches
      10.2s restart r1
      20.1s show
      20.2s resume fetches
      """,
    options: "--readers 1 --retention 5s --batch 2 --applied --repair",
    exit_code: 4,
    stdout: """
        1.500s  r1 begins all
        1.500s  r1 applies from all: #1 Ant
        2.200s  r1 crashes
        2.200s  fetches are paused
       10.200s  r1 restarts
       10.500s  r1 reports a GAP in all: 1 edit expired unread, from position 1
       20.100s  the logs so far:

         log  titles  applied  status
      @  all  ..          1/5  under repair by r1; 1 lost in a gap; 3 expired unread

       20.200s  fetches are resumed
       20.500s  r1 refreshes in all: #4 Ant | fix the date
       20.500s  r1 refreshes in all: #2 Bee
       20.500s  r1 refreshes in all: #5 Cat
       20.500s  r1 repairs all up to position 5
       22.500s  r1 applies from all: #6 Bee
       22.700s  the readers have caught up:

         log  titles  applied  status
      @  all  ..          2/6  read by r1; 1 lost in a gap; 3 skipped

      6 edits: 2 applied, 3 skipped, 1 lost in gaps, 0 unread
      gap in all: 1 edit expired unread, from position 1, to Bee
      3 pages: 3 up to date, 0 stale

      """,
  )
}

test "an edit made after a repair's last fetch is read as usual" with scenarios {
  expect_run(
    edit_lines: "1s Ant\n3s Bee\n11s Dog\n12.4s Ant\n12.6s Dog\n",
    script_lines: "2.2s crash r1\n2.2s pause fetches\n10.2s restart r1\n12.2s resume fetches\n",
    options: "--readers 1 --retention 5s --batch 1 --applied --repair",
    exit_code: 4,
    stdout: """
        1.500s  r1 begins all
        1.500s  r1 applies from all: #1 Ant
        2.200s  r1 crashes
        2.200s  fetches are paused
       10.200s  r1 restarts
       10.500s  r1 reports a GAP in all: 1 edit expired unread, from position 1
       12.200s  fetches are resumed
       12.500s  r1 refreshes in all: #4 Ant
       12.500s  r1 refreshes in all: #2 Bee
       12.500s  r1 refreshes in all: #3 Dog
       12.500s  r1 repairs all up to position 4
       13.000s  r1 applies from all: #5 Dog
       13.100s  the readers have caught up:

         log  titles  applied  status
      @  all  ..          2/5  read by r1; 1 lost in a gap; 2 skipped

      5 edits: 2 applied, 2 skipped, 1 lost in gaps, 0 unread
      gap in all: 1 edit expired unread, from position 1, to Bee
      3 pages: 3 up to date, 0 stale

      """,
  )
}

test "only the log under repair jumps, and its children are read from their start" with scenarios {
  expect_run(
    edit_lines: "1s Ant\n3s Bee\n11s Moon\n12s Ant\n14s Sun\n19s Ant\n22.2s Moon\n",
    script_lines: """
      2.2s crash r1
      2.2s pause fetches
      10.2s restart r1
      13.2s split all at M into early late
      20.2s resume fetches
      """,
    options: "--readers 1 --retention 5s --applied --repair",
    exit_code: 4,
    stdout: """
        1.500s  r1 begins all
        1.500s  r1 applies from all: #1 Ant
        2.200s  r1 crashes
        2.200s  fetches are paused
       10.200s  r1 restarts
       10.500s  r1 reports a GAP in all: 1 edit expired unread, from position 1
       13.200s  all splits at M into early and late
       20.200s  fetches are resumed
       20.500s  r1 refreshes in all: #6 Ant
       20.500s  r1 refreshes in all: #2 Bee
       20.500s  r1 refreshes in all: #3 Moon
       20.500s  r1 refreshes in all: #5 Sun
       20.500s  r1 repairs all up to position 4
       20.500s  r1 finishes all
       21.500s  r1 begins early
       21.500s  r1 begins late
       21.500s  r1 skips from early: #6 Ant
       21.500s  r1 reports a GAP in late: 1 edit expired unread, from position 0
       21.500s  r1 repairs late up to position 1
       22.500s  r1 applies from late: #7 Moon
       22.700s  the readers have caught up:

           log    titles  applied  status
      *    all    ..          1/4  finished; 1 lost in a gap; 2 skipped
      |\\
      @ |  early  ..M         0/1  read by r1; 1 skipped
      | @  late   M..         1/2  read by r1; 1 lost in a gap

      7 edits: 2 applied, 3 skipped, 2 lost in gaps, 0 unread
      gap in all: 1 edit expired unread, from position 1, to Bee
      gap in late: 1 edit expired unread, from position 0, to Sun
      4 pages: 4 up to date, 0 stale

      """,
  )
}

test "an heir jumps to where the log ended at its last fetch" with scenarios {
  expect_run(
    edit_lines: "1s Ant\n3s Bee\n11s Cat\n12s Bee\n17s Ant\n18.7s Cat\n",
    script_lines: """
      2.1s disconnect r1
      2.1s disconnect r2
      2.1s pause fetches
      10.1s reconnect r1
      13.1s crash r1
      13.1s reconnect r2
      14.1s resume fetches
      """,
    options: "--readers 2 --retention 4s --repair",
    exit_code: 4,
    stdout: """
        1.250s  r1 begins all
        2.100s  r1 is disconnected
        2.100s  r2 is disconnected
        2.100s  fetches are paused
       10.100s  r1 is reconnected
       10.250s  r1 reports a GAP in all: 1 edit expired unread, from position 1
       13.100s  r1 crashes
       13.100s  r2 is reconnected
       14.100s  fetches are resumed
       18.000s  r2 takes over all from r1 at position 2
       18.000s  r2 repairs all up to position 5
       19.200s  the readers have caught up:

         log  titles  applied  status
      @  all  ..          2/6  read by r2; 1 lost in a gap; 3 skipped

      6 edits: 2 applied, 3 skipped, 1 lost in gaps, 0 unread
      gap in all: 1 edit expired unread, from position 1, to Bee
      3 pages: 3 up to date, 0 stale

      """,
  )
}

test "two parents under repair each jump to their own end" with scenarios {
  expect_run(
    edit_lines: "1s Ant\n5s Bee\n6s Moon\n15s Ant\n16s Sun\n17s Moon\n18s Sun\n24s Bee\n27.2s Sun\n",
    script_lines: """
      2.2s split all at M into early late
      4.2s crash r1
      4.2s pause fetches
      14.2s restart r1
      19.2s merge early late into both
      25.2s resume fetches
      """,
    options: "--readers 1 --retention 5s --repair",
    exit_code: 4,
    stdout: """
        1.500s  r1 begins all
        2.200s  all splits at M into early and late
        2.500s  r1 finishes all
        3.500s  r1 begins early
        3.500s  r1 begins late
        4.200s  r1 crashes
        4.200s  fetches are paused
       14.200s  r1 restarts
       14.500s  r1 reports a GAP in early: 1 edit expired unread, from position 0
       14.500s  r1 reports a GAP in late: 1 edit expired unread, from position 0
       19.200s  early and late merge into both
       25.200s  fetches are resumed
       25.500s  r1 repairs early up to position 2
       25.500s  r1 repairs late up to position 4
       25.500s  r1 finishes early
       25.500s  r1 finishes late
       26.500s  r1 begins both
       27.700s  the readers have caught up:

           log    titles  applied  status
      *    all    ..          1/1  finished
      |\\
      * |  early  ..M         0/2  finished; 1 lost in a gap; 1 skipped
      | *  late   M..         0/4  finished; 1 lost in a gap; 3 skipped
      |/
      @    both   ..          1/2  read by r1; 1 skipped

      9 edits: 2 applied, 5 skipped, 2 lost in gaps, 0 unread
      gap in early: 1 edit expired unread, from position 0, to Bee
      gap in late: 1 edit expired unread, from position 0, to Moon
      4 pages: 4 up to date, 0 stale

      """,
  )
}

test "a peer takes over from a reader that keeps dropping out, and no edit is lost" with scenarios {
  (back, gone, tenths) = each(("restart", "crash", 2), ("reconnect", "disconnect", 3))
  options = "--retention 60s {each("--loss 0", "")} --seed {each(1..=20)}"
  with_tool(() => {
    var script_lines = ""
    for at in 20..=596 by 4 {
      script_lines.add("{at}s {back} r1\n{at}.{tenths}s {gone} r1\n")
    }

    write_file("script", script_lines)
    write_file("edits", List.filled_by(600, at => "{at}s P{at % 10}\n").join(""))
    expect_ending("edits script {options}", 0, "600 edits: 600 applied, 0 lost in gaps, 0 unread\n")
  })
}

test "a reader that restarts just once resumes its log" with scenarios {
  expect_run(
    edit_lines: "1s Ant\n21s Bee\n60.1s Ant\n",
    script_lines: "20.1s crash r1\n22.1s restart r1\n",
    options: "--readers 2 --applied",
    exit_code: 0,
    stdout: """
        1.250s  r1 begins all
        1.250s  r1 applies from all: #1 Ant
       20.100s  r1 crashes
       22.100s  r1 restarts
       22.250s  r1 applies from all: #2 Bee
       60.250s  r1 applies from all: #3 Ant
       60.600s  the readers have caught up:

         log  titles  applied  status
      @  all  ..          3/3  read by r1

      3 edits: 3 applied, 0 lost in gaps, 0 unread

      """,
  )
}

test "with no healthy peer, a reader that keeps crashing reads what it can" with scenarios {
  expect_run(
    edit_lines: "1s Ant\n11s Bee\n15s Ant\n19s Cat\n23s Bee\n",
    script_lines: """
      2.1s crash r2
      10.3s crash r1
      14.1s restart r1
      14.3s crash r1
      18.1s restart r1
      18.3s crash r1
      22.1s restart r1
      22.3s crash r1
      26.1s restart r1
      26.3s crash r1
      """,
    options: "--readers 2 --applied",
    exit_code: 0,
    stdout: """
        1.250s  r1 begins all
        1.250s  r1 applies from all: #1 Ant
        2.100s  r2 crashes
       10.300s  r1 crashes
       14.100s  r1 restarts
       14.250s  r1 applies from all: #2 Bee
       14.300s  r1 crashes
       18.100s  r1 restarts
       18.250s  r1 applies from all: #3 Ant
       18.300s  r1 crashes
       22.100s  r1 restarts
       22.250s  r1 applies from all: #4 Cat
       22.300s  r1 crashes
       26.100s  r1 restarts
       26.250s  r1 applies from all: #5 Bee
       26.300s  r1 crashes
       26.300s  the readers have caught up:

         log  titles  applied  status
      @  all  ..          5/5  held by r1, crashed

      5 edits: 5 applied, 0 lost in gaps, 0 unread

      """,
  )
}

test "a note after a line is refused, and so is a tab inside a title" with scenarios {
  (edit_lines, script_lines, message) = each(
    (
      "2s Ant\n",
      "# a comment of its own is fine\n1s split all at M into a b # cut it into two halves\n",
      "script:2: a word can't begin with #. Put a comment on a line of its own",
    ),
    (
      "1s Moon | see #3\n  # so is this one\n3s Moon #note\n",
      "",
      "edits:3: a word of a title can't begin with #. Put a note after |, or on a line of its own",
    ),
    (
      "1s\tMoon\n2s\tMoon\tfix the date\n",
      "",
      "edits:2: a title can't have a tab inside it. Put a summary after |",
    ),
  )
  with_tool(() => {
    write_file("edits", edit_lines)
    write_file("script", script_lines)
    expect run_command("edits script")
      == CommandResult { exit_code: 2, stderr: "follow: {message}\n" }
  })
}

test "a # inside a word, tabs around a title and any summary are allowed" with scenarios {
  expect_run(
    edit_lines: "1s C#\n2s 1990s music | see #3 # twice\n2.2s\tMoon\t| fix the date\n4s 30s Moon\n",
    script_lines: "3s split all at C# into early late\n",
    options: "--readers 1 --applied",
    exit_code: 0,
    stdout: """
        1.500s  r1 begins all
        1.500s  r1 applies from all: #1 C#
        2.000s  r1 applies from all: #2 1990s music | see #3 # twice
        2.500s  r1 applies from all: #3 Moon | fix the date
        3.000s  all splits at C# into early and late
        3.500s  r1 finishes all
        4.500s  r1 begins early
        4.500s  r1 begins late
        4.500s  r1 applies from early: #4 30s Moon
        4.500s  the readers have caught up:

           log    titles  applied  status
      *    all    ..          3/3  finished
      |\\
      @ |  early  ..C#        1/1  read by r1
      | @  late   C#..        0/0  read by r1

      4 edits: 4 applied, 0 lost in gaps, 0 unread

      """,
  )
}

test "just after a restart, a log waits to be claimed" with scenarios {
  expect_run(
    edit_lines: "1s Ant\n",
    script_lines: "1.1s crash r1\n10s restart r1\n10s show\n",
    options: "--readers 1",
    exit_code: 0,
    stdout: """
        1.100s  r1 crashes
       10.000s  r1 restarts
       10.000s  the logs so far:

         log  titles  applied  status
      o  all  ..          0/1  ready, and waits to be claimed

       10.500s  r1 begins all
       10.500s  the readers have caught up:

         log  titles  applied  status
      @  all  ..          1/1  read by r1

      1 edit: 1 applied, 0 lost in gaps, 0 unread

      """,
  )
}

test "a log waits for a live reader only until one is reconnected" with scenarios {
  expect_run(
    edit_lines: "1s Ant\n",
    script_lines: """
      0.8s disconnect r1
      0.8s disconnect r2
      9s show
      9.1s reconnect r2
      9.1s show
      """,
    options: "--readers 2",
    exit_code: 0,
    stdout: """
        0.800s  r1 is disconnected
        0.800s  r2 is disconnected
        9.000s  the logs so far:

         log  titles  applied  status
      o  all  ..          0/1  ready, and waits for a live reader

        9.100s  r2 is reconnected
        9.100s  the logs so far:

         log  titles  applied  status
      o  all  ..          0/1  ready, and waits to be claimed

        9.500s  r2 begins all
        9.600s  the readers have caught up:

         log  titles  applied  status
      @  all  ..          1/1  read by r2

      1 edit: 1 applied, 0 lost in gaps, 0 unread

      """,
  )
}
