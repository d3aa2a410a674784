// These tests run the real main on a simulated machine.
import time
import server/scenarios { CommandResult, run_command, start_command, write_file }

fn with_tool(scene: fn()) {
  files = [
    ("edits", "# A comment.\n1s Moth | first\n3s Ant\n5s Moth | second\n"),
    ("script", "2s split all at M into a m\n3s crash r1\n4s merge a m into whole\n4s show\n"),
    ("empty", ""),
    ("burst", "0s Ant\n".repeat(25)),
    ("split", "2s split all at M into left right\n"),
  ]
  scenarios.run(main, autostart: false, files: files.map(x => (x.0, x.1.bytes)), scene)
}

fn expect_ending(arguments: Str, exit_code: u8, ending: Str) {
  result = run_command(arguments)
  expect result.exit_code == exit_code and result.stderr == ""
  expect result.stdout.ends_with(ending)
}

test "it exits with 0 only if every edit was applied" with scenarios {
  with_tool(() => {
    expect_ending("edits script", 0, "3 edits: 3 applied, 0 lost in gaps, 0 unread\n")
    expect_ending("edits script --batch {Int.max_value()}", 0, "0 lost in gaps, 0 unread\n")
    expect_ending("empty empty", 0, "0 edits: 0 applied, 0 lost in gaps, 0 unread\n")
    expect_ending("edits script --retention 0s", 1, "from position 0, to Moth\n")
    for hopeless in ["--loss 100", "--omit 100", "--readers 1"] {
      result = run_command("edits script {hopeless}")
      expect result.exit_code == 1 and result.stdout.contains("STUCK")
    }
  })
}

test "a seed repeats a run, and edits are printed only on request" with scenarios {
  with_tool(() => {
    first = run_command("edits script --seed 7")
    expect run_command("edits script --seed 7") == first
    expect run_command("edits script --seed 8") != first
    expect not first.stdout.contains("second")
    expect run_command("edits script --applied").stdout.contains("from whole: #3 Moth | second\n")
  })
}

// When the first line of the timeline that has these words happened.
fn time_of(words: Str, arguments: Str) -> Duration {
  line = run_command(arguments).stdout.lines().first_where(each_line => each_line.contains(words))
    else panic("no line says {words}")
  time.parse_duration(line.words().first() else "") else panic("a line begins with its time")
}

test "--lag keeps a new log out of the listings, but for no longer than it says" with scenarios {
  with_tool(() => {
    perfect = "edits split --delay 0s --loss 0 --omit 0 --seed {each(1..=3)}"
    expect 2s < time_of("begins left", "{perfect} --lag 0s") < 4s
    expect 10s < time_of("begins left", "{perfect} --lag 1h") < 1h + 4s
  })
}

test "--patience is waited out, after the lag and two leases" with scenarios {
  with_tool(() => {
    expect time_of("STUCK", "empty empty --omit 100") == 2m + 2s + 10s
    expect time_of("STUCK", "empty empty --omit 100 --patience 20s --lag 3s --delay 1s") == 43s
  })
}

test "a slow network that loses nothing is given the time to hand a log over" with scenarios {
  with_tool(() => {
    write_file("late", "1s Ant\n1h Ant")
    write_file("crash", "1h crash r1")
    expect_ending(
      "late crash --readers 2 --delay 3m --loss 0 --omit 0",
      0,
      "2 edits: 2 applied, 0 lost in gaps, 0 unread\n",
    )
  })
}

test "--batch is the most edits that are applied at one time" with scenarios {
  with_tool(() => {
    (option, sizes) = each(("", [10, 10, 5]), ("--batch 12", [12, 12, 1]))
    printed = run_command("burst empty --applied {option}").stdout
    applied = printed.lines().filter(line => line.contains("applies"))
    expect applied.chunks_by(line => line[..8]).map(batch => Int(batch.size)) == sizes
  })
}

test "an edit is kept for a day, unless --retention says otherwise" with scenarios {
  with_tool(() => {
    (back_at, exit_code) = each(("23h59m", 0), ("24h", 1))
    write_file("outage", "0s crash r1\n{back_at} restart r1")
    expect run_command("burst outage --readers 1").exit_code == exit_code
    expect run_command("burst outage --readers 1 --retention 25h").exit_code == 0
  })
}

test "the defaults are as --help says, and each option changes the run" with scenarios {
  with_tool(() => {
    usual = run_command("edits script")
    expect usual == run_command(
      "edits script --readers 3 --delay 100ms --loss 5 --repeats 5 --lag 2s --omit 25 --seed 1"
    )
    for option in [
      "--readers 4",
      "--delay 200ms",
      "--loss 30",
      "--repeats 30",
      "--lag 20s",
      "--omit 90",
    ] {
      changed = run_command("edits script {option}")
      expect changed.exit_code == 0 and changed.stdout != usual.stdout
    }
  })
}

test "bad input is refused before anything runs" with scenarios {
  with_tool(() => {
    expect run_command("edits x")
      == CommandResult { exit_code: 2, stderr: "follow: \"x\": no such file or folder\n" }
    expect run_command("edits edits").stderr.starts_with("follow: edits:2: expected split, merge")
    for option in [
      "--readers 0",
      "--readers {Int.max_value()}",
      "--batch 0",
      "--loss 101",
      "--delay=-1s",
    ] {
      result = run_command("edits script {option}")
      expect result.exit_code == 2 and result.stdout == ""
    }
  })
}

test "a reader that goes away ends the tool with 141" with scenarios {
  with_tool(() => {
    process = start_command("edits script")
    process.close_output()
    expect process.wait_for_exit(1m) == 141
  })
}

test "a time past 30 days is refused, at the first line that has one" with scenarios {
  with_tool(() => {
    write_file("dump", "1799345897s Ant\n1799345899s Bee\n")
    write_file(
      "long",
      "# the limit, and then just past it\n30d show\n2592000001ms show\n31d show\n",
    )
    (arguments, place, word) =
      each(("dump empty", "dump:1", "1799345897s"), ("edits long", "long:3", "2592000001ms"))
    expect run_command(arguments) == CommandResult {
      exit_code: 2,
      stderr: "follow: {place}: {word} is past the limit of 30 days (30d). "
        + "Times count from the start of the run\n",
    }
  })
}

test "lines may end with a CR alone, in both files" with scenarios {
  with_tool(() => {
    write_file("cr_edits", "# my edits\r1s Ant\r2s Moon | fix the date\r4s Ant\r")
    write_file("cr_script", "# my script\r3s split all at M into early late\r")
    perfect = "--delay 0s --loss 0 --repeats 0 --lag 0s --omit 0"
    expect run_command("cr_edits cr_script {perfect} --readers 1 --applied") == CommandResult {
      exit_code: 0,
      stdout: """
          1.500s  r1 begins all
          1.500s  r1 applies from all: #1 Ant
          2.000s  r1 applies from all: #2 Moon | fix the date
          3.000s  all splits at M into early and late
          3.500s  r1 finishes all
          4.500s  r1 begins early
          4.500s  r1 begins late
          4.500s  r1 applies from early: #3 Ant
          4.500s  the readers have caught up:

             log    titles  applied  status
        *    all    ..          2/2  finished
        |\\
        @ |  early  ..M         1/1  read by r1
        | @  late   M..         0/0  read by r1

        3 edits: 3 applied, 0 lost in gaps, 0 unread

        """,
    }
  })
}

test "a message's line number counts LF, CR LF and CR" with scenarios {
  with_tool(() => {
    write_file("mixed", "1s Ant\r\n2s Bee\r\r3s\n4s Cat\n")
    expect run_command("mixed empty")
      == CommandResult { exit_code: 2, stderr: "follow: mixed:4: expected the title of a page\n" }
  })
}

test "an option that's past its limit is refused" with scenarios {
  with_tool(() => {
    (option, message) = each(
      ("--readers 1001", "--readers: the limit is 1,000"),
      ("--delay 3600001ms", "--delay: the limit is one hour (1h)"),
      ("--lag 2592000001ms", "--lag: the limit is 30 days (30d)"),
      ("--patience 721h", "--patience: the limit is 30 days (30d)"),
    )
    expect run_command("burst empty {option}")
      == CommandResult { exit_code: 2, stderr: "follow: {message} (see --help)\n" }
  })
}

// An option that's allowed gets as far as the missing file, so nothing has to run. The zeros take a
// value far past what a Duration, or even an Int, can hold.
test "an option is refused just when it's past its limit, which is named" (past: i8, zeros: u8)
    with scenarios {
  with_tool(() => {
    for (option, last_allowed, unit, limit) in [
      ("--readers", 1000, "", "1,000"),
      ("--delay", 3_600_000_000, "us", "one hour (1h)"),
      ("--lag", 2_592_000_000_000, "us", "30 days (30d)"),
      ("--patience", 2_592_000_000_000, "us", "30 days (30d)"),
    ] {
      value = "{last_allowed + past}{"0".repeat(if past > 0 { zeros % 32 } else { 0 })}{unit}"
      message = if past > 0 {
        "{option}: the limit is {limit} (see --help)"
      } else {
        "\"x\": no such file or folder"
      }

      for separator in [" ", "="] {
        expect run_command("x empty {option}{separator}{value}")
          == CommandResult { exit_code: 2, stderr: "follow: {message}\n" }
      }
    }
  })
}

test "a value that's wrong in another way isn't said to be past the limit" with scenarios {
  with_tool(() => {
    (option, message) = each(
      ("--readers 0", "--readers must be at least 1"),
      ("--readers -99999999999999999999", "--readers is out of range"),
      ("--delay soon", "--delay has to be a length of time"),
      ("--lag=-99999999999d", "--lag has to be a length of time"),
    )
    expect run_command("edits script {option}").stderr.starts_with("follow: {message}")
  })
}

test "options at their limits are allowed, and --help gives the limits" with scenarios {
  with_tool(() => {
    write_file("one", "1s Ant\n")
    perfect = "--delay 0s --loss 0 --repeats 0 --lag 0s --omit 0"
    expect run_command("one empty {perfect} --readers 1000 --patience 30d --retention 365d")
      == CommandResult {
        exit_code: 0,
        stdout: """
            1.000s  r1 begins all
            1.500s  the readers have caught up:

             log  titles  applied  status
          @  all  ..          1/1  read by r1

          1 edit: 1 applied, 0 lost in gaps, 0 unread

          """,
      }

    help = run_command("--help").stdout.lines().map(line => "{line}")
    for (option, limit) in [
      ("--readers", "1,000"),
      ("--delay", "1h"),
      ("--lag", "30d"),
      ("--patience", "30d"),
    ] {
      expect help.any(line => line.contains(option) and line.contains("(at most {limit})"))
    }
  })
}

// Runs the command on a perfect network.
fn expect_run(edit_lines: Str, script_lines: Str, options: Str, exit_code: u8, stdout: Str) {
  with_tool(() => {
    write_file("edits", edit_lines)
    write_file("script", script_lines)
    perfect = "--delay 0s --loss 0 --repeats 0 --lag 0s --omit 0"
    expect run_command("edits script {perfect} {options}") == CommandResult { exit_code, stdout }
  })
}

test "fetches may be paused twice, and without --repair" with scenarios {
  expect_run(
    edit_lines: "1s Ant\n3s Bee\n",
    script_lines: """
      2.2s crash r1
      10.2s restart r1
      11.2s pause fetches
      11.2s pause fetches
      12.2s resume fetches
      """,
    options: "--readers 1 --retention 5s",
    exit_code: 1,
    stdout: """
        1.500s  r1 begins all
        2.200s  r1 crashes
       10.200s  r1 restarts
       10.500s  r1 reports a GAP in all: 1 edit expired unread, from position 1
       11.200s  fetches are paused
       11.200s  fetches are paused
       12.200s  fetches are resumed
       12.200s  the readers have caught up:

         log  titles  applied  status
      @  all  ..          1/2  read by r1; 1 lost in a gap

      2 edits: 1 applied, 1 lost in gaps, 0 unread
      gap in all: 1 edit expired unread, from position 1, to Bee

      """,
  )
}
