// What each option does to a run.
import time
import server/scenarios { run_command, write_file }
import ../main { expect_ending, expect_run, prompt_network, with_tool }

test "the defaults are as --help says, and each option changes the run" with scenarios {
  with_tool(() => {
    usual = run_command("edits script")
    expect usual == run_command(
      "edits script --readers 3 --delay 100ms --loss 5 --repeats 5 --lag 2s --omit 25 --seed 1"
    )
    for option in [
      "--readers 4",
      "--delay 200ms",
      "--loss 30",
      "--repeats 30",
      "--lag 20s",
      "--omit 90",
    ] {
      changed = run_command("edits script {option}")
      expect changed.exit_code == 0 and changed.stdout != usual.stdout
    }
  })
}

test "a seed repeats a run, and edits are printed only on request" with scenarios {
  with_tool(() => {
    first = run_command("edits script --seed 7")
    expect run_command("edits script --seed 7") == first
    expect run_command("edits script --seed 8") != first
    expect not first.stdout.contains("second")
    expect run_command("edits script --applied").stdout.contains("from whole: #3 Moth | second\n")
  })
}

test "--batch is the most edits that are applied at one time" with scenarios {
  with_tool(() => {
    (option, sizes) = each(("", [10, 10, 5]), ("--batch 12", [12, 12, 1]))
    printed = run_command("burst empty --applied {option}").stdout
    applied = printed.lines().filter(line => line.contains("applies"))
    expect applied.chunks_by(line => line[..8]).map(batch => Int(batch.size)) == sizes
  })
}

test "an edit is kept for a day, unless --retention says otherwise" with scenarios {
  with_tool(() => {
    (back_at, exit_code) = each(("23h59m", 0), ("24h", 1))
    write_file("outage", "0s crash r1\n{back_at} restart r1")
    expect run_command("burst outage --readers 1").exit_code == exit_code
    expect run_command("burst outage --readers 1 --retention 25h").exit_code == 0
  })
}

// When the first line of the timeline that has these words happened.
fn time_of(words: Str, arguments: Str) -> Duration {
  line = run_command(arguments).stdout.lines().first_where(each_line => each_line.contains(words))
    else panic("no line says {words}")
  time.parse_duration(line.words().first() else "") else panic("a line begins with its time")
}

test "--lag keeps a new log out of the listings, but for no longer than it says" with scenarios {
  with_tool(() => {
    arguments = "edits split {prompt_network} --seed {each(1..=3)}"
    expect 2s < time_of("begins left", "{arguments} --lag 0s") < 4s
    expect 10s < time_of("begins left", "{arguments} --lag 1h") < 1h + 4s
  })
}

test "--patience is waited out, after the lag and two leases" with scenarios {
  with_tool(() => {
    expect time_of("STUCK", "empty empty --omit 100") == 2m + 2s + 10s
    expect time_of("STUCK", "empty empty --omit 100 --patience 20s --lag 3s --delay 1s") == 43s
  })
}

test "a slow network that loses nothing is given the time to hand a log over" with scenarios {
  with_tool(() => {
    write_file("late", "1s Ant\n1h Ant")
    write_file("crash", "1h crash r1")
    expect_ending(
      "late crash --readers 2 --delay 3m --loss 0 --omit 0",
      0,
      "2 edits: 2 applied, 0 lost in gaps, 0 unread\n",
    )
  })
}

test "options at their limits are allowed" with scenarios {
  expect_run(
    edit_lines: "1s Ant\n",
    script_lines: "",
    options: "--readers 1000 --patience 30d --retention 365d",
    exit_code: 0,
    stdout: """
        1.000s  r1 begins all
        1.500s  the readers have caught up:

         log  titles  applied  status
      @  all  ..          1/1  read by r1

      1 edit: 1 applied, 0 lost in gaps, 0 unread

      """,
  )
}

test "--help gives the limits" with scenarios {
  with_tool(() => {
    help = run_command("--help").stdout.lines().map(line => "{line}")
    for (option, limit) in [
      ("--readers", "1,000"),
      ("--delay", "1h"),
      ("--lag", "30d"),
      ("--patience", "30d"),
    ] {
      expect help.any(line => line.contains(option) and line.contains("(at most {limit})"))
    }
  })
}
