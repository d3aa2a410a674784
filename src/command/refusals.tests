// Bad input, which is refused with exit code 2: first in the files, and then in the options.
import server/scenarios { CommandResult, run_command, write_file }
import ../main { with_tool }

test "bad input is refused before anything runs" with scenarios {
  with_tool(() => {
    expect run_command("edits x")
      == CommandResult { exit_code: 2, stderr: "follow: \"x\": no such file or folder\n" }
    expect run_command("edits edits").stderr.starts_with("follow: edits:2: expected split, merge")
    for option in [
      "--readers 0",
      "--readers {Int.max_value()}",
      "--batch 0",
      "--loss 101",
      "--delay=-1s",
    ] {
      result = run_command("edits script {option}")
      expect result.exit_code == 2 and result.stdout == ""
    }
  })
}

test "a time past 30 days is refused, at the first line that has one" with scenarios {
  with_tool(() => {
    write_file("dump", "1799345897s Ant\n1799345899s Bee\n")
    write_file(
      "long",
      "# the limit, and then just past it\n30d show\n2592000001ms show\n31d show\n",
    )
    (arguments, place, word) =
      each(("dump empty", "dump:1", "1799345897s"), ("edits long", "long:3", "2592000001ms"))
    expect run_command(arguments) == CommandResult {
      exit_code: 2,
      stderr: "follow: {place}: {word} is past the limit of 30 days (30d). "
        + "Times count from the start of the run\n",
    }
  })
}

test "a message's line number counts LF, CR LF and CR" with scenarios {
  with_tool(() => {
    write_file("mixed", "1s Ant\r\n2s Bee\r\r3s\n4s Cat\n")
    expect run_command("mixed empty")
      == CommandResult { exit_code: 2, stderr: "follow: mixed:4: expected the title of a page\n" }
  })
}

test "a note after a line is refused, and so is a tab inside a title" with scenarios {
  (edit_lines, script_lines, message) = each(
    (
      "2s Ant\n",
      "# a comment of its own is fine\n1s split all at M into a b # cut it into two halves\n",
      "script:2: a word can't begin with #. Put a comment on a line of its own",
    ),
    (
      "1s Moon | see #3\n  # so is this one\n3s Moon #note\n",
      "",
      "edits:3: a word of a title can't begin with #. Put a note after |, or on a line of its own",
    ),
    (
      "1s\tMoon\n2s\tMoon\tfix the date\n",
      "",
      "edits:2: a title can't have a tab inside it. Put a summary after |",
    ),
  )
  with_tool(() => {
    write_file("edits", edit_lines)
    write_file("script", script_lines)
    expect run_command("edits script")
      == CommandResult { exit_code: 2, stderr: "follow: {message}\n" }
  })
}

test "a merge of logs that aren't neighbors is refused" with scenarios {
  with_tool(() => {
    write_file("edits", "1s Ant\n")
    write_file(
      "script",
      "2s split all at M into a m\n3s split m at T into m2 t\n4s merge a t into ends\n",
    )
    expect run_command("edits script") == CommandResult {
      exit_code: 2,
      stderr: "follow: script:3: only two neighboring logs can be merged\n",
    }
  })
}

test "an option that's past its limit is refused" with scenarios {
  with_tool(() => {
    (option, message) = each(
      ("--readers 1001", "--readers: the limit is 1,000"),
      ("--delay 3600001ms", "--delay: the limit is one hour (1h)"),
      ("--lag 2592000001ms", "--lag: the limit is 30 days (30d)"),
      ("--patience 721h", "--patience: the limit is 30 days (30d)"),
    )
    expect run_command("burst empty {option}")
      == CommandResult { exit_code: 2, stderr: "follow: {message} (see --help)\n" }
  })
}

// An option that's allowed gets as far as the missing file, so nothing has to run. The zeros take a
// value far past what a Duration, or even an Int, can hold.
test "an option is refused just when it's past its limit, which is named" (past: i8, zeros: u8)
    with scenarios {
  with_tool(() => {
    for (option, last_allowed, unit, limit) in [
      ("--readers", 1000, "", "1,000"),
      ("--delay", 3_600_000_000, "us", "one hour (1h)"),
      ("--lag", 2_592_000_000_000, "us", "30 days (30d)"),
      ("--patience", 2_592_000_000_000, "us", "30 days (30d)"),
    ] {
      value = "{last_allowed + past}{"0".repeat(if past > 0 { zeros % 32 } else { 0 })}{unit}"
      message = if past > 0 {
        "{option}: the limit is {limit} (see --help)"
      } else {
        "\"x\": no such file or folder"
      }

      for separator in [" ", "="] {
        expect run_command("x empty {option}{separator}{value}")
          == CommandResult { exit_code: 2, stderr: "follow: {message}\n" }
      }
    }
  })
}

test "a value that's wrong in another way isn't said to be past the limit" with scenarios {
  with_tool(() => {
    (option, message) = each(
      ("--readers 0", "--readers must be at least 1"),
      ("--readers -99999999999999999999", "--readers is out of range"),
      ("--readers 99999999999d", "--readers has to be an integer"),
      ("--batch 99999999999999999999", "--batch is out of range"),
      ("--retention 99999999999d", "--retention has to be a length of time"),
      ("--delay 99999999999999999999", "--delay has to be a length of time"),
      ("--delay soon", "--delay has to be a length of time"),
      ("--lag=-99999999999d", "--lag has to be a length of time"),
    )
    expect run_command("edits script {option}").stderr.starts_with("follow: {message}")
  })
}
