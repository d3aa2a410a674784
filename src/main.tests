// Runs the real main on a simulated machine. The tests in command/ use these helpers too, with a
// file for each topic.
import server/scenarios { CommandResult, run_command, start_command, write_file }

pub fn with_tool(scene: fn()) {
  files = [
    ("edits", "# A comment.\n1s Moth | first\n3s Ant\n5s Moth | second\n"),
    ("script", "2s split all at M into a m\n3s crash r1\n4s merge a m into whole\n4s show\n"),
    ("empty", ""),
    ("burst", "0s Ant\n".repeat(25)),
    ("split", "2s split all at M into left right\n"),
  ]
  scenarios.run(main, autostart: false, files: files.map(x => (x.0, x.1.bytes)), scene)
}

pub fn expect_ending(arguments: Str, exit_code: u8, ending: Str) {
  result = run_command(arguments)
  expect result.exit_code == exit_code and result.stderr == ""
  expect result.stdout.ends_with(ending)
}

// Every message arrives at once, and a listing leaves a log out only if it lags.
pub const prompt_network = "--delay 0s --loss 0 --omit 0"
const perfect_network = "{prompt_network} --repeats 0 --lag 0s"

// Runs the command on a perfect network, and checks all that it prints.
pub fn expect_run(edit_lines: Str, script_lines: Str, options: Str, exit_code: u8, stdout: Str) {
  with_tool(() => {
    write_file("edits", edit_lines)
    write_file("script", script_lines)
    expect run_command("edits script {perfect_network} {options}")
      == CommandResult { exit_code, stdout }
  })
}

test "it exits with 0 only if every edit was applied" with scenarios {
  with_tool(() => {
    expect_ending("edits script", 0, "3 edits: 3 applied, 0 lost in gaps, 0 unread\n")
    expect_ending("edits script --batch {Int.max_value()}", 0, "0 lost in gaps, 0 unread\n")
    expect_ending("empty empty", 0, "0 edits: 0 applied, 0 lost in gaps, 0 unread\n")
    expect_ending("edits script --retention 0s", 1, "from position 0, to Moth\n")
    for hopeless in ["--loss 100", "--omit 100", "--readers 1"] {
      result = run_command("edits script {hopeless}")
      expect result.exit_code == 1 and result.stdout.contains("STUCK")
    }
  })
}

test "it exits with 141 if the output's pipe is closed" with scenarios {
  with_tool(() => {
    process = start_command("edits script")
    process.close_output()
    expect process.wait_for_exit(1m) == 141
  })
}
