// Readers that crash or are disconnected, and then come back.
import server/scenarios { write_file }
import ../main { expect_ending, expect_run, with_tool }

test "a reader that restarts just once resumes its log" with scenarios {
  expect_run(
    edit_lines: "1s Ant\n21s Bee\n60.1s Ant\n",
    script_lines: "20.1s crash r1\n22.1s restart r1\n",
    options: "--readers 2 --applied",
    exit_code: 0,
    stdout: """
        1.250s  r1 begins all
        1.250s  r1 applies from all: #1 Ant
       20.100s  r1 crashes
       22.100s  r1 restarts
       22.250s  r1 applies from all: #2 Bee
       60.250s  r1 applies from all: #3 Ant
       60.600s  the readers have caught up:

         log  titles  applied  status
      @  all  ..          3/3  read by r1

      3 edits: 3 applied, 0 lost in gaps, 0 unread

      """,
  )
}

test "a reader that stays up for 20s between its crashes keeps its log" with scenarios {
  expect_run(
    edit_lines: "1s Ant\n25s Bee\n45s Ant\n",
    script_lines: "2.1s crash r1\n6.1s restart r1\n26.3s crash r1\n30.1s restart r1\n",
    options: "--readers 2 --applied",
    exit_code: 0,
    stdout: """
        1.250s  r1 begins all
        1.250s  r1 applies from all: #1 Ant
        2.100s  r1 crashes
        6.100s  r1 restarts
       25.250s  r1 applies from all: #2 Bee
       26.300s  r1 crashes
       30.100s  r1 restarts
       45.250s  r1 applies from all: #3 Ant
       45.500s  the readers have caught up:

         log  titles  applied  status
      @  all  ..          3/3  read by r1

      3 edits: 3 applied, 0 lost in gaps, 0 unread

      """,
  )
}

test "a restart and then a reconnection cost a reader its share, for 20s" with scenarios {
  expect_run(
    edit_lines: "3s Ant\n7s Moon\n9.1s Ant\n29.1s Ant\n29.1s Moon\n",
    script_lines: """
      0s split all at M into early late
      5.1s restart r1
      7.6s disconnect r1
      8.1s reconnect r1
      20s show
      """,
    options: "--readers 2 --applied",
    exit_code: 0,
    stdout: """
        0.000s  all splits at M into early and late
        1.250s  r1 begins all
        1.250s  r1 finishes all
        1.750s  r1 begins early
        2.000s  r2 begins late
        3.250s  r1 applies from early: #1 Ant
        5.100s  r1 restarts
        7.000s  r2 applies from late: #2 Moon
        7.600s  r1 is disconnected
        8.100s  r1 is reconnected
        8.500s  r2 takes over early from r1 at position 1
        9.500s  r2 applies from early: #3 Ant
       20.000s  the logs so far:

           log    titles  applied  status
      *    all    ..          0/0  finished
      |\\
      @ |  early  ..M         2/2  read by r2
      | @  late   M..         1/1  read by r2

       28.250s  r1 takes over late from r2 at position 1
       29.250s  r1 applies from late: #5 Moon
       29.500s  r2 applies from early: #4 Ant
       29.600s  the readers have caught up:

           log    titles  applied  status
      *    all    ..          0/0  finished
      |\\
      @ |  early  ..M         3/3  read by r2
      | @  late   M..         2/2  read by r1

      5 edits: 5 applied, 0 lost in gaps, 0 unread

      """,
  )
}

test "a peer takes over from a reader that keeps dropping out, and no edit is lost" with scenarios {
  (back, gone, tenths) = each(("restart", "crash", 2), ("reconnect", "disconnect", 3))
  options = "--retention 60s {each("--loss 0", "")} --seed {each(1..=20)}"
  with_tool(() => {
    var script_lines = ""
    for at in 20..=596 by 4 {
      script_lines.add("{at}s {back} r1\n{at}.{tenths}s {gone} r1\n")
    }

    write_file("script", script_lines)
    write_file("edits", List.filled_by(600, at => "{at}s P{at % 10}\n").join(""))
    expect_ending("edits script {options}", 0, "600 edits: 600 applied, 0 lost in gaps, 0 unread\n")
  })
}

test "with no healthy peer, a reader that keeps crashing reads what it can" with scenarios {
  expect_run(
    edit_lines: "1s Ant\n11s Bee\n15s Ant\n19s Cat\n23s Bee\n",
    script_lines: """
      2.1s crash r2
      10.3s crash r1
      14.1s restart r1
      14.3s crash r1
      18.1s restart r1
      18.3s crash r1
      22.1s restart r1
      22.3s crash r1
      26.1s restart r1
      26.3s crash r1
      """,
    options: "--readers 2 --applied",
    exit_code: 0,
    stdout: """
        1.250s  r1 begins all
        1.250s  r1 applies from all: #1 Ant
        2.100s  r2 crashes
       10.300s  r1 crashes
       14.100s  r1 restarts
       14.250s  r1 applies from all: #2 Bee
       14.300s  r1 crashes
       18.100s  r1 restarts
       18.250s  r1 applies from all: #3 Ant
       18.300s  r1 crashes
       22.100s  r1 restarts
       22.250s  r1 applies from all: #4 Cat
       22.300s  r1 crashes
       26.100s  r1 restarts
       26.250s  r1 applies from all: #5 Bee
       26.300s  r1 crashes
       26.300s  the readers have caught up:

         log  titles  applied  status
      @  all  ..          5/5  held by r1, crashed

      5 edits: 5 applied, 0 lost in gaps, 0 unread

      """,
  )
}
