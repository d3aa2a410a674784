// What the drawing says that a log waits for.
import server/scenarios
import ../main { expect_run }

test "just after a restart, a log waits to be claimed" with scenarios {
  expect_run(
    edit_lines: "1s Ant\n",
    script_lines: "1.1s crash r1\n10s restart r1\n10s show\n",
    options: "--readers 1",
    exit_code: 0,
    stdout: """
        1.100s  r1 crashes
       10.000s  r1 restarts
       10.000s  the logs so far:

         log  titles  applied  status
      o  all  ..          0/1  ready, and waits to be claimed

       10.500s  r1 begins all
       10.500s  the readers have caught up:

         log  titles  applied  status
      @  all  ..          1/1  read by r1

      1 edit: 1 applied, 0 lost in gaps, 0 unread

      """,
  )
}

test "a log waits for a live reader only until one is reconnected" with scenarios {
  expect_run(
    edit_lines: "1s Ant\n",
    script_lines: """
      0.8s disconnect r1
      0.8s disconnect r2
      9s show
      9.1s reconnect r2
      9.1s show
      """,
    options: "--readers 2",
    exit_code: 0,
    stdout: """
        0.800s  r1 is disconnected
        0.800s  r2 is disconnected
        9.000s  the logs so far:

         log  titles  applied  status
      o  all  ..          0/1  ready, and waits for a live reader

        9.100s  r2 is reconnected
        9.100s  the logs so far:

         log  titles  applied  status
      o  all  ..          0/1  ready, and waits to be claimed

        9.500s  r2 begins all
        9.600s  the readers have caught up:

         log  titles  applied  status
      @  all  ..          1/1  read by r2

      1 edit: 1 applied, 0 lost in gaps, 0 unread

      """,
  )
}
