// What the drawing says that a log waits for.
import server/scenarios
import ../main { expect_run }

test "just after a restart, a log waits to be claimed" with scenarios {
  expect_run(
    edit_lines: "1s Ant\n",
    script_lines: "1.1s crash r1\n10s restart r1\n10s show\n",
    options: "--readers 1",
    exit_code: 0,
    stdout: """
        1.100s  r1 crashes
       10.000s  r1 restarts
       10.000s  the logs so far:

         log  titles  applied  status
      o  all  ..          0/1  ready, and waits to be claimed

       10.500s  r1 begins all
       10.500s  the readers have caught up:

         log  titles  applied  status
      @  all  ..          1/1  read by r1

      1 edit: 1 applied, 0 lost in gaps, 0 unread

      """,
  )
}

test "a log waits for a live reader only until one is reconnected" with scenarios {
  expect_run(
    edit_lines: "1s Ant\n",
    script_lines: """
      0.8s disconnect r1
      0.8s disconnect r2
      9s show
      9.1s reconnect r2
      9.1s show
      """,
    options: "--readers 2",
    exit_code: 0,
    stdout: """
        0.800s  r1 is disconnected
        0.800s  r2 is disconnected
        9.000s  the logs so far:

         log  titles  applied  status
      o  all  ..          0/1  ready, and waits for a live reader

        9.100s  r2 is reconnected
        9.100s  the logs so far:

         log  titles  applied  status
      o  all  ..          0/1  ready, and waits to be claimed

        9.500s  r2 begins all
        9.600s  the readers have caught up:

         log  titles  applied  status
      @  all  ..          1/1  read by r2

      1 edit: 1 applied, 0 lost in gaps, 0 unread

      """,
  )
}

test "a log in a crashed reader's share waits for it, until a peer is given the share"
    with scenarios {
  expect_run(
    edit_lines: "2s Moon\n",
    script_lines: "0s split all at M into early late\n1.6s crash r2\n3s show\n",
    options: "--readers 2",
    exit_code: 0,
    stdout: """
        0.000s  all splits at M into early and late
        1.250s  r1 begins all
        1.250s  r1 finishes all
        1.600s  r2 crashes
        1.750s  r1 begins early
        3.000s  the logs so far:

           log    titles  applied  status
      *    all    ..          0/0  finished
      |\\
      @ |  early  ..M         0/0  read by r1
      | o  late   M..         0/1  ready, and waits to be claimed by r2, crashed

        6.750s  r1 begins late
        7.000s  the readers have caught up:

           log    titles  applied  status
      *    all    ..          0/0  finished
      |\\
      @ |  early  ..M         0/0  read by r1
      | @  late   M..         1/1  read by r1

      1 edit: 1 applied, 0 lost in gaps, 0 unread

      """,
  )
}

test "a merged log waits for a parent that's left out of the listings" with scenarios {
  expect_run(
    edit_lines: "1s Moon | first\n3s Moon | second\n3s Ant\n6s Moon | third\n",
    script_lines: """
      2.2s split all at M into early late
      2.2s hide late
      5.2s merge late early into both
      8.2s show
      9.2s unhide late
      """,
    options: "--readers 1 --applied",
    exit_code: 0,
    stdout: """
        1.500s  r1 begins all
        1.500s  r1 applies from all: #1 Moon | first
        2.200s  all splits at M into early and late
        2.200s  late is hidden from listings
        2.500s  r1 finishes all
        3.500s  r1 begins early
        3.500s  r1 applies from early: #3 Ant
        5.200s  late and early merge into both
        5.500s  r1 finishes early
        8.200s  the logs so far:

           log    titles  applied  status
      *    all    ..          1/1  finished
      |\\
      * |  early  ..M         1/1  finished
      | o  late   M..         0/1  waits for a listing that shows it (it's hidden)
      |/
      o    both   ..          0/1  waits for late (not listed)

        9.200s  late is no longer hidden
       10.500s  r1 begins late
       10.500s  r1 applies from late: #2 Moon | second
       10.500s  r1 finishes late
       11.500s  r1 begins both
       11.500s  r1 applies from both: #4 Moon | third
       11.700s  the readers have caught up:

           log    titles  applied  status
      *    all    ..          1/1  finished
      |\\
      * |  early  ..M         1/1  finished
      | *  late   M..         1/1  finished
      |/
      @    both   ..          1/1  read by r1

      4 edits: 4 applied, 0 lost in gaps, 0 unread

      """,
  )
}
