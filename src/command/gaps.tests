// Edits that expire unread, in runs without --repair.
import server/scenarios
import ../main { expect_run }

test "ancestors that have left the listings are found, and each reports its own gap"
    with scenarios {
  expect_run(
    edit_lines: "1s Ant\n3s Moon\n19s Moon\n",
    script_lines: """
      0s crash r1
      2s split all at M into early late
      4s merge early late into both
      20.2s restart r1
      """,
    options: "--readers 1 --retention 10s --applied",
    exit_code: 1,
    stdout: """
        0.000s  r1 crashes
        2.000s  all splits at M into early and late
        4.000s  early and late merge into both
       20.200s  r1 restarts
       22.500s  r1 begins all
       22.500s  r1 reports a GAP in all: 1 edit expired unread, from position 0
       22.500s  r1 finishes all
       23.500s  r1 begins early
       23.500s  r1 begins late
       23.500s  r1 finishes early
       23.500s  r1 reports a GAP in late: 1 edit expired unread, from position 0
       23.500s  r1 finishes late
       24.500s  r1 begins both
       24.500s  r1 applies from both: #3 Moon
       24.700s  the readers have caught up:

           log    titles  applied  status
      *    all    ..          0/1  finished; 1 lost in a gap
      |\\
      * |  early  ..M         0/0  finished
      | *  late   M..         0/1  finished; 1 lost in a gap
      |/
      @    both   ..          1/1  read by r1

      3 edits: 1 applied, 2 lost in gaps, 0 unread
      gap in all: 1 edit expired unread, from position 0, to Ant
      gap in late: 1 edit expired unread, from position 0, to Moon

      """,
  )
}

test "a run that's stuck reports the gap that no reader reached" with scenarios {
  expect_run(
    edit_lines: "1s Ant\n2.5s Bee\n4s Moon\n",
    script_lines: "2.2s disconnect r1\n3s split all at M into early late\n",
    options: "--readers 1 --retention 11s --patience 0s",
    exit_code: 1,
    stdout: """
        1.500s  r1 begins all
        2.200s  r1 is disconnected
        3.000s  all splits at M into early and late
       14.000s  the readers are STUCK:

           log    titles  applied  status
      @    all    ..          1/2  held by r1, disconnected; 1 expired unread
      |\\
      o |  early  ..M         0/0  waits for all (r1, disconnected) and a working reader
      | o  late   M..         0/1  waits for all (r1, disconnected) and a working reader

      3 edits: 1 applied, 1 lost in gaps, 1 unread
      gap in all: 1 edit expired unread, from position 1, to Bee

      """,
  )
}
