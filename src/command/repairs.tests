// Runs with --repair: what a repair fetches, how far it jumps, and who carries it on.
import server/scenarios
import ../main { expect_run }

test "with --repair and no gap, nothing is fetched and it exits with 0" with scenarios {
  expect_run(
    edit_lines: "1s Ant\n1.8s Ant\n",
    script_lines: "0s pause fetches\n",
    options: "--readers 1 --repair",
    exit_code: 0,
    stdout: """
        0.000s  fetches are paused
        1.500s  r1 begins all
        2.300s  the readers have caught up:

         log  titles  applied  status
      @  all  ..          2/2  read by r1

      2 edits: 2 applied, 0 skipped, 0 lost in gaps, 0 unread
      1 page: 1 up to date, 0 stale

      """,
  )
}

test "a repair refreshes the stale pages, and jumps to where the log ended at its last fetch"
    with scenarios {
  expect_run(
    edit_lines: "1s Ant\n3s Bee | add a photo\n4s Cat\n7s Cat\n8s Dog\n9s Ant | fix the date\n10s Dog\n11.8s Bee\n",
    script_lines: "2.2s crash r1\n10.2s restart r1\n",
    options: "--readers 1 --retention 5s --batch 2 --applied --repair",
    exit_code: 4,
    stdout: """
        1.500s  r1 begins all
        1.500s  r1 applies from all: #1 Ant
        2.200s  r1 crashes
       10.200s  r1 restarts
       10.500s  r1 reports a GAP in all: 2 edits expired unread, from position 1
       10.500s  r1 applies from all: #4 Cat
       10.500s  r1 applies from all: #5 Dog
       10.500s  r1 refreshes in all: #6 Ant | fix the date
       10.500s  r1 refreshes in all: #2 Bee | add a photo
       10.500s  r1 refreshes in all: #7 Dog
       10.500s  r1 repairs all up to position 7
       12.000s  r1 applies from all: #8 Bee
       12.300s  the readers have caught up:

         log  titles  applied  status
      @  all  ..          4/8  read by r1; 2 lost in a gap; 2 skipped

      8 edits: 4 applied, 2 skipped, 2 lost in gaps, 0 unread
      gap in all: 2 edits expired unread, from position 1, to Bee | Cat
      4 pages: 4 up to date, 0 stale

      """,
  )
}

test "a repair takes edits from later logs, which then skip them" with scenarios {
  expect_run(
    edit_lines: "1s Ant\n3s Moon\n4s Bee\n9s Ant\n9.2s Moon\n10s Moon | revert\n11.2s Ant\n",
    script_lines: "2.2s crash r1\n8s split all at M into early late\n10.2s restart r1\n",
    options: "--readers 1 --retention 5s --applied --repair",
    exit_code: 4,
    stdout: """
        1.500s  r1 begins all
        1.500s  r1 applies from all: #1 Ant
        2.200s  r1 crashes
        8.000s  all splits at M into early and late
       10.200s  r1 restarts
       10.500s  r1 reports a GAP in all: 2 edits expired unread, from position 1
       10.500s  r1 refreshes in all: #4 Ant
       10.500s  r1 refreshes in all: #3 Bee
       10.500s  r1 refreshes in all: #6 Moon | revert
       10.500s  r1 repairs all up to position 3
       10.500s  r1 finishes all
       11.500s  r1 begins early
       11.500s  r1 begins late
       11.500s  r1 skips from early: #4 Ant
       11.500s  r1 applies from early: #7 Ant
       11.500s  r1 skips from late: #5 Moon
       11.500s  r1 skips from late: #6 Moon | revert
       11.700s  the readers have caught up:

           log    titles  applied  status
      *    all    ..          1/3  finished; 2 lost in a gap
      |\\
      @ |  early  ..M         1/2  read by r1; 1 skipped
      | @  late   M..         0/2  read by r1; 2 skipped

      7 edits: 2 applied, 3 skipped, 2 lost in gaps, 0 unread
      gap in all: 2 edits expired unread, from position 1, to Moon | Bee
      3 pages: 3 up to date, 0 stale

      """,
  )
}

test "a repair fetches only its own log's titles" with scenarios {
  expect_run(
    edit_lines: "1s Ant\n5s Bee\n12s Moon\n13.2s Ant\n13.4s Sun\n",
    script_lines: """
      2.2s split all at M into early late
      4.2s crash r1
      12.2s merge early late into both
      14.2s restart r1
      """,
    options: "--readers 1 --retention 5s --applied --repair",
    exit_code: 4,
    stdout: """
        1.500s  r1 begins all
        1.500s  r1 applies from all: #1 Ant
        2.200s  all splits at M into early and late
        2.500s  r1 finishes all
        3.500s  r1 begins early
        3.500s  r1 begins late
        4.200s  r1 crashes
       12.200s  early and late merge into both
       14.200s  r1 restarts
       14.500s  r1 reports a GAP in early: 1 edit expired unread, from position 0
       14.500s  r1 applies from late: #3 Moon
       14.500s  r1 finishes late
       14.500s  r1 refreshes in early: #4 Ant
       14.500s  r1 refreshes in early: #2 Bee
       14.500s  r1 repairs early up to position 1
       14.500s  r1 finishes early
       15.500s  r1 begins both
       15.500s  r1 skips from both: #4 Ant
       15.500s  r1 applies from both: #5 Sun
       15.700s  the readers have caught up:

           log    titles  applied  status
      *    all    ..          1/1  finished
      |\\
      * |  early  ..M         0/1  finished; 1 lost in a gap
      | *  late   M..         1/1  finished
      |/
      @    both   ..          1/2  read by r1; 1 skipped

      5 edits: 3 applied, 1 skipped, 1 lost in gaps, 0 unread
      gap in early: 1 edit expired unread, from position 0, to Bee
      4 pages: 4 up to date, 0 stale

      """,
  )
}

test "a repair jumps over the edits made while it ran, even those that have expired"
    with scenarios {
  expect_run(
    edit_lines: "1s Ant\n3s Bee\n12s Cat\n13s Ant | fix the date\n14s Cat\n22.2s Bee\n",
    script_lines: """
      2.2s crash r1
      2.2s pause fetches
      10.2s restart r1
      20.1s show
      20.2s resume fetches
      """,
    options: "--readers 1 --retention 5s --batch 2 --applied --repair",
    exit_code: 4,
    stdout: """
        1.500s  r1 begins all
        1.500s  r1 applies from all: #1 Ant
        2.200s  r1 crashes
        2.200s  fetches are paused
       10.200s  r1 restarts
       10.500s  r1 reports a GAP in all: 1 edit expired unread, from position 1
       20.100s  the logs so far:

         log  titles  applied  status
      @  all  ..          1/5  under repair by r1; 1 lost in a gap; 3 expired unread

       20.200s  fetches are resumed
       20.500s  r1 refreshes in all: #4 Ant | fix the date
       20.500s  r1 refreshes in all: #2 Bee
       20.500s  r1 refreshes in all: #5 Cat
       20.500s  r1 repairs all up to position 5
       22.500s  r1 applies from all: #6 Bee
       22.700s  the readers have caught up:

         log  titles  applied  status
      @  all  ..          2/6  read by r1; 1 lost in a gap; 3 skipped

      6 edits: 2 applied, 3 skipped, 1 lost in gaps, 0 unread
      gap in all: 1 edit expired unread, from position 1, to Bee
      3 pages: 3 up to date, 0 stale

      """,
  )
}

test "the edits made during a long repair don't lead to a second gap" with scenarios {
  expect_run(
    edit_lines: "1s Ant\n3s Bee\n9s Cat\n10s Ant\n11s Dog\n19s Cat\n21.2s Dog\n",
    script_lines: "2.2s crash r1\n2.2s pause fetches\n10.2s restart r1\n20.2s resume fetches\n",
    options: "--readers 1 --retention 5s --batch 1 --applied --repair",
    exit_code: 4,
    stdout: """
        1.500s  r1 begins all
        1.500s  r1 applies from all: #1 Ant
        2.200s  r1 crashes
        2.200s  fetches are paused
       10.200s  r1 restarts
       10.500s  r1 reports a GAP in all: 1 edit expired unread, from position 1
       10.500s  r1 applies from all: #3 Cat
       20.200s  fetches are resumed
       20.500s  r1 refreshes in all: #4 Ant
       20.500s  r1 refreshes in all: #2 Bee
       20.500s  r1 refreshes in all: #6 Cat
       20.500s  r1 refreshes in all: #5 Dog
       20.500s  r1 repairs all up to position 6
       21.500s  r1 applies from all: #7 Dog
       21.700s  the readers have caught up:

         log  titles  applied  status
      @  all  ..          3/7  read by r1; 1 lost in a gap; 3 skipped

      7 edits: 3 applied, 3 skipped, 1 lost in gaps, 0 unread
      gap in all: 1 edit expired unread, from position 1, to Bee
      4 pages: 4 up to date, 0 stale

      """,
  )
}

test "an edit made after a repair's last fetch is read as usual" with scenarios {
  expect_run(
    edit_lines: "1s Ant\n3s Bee\n11s Dog\n12.4s Ant\n12.6s Dog\n",
    script_lines: "2.2s crash r1\n2.2s pause fetches\n10.2s restart r1\n12.2s resume fetches\n",
    options: "--readers 1 --retention 5s --batch 1 --applied --repair",
    exit_code: 4,
    stdout: """
        1.500s  r1 begins all
        1.500s  r1 applies from all: #1 Ant
        2.200s  r1 crashes
        2.200s  fetches are paused
       10.200s  r1 restarts
       10.500s  r1 reports a GAP in all: 1 edit expired unread, from position 1
       12.200s  fetches are resumed
       12.500s  r1 refreshes in all: #4 Ant
       12.500s  r1 refreshes in all: #2 Bee
       12.500s  r1 refreshes in all: #3 Dog
       12.500s  r1 repairs all up to position 4
       13.000s  r1 applies from all: #5 Dog
       13.100s  the readers have caught up:

         log  titles  applied  status
      @  all  ..          2/5  read by r1; 1 lost in a gap; 2 skipped

      5 edits: 2 applied, 2 skipped, 1 lost in gaps, 0 unread
      gap in all: 1 edit expired unread, from position 1, to Bee
      3 pages: 3 up to date, 0 stale

      """,
  )
}

test "only the log under repair jumps, and its children are read from their start" with scenarios {
  expect_run(
    edit_lines: "1s Ant\n3s Bee\n11s Moon\n12s Ant\n14s Sun\n19s Ant\n22.2s Moon\n",
    script_lines: """
      2.2s crash r1
      2.2s pause fetches
      10.2s restart r1
      13.2s split all at M into early late
      20.2s resume fetches
      """,
    options: "--readers 1 --retention 5s --applied --repair",
    exit_code: 4,
    stdout: """
        1.500s  r1 begins all
        1.500s  r1 applies from all: #1 Ant
        2.200s  r1 crashes
        2.200s  fetches are paused
       10.200s  r1 restarts
       10.500s  r1 reports a GAP in all: 1 edit expired unread, from position 1
       13.200s  all splits at M into early and late
       20.200s  fetches are resumed
       20.500s  r1 refreshes in all: #6 Ant
       20.500s  r1 refreshes in all: #2 Bee
       20.500s  r1 refreshes in all: #3 Moon
       20.500s  r1 refreshes in all: #5 Sun
       20.500s  r1 repairs all up to position 4
       20.500s  r1 finishes all
       21.500s  r1 begins early
       21.500s  r1 begins late
       21.500s  r1 skips from early: #6 Ant
       21.500s  r1 reports a GAP in late: 1 edit expired unread, from position 0
       21.500s  r1 repairs late up to position 1
       22.500s  r1 applies from late: #7 Moon
       22.700s  the readers have caught up:

           log    titles  applied  status
      *    all    ..          1/4  finished; 1 lost in a gap; 2 skipped
      |\\
      @ |  early  ..M         0/1  read by r1; 1 skipped
      | @  late   M..         1/2  read by r1; 1 lost in a gap

      7 edits: 2 applied, 3 skipped, 2 lost in gaps, 0 unread
      gap in all: 1 edit expired unread, from position 1, to Bee
      gap in late: 1 edit expired unread, from position 0, to Sun
      4 pages: 4 up to date, 0 stale

      """,
  )
}

test "two parents under repair each jump to their own end" with scenarios {
  expect_run(
    edit_lines: "1s Ant\n5s Bee\n6s Moon\n15s Ant\n16s Sun\n17s Moon\n18s Sun\n24s Bee\n27.2s Sun\n",
    script_lines: """
      2.2s split all at M into early late
      4.2s crash r1
      4.2s pause fetches
      14.2s restart r1
      19.2s merge early late into both
      25.2s resume fetches
      """,
    options: "--readers 1 --retention 5s --repair",
    exit_code: 4,
    stdout: """
        1.500s  r1 begins all
        2.200s  all splits at M into early and late
        2.500s  r1 finishes all
        3.500s  r1 begins early
        3.500s  r1 begins late
        4.200s  r1 crashes
        4.200s  fetches are paused
       14.200s  r1 restarts
       14.500s  r1 reports a GAP in early: 1 edit expired unread, from position 0
       14.500s  r1 reports a GAP in late: 1 edit expired unread, from position 0
       19.200s  early and late merge into both
       25.200s  fetches are resumed
       25.500s  r1 repairs early up to position 2
       25.500s  r1 repairs late up to position 4
       25.500s  r1 finishes early
       25.500s  r1 finishes late
       26.500s  r1 begins both
       27.700s  the readers have caught up:

           log    titles  applied  status
      *    all    ..          1/1  finished
      |\\
      * |  early  ..M         0/2  finished; 1 lost in a gap; 1 skipped
      | *  late   M..         0/4  finished; 1 lost in a gap; 3 skipped
      |/
      @    both   ..          1/2  read by r1; 1 skipped

      9 edits: 2 applied, 5 skipped, 2 lost in gaps, 0 unread
      gap in early: 1 edit expired unread, from position 0, to Bee
      gap in late: 1 edit expired unread, from position 0, to Moon
      4 pages: 4 up to date, 0 stale

      """,
  )
}

test "an heir carries on a repair, and the drawing shows it" with scenarios {
  expect_run(
    edit_lines: "1s Ant\n3s Bee\n9s Moon\n12s Zebra\n18.7s Bee\n",
    script_lines: """
      2.1s disconnect r1
      2.1s disconnect r2
      2.1s pause fetches
      10.1s reconnect r1
      12.1s split all at M into early late
      13.1s show
      13.1s crash r1
      13.1s reconnect r2
      14.1s resume fetches
      15.1s show
      """,
    options: "--readers 2 --retention 7s --repair",
    exit_code: 4,
    stdout: """
        1.250s  r1 begins all
        2.100s  r1 is disconnected
        2.100s  r2 is disconnected
        2.100s  fetches are paused
       10.100s  r1 is reconnected
       10.250s  r1 reports a GAP in all: 1 edit expired unread, from position 1
       12.100s  all splits at M into early and late
       13.100s  the logs so far:

           log    titles  applied  status
      @    all    ..          2/4  under repair by r1; 1 lost in a gap
      |\\
      o |  early  ..M         0/0  waits for all (under repair)
      | o  late   M..         0/0  waits for all (under repair)

       13.100s  r1 crashes
       13.100s  r2 is reconnected
       14.100s  fetches are resumed
       15.100s  the logs so far:

           log    titles  applied  status
      @    all    ..          2/4  held by r1, crashed; 1 lost in a gap
      |\\
      o |  early  ..M         0/0  waits for all (r1, crashed)
      | o  late   M..         0/0  waits for all (r1, crashed)

       18.000s  r2 takes over all from r1 at position 3
       18.000s  r2 repairs all up to position 4
       18.000s  r2 finishes all
       19.000s  r2 begins early
       19.000s  r2 begins late
       19.200s  the readers have caught up:

           log    titles  applied  status
      *    all    ..          2/4  finished; 1 lost in a gap; 1 skipped
      |\\
      @ |  early  ..M         1/1  read by r2
      | @  late   M..         0/0  read by r2

      5 edits: 3 applied, 1 skipped, 1 lost in gaps, 0 unread
      gap in all: 1 edit expired unread, from position 1, to Bee
      4 pages: 4 up to date, 0 stale

      """,
  )
}

test "an heir jumps to where the log ended at its last fetch" with scenarios {
  expect_run(
    edit_lines: "1s Ant\n3s Bee\n11s Cat\n12s Bee\n17s Ant\n18.7s Cat\n",
    script_lines: """
      2.1s disconnect r1
      2.1s disconnect r2
      2.1s pause fetches
      10.1s reconnect r1
      13.1s crash r1
      13.1s reconnect r2
      14.1s resume fetches
      """,
    options: "--readers 2 --retention 4s --repair",
    exit_code: 4,
    stdout: """
        1.250s  r1 begins all
        2.100s  r1 is disconnected
        2.100s  r2 is disconnected
        2.100s  fetches are paused
       10.100s  r1 is reconnected
       10.250s  r1 reports a GAP in all: 1 edit expired unread, from position 1
       13.100s  r1 crashes
       13.100s  r2 is reconnected
       14.100s  fetches are resumed
       18.000s  r2 takes over all from r1 at position 2
       18.000s  r2 repairs all up to position 5
       19.200s  the readers have caught up:

         log  titles  applied  status
      @  all  ..          2/6  read by r2; 1 lost in a gap; 3 skipped

      6 edits: 2 applied, 3 skipped, 1 lost in gaps, 0 unread
      gap in all: 1 edit expired unread, from position 1, to Bee
      3 pages: 3 up to date, 0 stale

      """,
  )
}

test "a run that's stuck in a repair names the stale pages" with scenarios {
  expect_run(
    edit_lines: "1s Cat\n3s ant\n4s Zebra\n4.2s Bee\n15s Bee\n18s Cat\n21s Dog\n",
    script_lines: "2.2s crash r1\n2.2s pause fetches\n17.2s restart r1\n",
    options: "--readers 1 --retention 12s --patience 0s --repair",
    exit_code: 1,
    stdout: """
        1.500s  r1 begins all
        2.200s  r1 crashes
        2.200s  fetches are paused
       17.200s  r1 restarts
       17.500s  r1 reports a GAP in all: 3 edits expired unread, from position 1
       31.000s  the readers are STUCK:

         log  titles  applied  status
      @  all  ..          2/7  under repair by r1; 3 lost in a gap; 1 expired unread

      7 edits: 2 applied, 0 skipped, 4 lost in gaps, 1 unread
      gap in all: 3 edits expired unread, from position 1, to ant | Zebra | Bee
      gap in all: 1 edit expired unread, from position 5, to Cat
      5 pages: 1 up to date, 4 stale
      stale: Cat | Dog | Zebra | ant

      """,
  )
}

test "fetches may be paused twice, and without --repair" with scenarios {
  expect_run(
    edit_lines: "1s Ant\n3s Bee\n",
    script_lines: """
      2.2s crash r1
      10.2s restart r1
      11.2s pause fetches
      11.2s pause fetches
      12.2s resume fetches
      """,
    options: "--readers 1 --retention 5s",
    exit_code: 1,
    stdout: """
        1.500s  r1 begins all
        2.200s  r1 crashes
       10.200s  r1 restarts
       10.500s  r1 reports a GAP in all: 1 edit expired unread, from position 1
       11.200s  fetches are paused
       11.200s  fetches are paused
       12.200s  fetches are resumed
       12.200s  the readers have caught up:

         log  titles  applied  status
      @  all  ..          1/2  read by r1; 1 lost in a gap

      2 edits: 1 applied, 1 lost in gaps, 0 unread
      gap in all: 1 edit expired unread, from position 1, to Bee

      """,
  )
}
