// What the two files may hold. refusals.tests has what they may not.
import server/scenarios
import ../main { expect_run }

test "lines may end with a CR alone, in both files" with scenarios {
  expect_run(
    edit_lines: "# my edits\r1s Ant\r2s Moon | fix the date\r4s Ant\r",
    script_lines: "# my script\r3s split all at M into early late\r",
    options: "--readers 1 --applied",
    exit_code: 0,
    stdout: """
        1.500s  r1 begins all
        1.500s  r1 applies from all: #1 Ant
        2.000s  r1 applies from all: #2 Moon | fix the date
        3.000s  all splits at M into early and late
        3.500s  r1 finishes all
        4.500s  r1 begins early
        4.500s  r1 begins late
        4.500s  r1 applies from early: #3 Ant
        4.500s  the readers have caught up:

           log    titles  applied  status
      *    all    ..          2/2  finished
      |\\
      @ |  early  ..M         1/1  read by r1
      | @  late   M..         0/0  read by r1

      3 edits: 3 applied, 0 lost in gaps, 0 unread

      """,
  )
}

test "a # inside a word, tabs around a title and any summary are allowed" with scenarios {
  expect_run(
    edit_lines: "1s C#\n2s 1990s music | see #3 # twice\n2.2s\tMoon\t| fix the date\n4s 30s Moon\n",
    script_lines: "3s split all at C# into early late\n",
    options: "--readers 1 --applied",
    exit_code: 0,
    stdout: """
        1.500s  r1 begins all
        1.500s  r1 applies from all: #1 C#
        2.000s  r1 applies from all: #2 1990s music | see #3 # twice
        2.500s  r1 applies from all: #3 Moon | fix the date
        3.000s  all splits at C# into early and late
        3.500s  r1 finishes all
        4.500s  r1 begins early
        4.500s  r1 begins late
        4.500s  r1 applies from early: #4 30s Moon
        4.500s  the readers have caught up:

           log    titles  applied  status
      *    all    ..          3/3  finished
      |\\
      @ |  early  ..C#        1/1  read by r1
      | @  late   C#..        0/0  read by r1

      4 edits: 4 applied, 0 lost in gaps, 0 unread

      """,
  )
}

test "titles are compared by their bytes, and an edit comes before a split at its time"
    with scenarios {
  expect_run(
    edit_lines: "2.2s Zebra\n3s New York\n3s New Jersey\n3s ant\n",
    script_lines: "2.2s split all at New   York into early late\n",
    options: "--readers 1 --applied",
    exit_code: 0,
    stdout: """
        1.500s  r1 begins all
        2.200s  all splits at New York into early and late
        2.500s  r1 applies from all: #1 Zebra
        2.500s  r1 finishes all
        3.500s  r1 begins early
        3.500s  r1 begins late
        3.500s  r1 applies from early: #3 New Jersey
        3.500s  r1 applies from late: #2 New York
        3.500s  r1 applies from late: #4 ant
        3.500s  the readers have caught up:

           log    titles      applied  status
      *    all    ..              1/1  finished
      |\\
      @ |  early  ..New York      1/1  read by r1
      | @  late   New York..      2/2  read by r1

      4 edits: 4 applied, 0 lost in gaps, 0 unread

      """,
  )
}
