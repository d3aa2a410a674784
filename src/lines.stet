// The layout that both input files share: each line is a time and then what happens at that time.
// Blank lines, and those that begin with #, are ignored.
import time
import ./limits { max_time }
import ./overflow

pub type Time = Duration where 0s <= it <= max_time

pub data Line { number: Int, at: Time, rest: Str }
pub data BadLine { number: Int, problem: Text }

pub fn Line.error(self, take problem: Text) -> BadLine { BadLine { number: @number, problem } }

pub fn timed_lines(text: Str) -> List<Line> {
  // The simulation takes the lines in turn, and its clock can't go back.
  claim if succeeds {
    every i, line in result { line.at >= 0s and (i == 0 or result[i - 1].at <= line.at) }
  }

  // Each line that isn't blank or a comment is used.
  claim if succeeds {
    every index, written in split_lines(text) {
      if written.trim().words().first() is some(word) and not word.starts_with("#") {
        any line in result { line.number == index + 1 }
      }
    }
  }

  // No line runs on into the next.
  claim if succeeds {
    every line in result { not line.rest.has('\r') and not line.rest.has('\n') }
  }

  var lines = List<Line>()
  for index, untrimmed in split_lines(text) {
    line = untrimmed.trim()
    first_word = line.words().first() else continue
    if first_word.starts_with("#") { continue }

    number = index + 1
    at = parse_time(first_word) else fail BadLine { number, problem: problem_with_time(first_word) }
    if lines.last() is some(previous) and at < previous.at {
      fail BadLine { number, problem: "{at} is earlier than the line before" }
    }

    lines.push(Line { number, at, rest: line[first_word.size..].trim() })
  }

  lines
}

// Whether some word begins as a comment does. Only a whole line may be one.
pub fn has_note(text: Str) -> Bool { text.words().any(word => word.starts_with("#")) }

// A line ends with LF, CR LF or a CR alone. `lines` knows the first two.
fn split_lines(text: Str) -> List<Str> {
  claim every line in result { not line.has('\r') and not line.has('\n') }

  text.lines().flat_map(line => line.split('\r').list())
}

fn parse_time(word: Str) -> Time? { Time.of(try time.parse_duration(word)) }

fn problem_with_time(word: Str) -> Text {
  if (time.parse_duration(word) is some(at) and at > max_time) or overflow.is_huge_duration(word) {
    "{word} is past the limit of {limits.max_time_in_words}. Times count from the start of the run"
  } else {
    "expected a time such as 1.5s, but found {word}"
  }
}

test "comments and blank lines are ignored, and times may tie" {
  expect timed_lines("# a note\n\n 1m30s\ta b \r\n90s c")
    == [Line { number: 3, at: 90s, rest: "a b" }, Line { number: 4, at: 90s, rest: "c" }]
}

test "a time that's missing, negative or out of order is refused" {
  expect timed_lines(each("2s a\nsoon b", "\n-1s b", "2s a\n1s b")) fails BadLine { number: 2, .. }
}
