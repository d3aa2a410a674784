// A value that's too large to hold doesn't parse, just as nonsense doesn't. This tells them apart,
// so that it can be refused for being past its limit.
import time

pub fn is_huge_int(word: Str) -> Bool {
  word.to_int() is none and with_small_numbers(word).to_int() == 1
}

pub fn is_huge_duration(word: Str) -> Bool {
  time.parse_duration(word) is none
    and time.parse_duration(with_small_numbers(word)) is some(small)
    and small >= 0s
}

// Replaces each run of digits with a 1.
fn with_small_numbers(word: Str) -> Text {
  runs = word.char_list().chunks_by(char => char.is_digit())
  runs.map(run => if run[0].is_digit() { "1" } else { run.map(char => "{char}").join("") }).join("")
}

test is_huge_int {
  "9223372036854775808"  => true
  "9223372036854775807"  => false
  "-9223372036854775809" => false
  "1.5"                  => false
}

test is_huge_duration {
  "1799345897000s"           => true
  "99999999999999999999.5ms" => true
  "1d99999999999h"           => true
  "1799345897s"              => false
  "1799345897000"            => false
  "-1799345897000s"          => false
  "1799345897000é"           => false
  "1s1799345897000h"         => false
  ""                         => false
}

test "a time isn't huge just because it has many digits" {
  zeros = "0".repeat(400)
  expect not is_huge_duration(each("{zeros}1s", "1.{zeros}1s", "0.{"9".repeat(400)}s"))
}
