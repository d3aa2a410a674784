const units: List<(Text, Int)> = [
  ("us", 1),
  ("ms", 1000),
  ("s", 1_000_000),
  ("h", 3_600_000_000),
  ("d", 86_400_000_000),
]

// The zeros take a time far past what a Duration, or even an Int, can hold.
test "a time is refused just when it's past 30 days, however it's written" (past: i8, zeros: u8) {
  (unit, micros) = units[each(0..units.size)]
  last_allowed = 30 * 86_400_000_000 / micros
  count = max(last_allowed + past, 0)
  word = "{count}{"0".repeat(if past > 0 { zeros % 32 } else { 0 })}{unit}"
  text = "0s first\n{word} second"
  if past <= 0 {
    expect timed_lines(text).map(line => line.at.micros()) == [0, count * micros]
  } else {
    expect timed_lines(text) fails BadLine {
      number: 2,
      problem: "{word} is past the limit of 30 days (30d). Times count from the start of the run",
    }
  }
}

test "what isn't a time isn't said to be past the limit" {
  word = each("soon", "1799345897", "-31d", "-1799345897000s")
  expect timed_lines("{word} Ant") fails BadLine {
    number: 1,
    problem: "expected a time such as 1.5s, but found {word}",
  }
}

type Kind = empty | blank | comment | timed | mistake

table End | text: Str {
  lf      | "\n"
  cr_lf   | "\r\n"
  cr      | "\r"
}

test "each line is used on its own, or is refused by its number, however the lines end" (
  written: List<(Kind, End)>,
  has_order_mark: Bool,
  has_last_end: Bool,
) {
  var text = if has_order_mark { "\u{feff}" } else { "" }, number = 0
  var used = List<(Int, Text)>(), mistakes = List<Int>()
  for index, (kind, end) in written {
    is_rest_of_cr_lf = text.ends_with("\r") and kind == :empty and end == :lf
    if not is_rest_of_cr_lf { number += 1 }
    text.add(match kind {
      :empty => ""
      :blank => " \t"
      :comment => "# 1s note"
      :timed => "1s Élan {number}"
      :mistake => "soon"
    })

    if index < written.size - 1 or has_last_end { text.add(end.text) }
    if kind == :timed { used.push((number, "Élan {number}")) }
    if kind == :mistake { mistakes.push(number) }
  }

  if mistakes.first() is some(first) {
    expect timed_lines(text) fails BadLine {
      number: first,
      problem: "expected a time such as 1.5s, but found soon",
    }
  } else {
    expect timed_lines(text).map(line => (line.number, "{line.rest}")) == used
  }
}
