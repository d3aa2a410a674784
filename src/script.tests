test "every kind of line" {
  script = parse(
    text: """
      1s split all at New York into early late
      2s hide late
      2s crash r1
      3s disconnect r2
      4s merge late early into whole
      5s show
      6s unhide late
      6s restart r1
      7s reconnect r2
      8s pause fetches
      9s resume fetches
      """,
    reader_count: 2,
  )

  expect script.log_names == ["all", "early", "late", "whole"]
  expect script.steps[0] == Step { at: 1s, action: :split(0, "New York") }
  expect script.steps[1..].map(step => step.action) == [
    :hide(2),
    :crash(0),
    :disconnect(1),
    :merge(2, 1),
    :show,
    :unhide(2),
    :restart(0),
    :reconnect(1),
    :pause_fetches,
    :resume_fetches,
  ]
}

fn problem_with(line: Str) -> Text {
  _ = parse("0s split all at M into a m\n0s split m at T into m2 t\n1s {line}", 2) catch e {
    expect e.number == 3
    return e.problem
  }

  "accepted"
}

test problem_with {
  "split all at C into x y" => "a closed log can't be split or merged"
  "split a at Z into x y"   => "the boundary has to be inside the log's titles"
  "split a at C into x x"   => "there's already a log named x"
  "split a at into x y"     => "expected split LOG at TITLE into LOG LOG"
  "merge a t into x"        => "only two neighboring logs can be merged"
  "merge a m2 into all"     => "there's already a log named all"
  "merge a m2"              => "expected merge LOG LOG into LOG"
  "hide x"                  => "there's no log named x yet"
  "crash r3"                => "expected a reader from r1 to r2, but found r3"
  "crash r0"                => "expected a reader from r1 to r2, but found r0"
  "crash r2"                => "accepted"
}

test "only fetches can be paused or resumed" {
  line = each("pause", "pause r1", "resume reads", "resume fetches now")
  expect problem_with(line).ends_with(", or pause or resume fetches")
}

test "a word that begins with # is refused, wherever it's added or stands in for another" {
  line = each("split a at C# D into x# y", "merge a m2 into x", "hide a", "crash r1", "show")
  expect problem_with(line) == "accepted"

  words = line.words().list()
  from = each(0..=words.size)
  to = min(from + each(0, 1), words.size)
  noted = words[..from] + [each("#", "#note")] + words[to..]
  expect problem_with(noted.join(each(" ", "\t")))
    == "a word can't begin with #. Put a comment on a line of its own"
}
