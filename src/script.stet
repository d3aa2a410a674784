// Reads the script of splits, merges and faults. Every mistake is found before the run begins.
import ./feed { Feed, LogId }
import ./leases { ReaderId }
import ./lines { Line }

pub type Action =
  | split(parent: LogId, boundary: Text)
  | merge(one: LogId, other: LogId)
  | hide(LogId)  // Leave it out of every listing.
  | unhide(LogId)
  | crash(ReaderId)
  | restart(ReaderId)
  | disconnect(ReaderId)  // It keeps running, but its messages are lost, in both directions.
  | reconnect(ReaderId)
  | pause_fetches
  | resume_fetches
  | show

pub data Step { at: lines.Time, action: Action }

// `log_names` has a name for each LogId.
pub data Script { steps: List<Step>, log_names: List<Text> }

pub fn reader_name(id: ReaderId) -> Text { "r{id + 1}" }

type Parser {
  reader_count: Size,
  log_ids: Map<Text, LogId>,
  rehearsal: Feed,  // Each split and merge is tried on this, so that the real feed can't refuse it.
}

pub fn parse(text: Str, reader_count: Size) -> Script {
  var parser = Parser { reader_count, log_ids: Map(), rehearsal: Feed.new(retention: 0s) }
  parser.log_ids["all"] = 0
  steps = lines.timed_lines(text).map(line => Step { at: line.at, action: parser.action(line) })
  Script { steps, log_names: parser.log_ids.keys() }
}

fn Parser.action(edit self, line: Line) -> Action {
  if lines.has_note(line.rest) {
    fail line.error("a word can't begin with #. Put a comment on a line of its own")
  }

  words = line.rest.words().list()
  match words {
    ["split", parent, "at", _, .., "into", left, right] => {
      (log, boundary) = (@log(line, parent), words[3..words.size - 3].join(" "))
      @rehearsal.split(log, boundary) catch refusal { fail line.error(refusal.message) }
      @name_next_log(line, left)
      @name_next_log(line, right)
      :split(log, boundary)
    }
    ["merge", first, second, "into", child] => {
      (one, other) = (@log(line, first), @log(line, second))
      @rehearsal.merge(one, other) catch refusal { fail line.error(refusal.message) }
      @name_next_log(line, child)
      :merge(one, other)
    }
    ["hide", name] => :hide(@log(line, name))
    ["unhide", name] => :unhide(@log(line, name))
    ["crash", name] => :crash(@reader(line, name))
    ["restart", name] => :restart(@reader(line, name))
    ["disconnect", name] => :disconnect(@reader(line, name))
    ["reconnect", name] => :reconnect(@reader(line, name))
    ["pause", "fetches"] => :pause_fetches
    ["resume", "fetches"] => :resume_fetches
    ["show"] => :show
    else => fail line.error(usage(words.first() else ""))
  }
}

table usage(first_word: Str) -> Str {
  "split" => "expected split LOG at TITLE into LOG LOG"
  "merge" => "expected merge LOG LOG into LOG"
  else    => "expected split, merge, show, hide or unhide LOG, or crash, restart, disconnect or reconnect READER, or pause or resume fetches"
}

fn Parser.log(self, line: Line, name: Str) -> LogId {
  @log_ids.get(name) else fail line.error("there's no log named {name} yet")
}

fn Parser.name_next_log(edit self, line: Line, name: Str) {
  if @log_ids.has(name) { fail line.error("there's already a log named {name}") }
  @log_ids[name] = @log_ids.size
}

fn Parser.reader(self, line: Line, name: Str) -> ReaderId {
  if name.strip_prefix("r")?.parse_digits(10) is some(number) and 1 <= number <= @reader_count {
    return ReaderId(number - 1)
  }

  fail line.error("expected a reader from r1 to r{@reader_count}, but found {name}")
}
