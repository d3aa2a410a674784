// Random inputs for whole runs. A scene also says what the spec makes of them, worked out without
// any of the program's code: which logs there are, and which edits each one gets.
import random
import ./network { Faults }
import ./settings { Settings }

const pages: List<Text> = ["Ant", "Bee", "Cat", "Dog", "Eel", "Fox"]

// `number` counts from 1, as it's printed.
pub data SceneEdit { number: Int, at: Duration, page: Text }

// It holds `pages[from..to]`.
pub data SceneLog {
  name: Text,
  from: Int,
  to: Int,
  parents: List<Int>,
  edits: List<SceneEdit> = [],
  is_closed: Bool = false,
}

pub data Scene {
  settings: Settings,
  edit_lines: Text = "",
  script_lines: Text = "",
  edit_count: Int = 0,
  logs: List<SceneLog>,
}

// Half a minute or so of edits, splits, merges and faults. Many of them happen at the same time.
pub fn random_scene(seed: u32, repairs_gaps: Bool = false) -> Scene {
  var rng = random.new(seed)
  rough = Faults { delay: 400ms, loss: 20, repeats: 20, lag: 3s, omissions: 50 }
  settings = Settings {
    reader_count: 1 + rng.below(3),
    batch_size: 1 + rng.below(3),
    retention: [2s, 6s, 1h][rng.below(3)],
    faults: if rng.chance(0.5) { rough } else { Faults {} },
    seed,
    repairs_gaps,
  }

  root = SceneLog { name: "all", from: 0, to: pages.size, parents: [] }
  var scene = Scene { settings, logs: [root] }, now = 0s
  for _ in 0..30 {
    for _ in 0..rng.below(4) { scene.add_edit(now, rng.below(pages.size)) }
    if rng.chance(0.4) { scene.reshape(now, edit rng) }
    if rng.chance(0.6) { scene.add_fault(now, edit rng) }
    if repairs_gaps and rng.chance(0.2) {
      scene.add_line(now, if rng.chance(0.4) { "pause fetches" } else { "resume fetches" })
    }

    now += 250ms * (1 + rng.below(8))
  }

  scene
}

pub fn Scene.edits(self) -> List<SceneEdit> { @logs.flat_map(log => log.edits) }
pub fn SceneLog.has_title(self, page: Str) -> Bool { pages[@from..@to].any(title => title == page) }

fn Scene.open_log(self, page: Int) -> Int {
  @logs.find_where(log => not log.is_closed and log.from <= page < log.to) else panic("one is open")
}

fn Scene.add_edit(edit self, at: Duration, page: Int) {
  @edit_count += 1
  @edit_lines.add("{at.ms()}ms {pages[page]}\n")
  @logs[@open_log(page)].edits.push(SceneEdit { number: @edit_count, at, page: pages[page] })
}

// Splits a log before some page, or merges the two logs that meet there.
fn Scene.reshape(edit self, at: Duration, edit rng: random.Rng) {
  page = 1 + rng.below(pages.size - 1)
  (left, right) = (@open_log(page - 1), @open_log(page))
  (from, to) = (@logs[left].from, @logs[right].to)
  (first, second) = ("log{@logs.size}", "log{@logs.size + 1}")
  @logs[left].is_closed = true
  @logs[right].is_closed = true
  if left == right {
    @add_line(at, "split {@logs[left].name} at {pages[page]} into {first} {second}")
    @logs.push(SceneLog { name: first, from, to: page, parents: [left] })
    @logs.push(SceneLog { name: second, from: page, to, parents: [left] })
  } else {
    (one, other) = if rng.chance(0.5) { (left, right) } else { (right, left) }
    @add_line(at, "merge {@logs[one].name} {@logs[other].name} into {first}")
    @logs.push(SceneLog { name: first, from, to, parents: [left, right] })
  }
}

// Recoveries are likelier than faults, so that the readers get somewhere.
fn Scene.add_fault(edit self, at: Duration, edit rng: random.Rng) {
  reader = "r{1 + rng.below(@settings.reader_count)}"
  recent_log = @logs[max(0, @logs.size - 1 - rng.below(3))].name
  line = match rng.below(11) {
    0 => "crash {reader}"
    1..=3 => "restart {reader}"
    4 => "disconnect {reader}"
    5..=7 => "reconnect {reader}"
    8 => "hide {recent_log}"
    else => "unhide {recent_log}"
  }

  @add_line(at, line)
}

fn Scene.add_line(edit self, at: Duration, line: Str) { @script_lines.add("{at.ms()}ms {line}\n") }
