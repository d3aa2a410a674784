// The drawing of the ancestry, with each log's titles, progress and status beside it.
import unicode
import ./cluster { Cluster }
import ./feed { LogId }
import ./graph
import ./network { Network }
import ./script { reader_name }
import ./status { Blocker, ReaderState, Status }
import ./titles { Titles }

type Scene { nodes: read Cluster, statuses: List<Status>, skipped_counts: List<Int>, names: [Text] }

pub fn draw(nodes: Cluster, links: Network, log_names: [Text]) -> Text {
  statuses = List.filled_by(nodes.feed.logs.size, log => status.of_log(nodes, links, log))
  var skipped_counts = List.filled(nodes.feed.logs.size, 0)
  for skip in nodes.store.skipped { skipped_counts[skip.log] += 1 }
  scene = Scene { nodes, statuses, skipped_counts, names: log_names }

  var table_rows: List<List<Text>> = [["", "log", "titles", "applied", "status"]]
  for row in graph.draw(nodes.feed.logs, log => mark(scene.statuses[log])) {
    table_rows.push(
      if row.log is some(log) { [row.drawing] + scene.cells(log) } else { [row.drawing] }
    )
  }

  unicode.format_table(table_rows, [:left, :left, :left, :right])
}

fn mark(state: Status) -> Text {
  match state {
    :finished => "*"
    :held(_) => "@"
    :unclaimed(_) | :waiting(_) => "o"
  }
}

fn Scene.cells(self, log: LogId) -> List<Text> {
  source = @nodes.feed.logs[log]
  position = @nodes.store.position(log)
  lost = @nodes.store.gaps.filter(gap => gap.log == log).sum(gap => gap.to - gap.from)
  skipped = @skipped_counts[log]
  expired = @nodes.feed.first_kept(log, position) - position

  var state = @describe(log)
  if lost > 0 { state.add("; {lost} lost in a gap") }
  if skipped > 0 { state.add("; {skipped} skipped") }
  if expired > 0 { state.add("; {expired} expired unread") }
  [@names[log], span(source.titles), "{position - lost - skipped}/{source.edits.size}", state]
}

fn span(covered: Titles) -> Text { "{covered.from}..{covered.to else ""}" }

fn Scene.describe(self, log: LogId) -> Text {
  match @statuses[log] {
    :finished => "finished"
    :held(holder) if holder.outage is not none => "held by {who(holder)}"
    :held(holder) if @nodes.store.is_under_repair(log) => "under repair by {who(holder)}"
    :held(holder) => "read by {who(holder)}"
    :unclaimed(:due_to(heir)) => "ready, and waits to be claimed by {who(heir)}"
    :unclaimed(:anyone) => "ready, and waits to be claimed"
    // "Live" means working here, and not lately heard from (see the top of status.stet).
    :unclaimed(:no_working_reader) => "ready, and waits for a live reader"
    :waiting(blockers) if blockers.is_empty() => "ready, and about to be started"
    :waiting(blockers) => "waits for " + blockers.map(blocker => @explain(blocker)).join(" and ")
  }
}

fn Scene.explain(self, blocker: Blocker) -> Text {
  match blocker {
    :parent(parent) => "{@names[parent]} ({@in_brief(parent)})"
    :unlisted => "a listing that shows it"
    :hidden => "a listing that shows it (it's hidden)"
    :no_working_reader => "a working reader"
  }
}

// A parent's own row has the rest.
fn Scene.in_brief(self, log: LogId) -> Text {
  match @statuses[log] {
    :finished => "finished"
    :held(holder) if holder.outage is not none => who(holder)
    :held(_) => if @nodes.store.is_under_repair(log) { "under repair" } else { "being read" }
    :unclaimed(_) => "unclaimed"
    :waiting(blockers) if blockers.has(:unlisted) or blockers.has(:hidden) => "not listed"
    :waiting(_) => "not started"
  }
}

fn who(state: ReaderState) -> Text {
  name = reader_name(state.reader)
  if state.outage is some(outage) { "{name}, {outage.name}" } else { name }
}
