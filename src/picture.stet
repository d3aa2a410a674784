// The drawing of the ancestry, with each log's titles, progress and status beside it.
import unicode
import ./cluster { Cluster }
import ./feed { LogId }
import ./graph
import ./network { Network }
import ./script { reader_name }
import ./status { Blocker, Holder, Status }
import ./titles { Titles }

type Scene { nodes: read Cluster, statuses: List<Status>, names: [Text] }

pub fn draw(nodes: Cluster, links: Network, log_names: [Text]) -> Text {
  statuses = List.filled_by(nodes.feed.logs.size, log => status.of_log(nodes, links, log))
  scene = Scene { nodes, statuses, names: log_names }

  var table_rows: List<List<Text>> = [["", "log", "titles", "applied", "status"]]
  for row in graph.draw(nodes.feed.logs, log => mark(scene.statuses[log])) {
    table_rows.push(
      if row.log is some(log) { [row.drawing] + scene.cells(log) } else { [row.drawing] }
    )
  }

  unicode.format_table(table_rows, [:left, :left, :left, :right])
}

fn mark(state: Status) -> Text {
  match state {
    :finished => "*"
    :held(_) => "@"
    :unclaimed(_) | :waiting(_) => "o"
  }
}

fn Scene.cells(self, log: LogId) -> List<Text> {
  source = @nodes.feed.logs[log]
  position = @nodes.store.position(log)
  lost = @nodes.store.gaps.filter(gap => gap.log == log).sum(gap => gap.to - gap.from)
  expired = @nodes.feed.first_kept(log, position) - position

  var state = @describe(log)
  if lost > 0 { state.add("; {lost} lost in a gap") }
  if expired > 0 { state.add("; {expired} expired unread") }
  [@names[log], span(source.titles), "{position - lost}/{source.edits.size}", state]
}

fn span(covered: Titles) -> Text { "{covered.from}..{covered.to else ""}" }

fn Scene.describe(self, log: LogId) -> Text {
  match @statuses[log] {
    :finished => "finished"
    :held(holder) => if holder.outage is none {
      "read by {who(holder)}"
    } else {
      "held by {who(holder)}"
    }
    :unclaimed(some(holder)) => "ready, and waits to be claimed by {who(holder)}"
    :unclaimed(none) => "ready, and waits for a live reader"
    :waiting(blockers) if blockers.is_empty() => "ready, and about to be started"
    :waiting(blockers) => "waits for " + blockers.map(blocker => @explain(blocker)).join(" and ")
  }
}

fn Scene.explain(self, blocker: Blocker) -> Text {
  match blocker {
    :parent(parent) => "{@names[parent]} ({@in_brief(parent)})"
    :unlisted => "a listing that shows it"
    :hidden => "a listing that shows it (it's hidden)"
    :no_readers => "a working reader"
  }
}

// A parent's own row has the rest.
fn Scene.in_brief(self, log: LogId) -> Text {
  match @statuses[log] {
    :finished => "finished"
    :held(holder) => if holder.outage is none { "being read" } else { who(holder) }
    :unclaimed(_) => "unclaimed"
    :waiting(blockers) if blockers.has(:unlisted) or blockers.has(:hidden) => "not listed"
    :waiting(_) => "not started"
  }
}

fn who(holder: Holder) -> Text {
  name = reader_name(holder.reader)
  if holder.outage is some(outage) { "{name}, {outage.name}" } else { name }
}
