// Plays a script, and writes down what happened: a timeline, the pictures and a summary.
import printf
import ./edits { PlannedEdit }
import ./events { Event }
import ./feed { Edit, Feed }
import ./picture
import ./promises
import ./script { Action, Script, reader_name }
import ./settings { Settings }
import ./simulation { Simulation }
import ./store { Gap }
import ./summary { Tally }

pub data Plan {
  settings: Settings,
  edits: List<PlannedEdit>,
  script: Script,
  patience: Duration,
  lists_edits: Bool,
}

pub type Outcome =
  | complete    // The readers caught up, and lost nothing.
  | repaired    // They caught up through a gap, in a run that repairs.
  | incomplete  // They got stuck, or there was a gap that nothing repaired.

// `run` is here for the claims to speak of.
pub data Report { text: Text, outcome: Outcome, run: Simulation }

type Narrator { run: Simulation, names: List<Text>, lists_edits: Bool, text: Text = "" }

pub fn play(take plan: Plan) -> Report {
  claim if result.outcome == :complete {
    promises.all_are_applied(old plan.edits, result.run.cluster.store)
  }

  claim (result.outcome == :complete)
    == (result.run.is_caught_up() and result.run.cluster.store.gaps.is_empty())

  var narrator = Narrator {
    run: Simulation(plan.settings, take plan.edits),
    names: take plan.script.log_names,
    lists_edits: plan.lists_edits,
  }

  for step in plan.script.steps {
    narrator.run.run_to(step.at)
    narrator.tell_events()
    narrator.run.perform(step.action)
    narrator.tell_action(step.action)
  }

  narrator.run.run_to_end(plan.patience)
  narrator.tell_events()
  narrator.tell_ending()
  outcome = outcome_of(narrator.run)
  Report { text: take narrator.text, outcome, run: take narrator.run }
}

fn outcome_of(run: Simulation) -> Outcome {
  if not run.is_caught_up() { return :incomplete }
  if run.cluster.store.gaps.is_empty() { return :complete }
  if run.cluster.store.repairs_gaps { :repaired } else { :incomplete }
}

fn Narrator.tell_action(edit self, action: Action) {
  newest = @run.cluster.feed.logs.size - 1
  line = match action {
    :split(parent, boundary) =>
      "{@names[parent]} splits at {boundary} into {@names[newest - 1]} and {@names[newest]}"
    :merge(one, other) => "{@names[one]} and {@names[other]} merge into {@names[newest]}"
    :hide(log) => "{@names[log]} is hidden from listings"
    :unhide(log) => "{@names[log]} is no longer hidden"
    :crash(id) => "{reader_name(id)} crashes"
    :restart(id) => "{reader_name(id)} restarts"
    :disconnect(id) => "{reader_name(id)} is disconnected"
    :reconnect(id) => "{reader_name(id)} is reconnected"
    :pause_fetches => "fetches are paused"
    :resume_fetches => "fetches are resumed"
    :show => return @show("the logs so far:")
  }

  @say(@run.now(), line)
}

fn Narrator.tell_events(edit self) {
  for event in @run.take_events() { @tell_event(event) }
}

fn Narrator.tell_event(edit self, event: Event) {
  (who, log) = (reader_name(event.reader), copy @names[event.log])
  match event.change {
    :began => @say(event.at, "{who} begins {log}")
    :took_over(from, position) =>
      @say(event.at, "{who} takes over {log} from {reader_name(from)} at position {position}")
    :found_gap(gap) => @say(event.at, "{who} reports a GAP in {@describe_gap(gap)}")
    :applied(from, to) => if @lists_edits {
      for index in from..to {
        @say(
          event.at,
          "{who} applies from {log}: {describe_edit(@run.cluster.store.applied[index])}",
        )
      }
    }
    :skipped(skip) => if @lists_edits {
      made = describe_edit(@run.cluster.feed.logs[skip.log].edits[skip.at])
      @say(event.at, "{who} skips from {log}: {made}")
    }
    :refreshed(from, to) => if @lists_edits {
      for index in from..to {
        made = describe_edit(@run.cluster.store.refreshed[index])
        @say(event.at, "{who} refreshes in {log}: {made}")
      }
    }
    :repaired(position) => @say(event.at, "{who} repairs {log} up to position {position}")
    :finished => @say(event.at, "{who} finishes {log}")
  }
}

fn describe_edit(made: Edit) -> Text {
  "#{made.number + 1} {made.page}" + if made.summary.is_empty() { "" } else { " | {made.summary}" }
}

fn Narrator.describe_gap(self, gap: Gap) -> Text {
  "{@names[gap.log]}: {edit_count(gap.to - gap.from)} expired unread, from position {gap.from}"
}

fn Narrator.tell_ending(edit self) {
  is_caught_up = @run.is_caught_up()
  @show(if is_caught_up { "the readers have caught up:" } else { "the readers are STUCK:" })

  source = @run.cluster.feed
  Tally { applied, skipped, lost, unread } = summary.tally(@run.cluster)
  @text.add("{edit_count(source.edit_count)}: {applied.with_commas()} applied, ")
  repairs_gaps = @run.cluster.store.repairs_gaps
  if repairs_gaps { @text.add("{skipped.with_commas()} skipped, ") }
  @text.add("{lost.with_commas()} lost in gaps, {unread.with_commas()} unread\n")

  for gap in summary.final_gaps(@run.cluster) {
    line = "gap in {@describe_gap(gap)}, to {pages_hurt(source, gap).keys().join(" | ")}"
    @text.add("{printf.replace_control_chars(line)}\n")
  }

  if repairs_gaps { @tell_pages() }
}

fn Narrator.tell_pages(edit self) {
  (page_count, stale) = (@run.cluster.encyclopedia.latest.size, summary.stale_pages(@run.cluster))
  up_to_date = page_count - stale.size
  @text.add("{page_count.with_noun("page", "pages")}: {up_to_date.with_commas()} up to date, ")
  @text.add("{stale.size.with_commas()} stale\n")
  if not stale.is_empty() {
    @text.add("stale: {printf.replace_control_chars(stale.join(" | "))}\n")
  }
}

// A reader only knows a gap's positions, but the simulator can say which pages it hurt.
fn pages_hurt(source: Feed, gap: Gap) -> Set<Text> {
  // Every page that lost an edit is named, and no page that lost nothing.
  claim every page: Text {
    result.has(page) == any at in gap.from..gap.to { source.logs[gap.log].edits[at].page == page }
  }

  Set.of(source.logs[gap.log].edits[gap.from..gap.to].map(missed => missed.page))
}

fn edit_count(count: Int) -> Text { count.with_noun("edit", "edits") }

fn Narrator.show(edit self, heading: Str) {
  @say(@run.now(), heading)
  @text.add("\n{picture.draw(@run.cluster, @run.network, @names)}\n")
}

fn Narrator.say(edit self, at: Duration, line: Str) {
  time = "{at.seconds()}.{(at.ms() % 1000).zero_pad(3)}s"
  @text.add("{time.pad_start(8)}  {printf.replace_control_chars(line)}\n")
}
