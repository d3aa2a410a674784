import ./cluster { Body }
import ./edits
import ./runs { calm }
import ./scenes
import ./script
import ./simulation { Simulation }

// The status of each log after the script's last line, with two readers and a perfect network.
fn statuses_after(text: Str) -> List<Status> {
  run = runs.after_script(calm, [], text)
  List.filled_by(run.cluster.feed.logs.size, log => of_log(run.cluster, run.network, log))
}

fn held_by(reader: ReaderId, outage: Outage? = none) -> Status {
  :held(ReaderState { reader, outage })
}

const halves = "0s split all at M into a m\n"

test "a merged log is blocked by just the parents that aren't finished" {
  merged = halves + "5s crash r2\n5s merge a m into whole\n"
  expect statuses_after(merged)[3] == :waiting([:parent(1), :parent(2), :unlisted])
  expect statuses_after(merged + "7s show")
    == [:finished, :finished, held_by(1, :crashed), :waiting([:parent(2)])]
  expect statuses_after(merged + "15s show") == [:finished, :finished, :finished, held_by(0)]
}

test "a hidden log blocks itself and its children, unless a reader had seen it already" {
  expect statuses_after(halves + "0s hide a\n0s merge a m into whole\n9s show")
    == [:finished, :waiting([:hidden]), :finished, :waiting([:parent(1)])]
  expect statuses_after(halves + "1s hide a\n9s show")[1] == held_by(0)
}

test "a log that's ready can still be held up by its reader" {
  expect statuses_after("300ms show") == [:waiting([])]
  expect statuses_after("800ms crash r1\n3s show")
    == [:unclaimed(:due_to(ReaderState { reader: 0, outage: :crashed }))]
  expect statuses_after("3s disconnect r1") == [held_by(0, :disconnected)]
  expect statuses_after("0s crash r1\n0s disconnect r2\n9s show")
    == [:waiting([:no_working_reader])]
}

test "what only a disconnected or crashed reader has seen doesn't make a log ready" {
  // r1 has had its first listing, and r2 hasn't.
  expect statuses_after("300ms {each("disconnect", "crash")} r1") == [:waiting([:unlisted])]
  expect statuses_after("300ms hide all\n300ms disconnect r1\n9s show") == [:waiting([:hidden])]
  expect statuses_after("300ms disconnect r1\n300ms crash r2") == [:waiting([:no_working_reader])]
  expect statuses_after("300ms hide all\n300ms disconnect r1\n9s reconnect r1") == [:waiting([])]
}

fn is_about_starting(body: Body) -> Bool {
  body is :request(:check_in(_) | :list(_) | :start(_)) | :reply(:roster(_) | :listing(_))
}

// Lets the readers that can be reached list and start logs, but read none, for as many rounds as it
// could take to ask for every ancestor by name.
fn after_listings(take nodes: Cluster, links: Network, left_out: Set<LogId>) -> Cluster {
  for id in nodes.in_flight.keys() { nodes.discard(id) }
  for _ in 0..=nodes.feed.logs.size - nodes.store.leases.size {
    nodes.advance(nodes.feed.now + 1us)
    for id in 0..nodes.readers.size {
      if not links.disconnected.has(id) { nodes.tick(id) }
    }

    while not nodes.in_flight.is_empty() {
      id = nodes.in_flight.key_at(0)
      if is_about_starting(nodes.in_flight[id].body) { nodes.deliver(id, left_out) }
      nodes.discard(id)
    }
  }

  nodes
}

// This doesn't work out the blockers again. It takes some away, and sees which logs then start.
fn expect_blockers_are_real(nodes: Cluster, links: Network) {
  every_log = Set.of(List.filled_by(nodes.feed.logs.size, log => LogId(log)))
  with_no_listings = after_listings(nodes, links, left_out: every_log)
  with_full_listings = after_listings(nodes, links, left_out: Set())
  for log in every_log {
    :waiting(found) = of_log(nodes, links, log) else {
      expect nodes.store.leases.has(log)
      continue
    }

    expect not nodes.store.leases.has(log)
    expect with_no_listings.store.leases.has(log) == found.is_empty()
    expect with_full_listings.store.leases.has(log)
      == found.all(blocker => blocker is :unlisted | :hidden)
    expect not found.has(if links.hidden.has(log) { :unlisted } else { :hidden })
  }
}

test "a log starts exactly when the blockers that it's shown with are taken away" (seed: u32) {
  scene = scenes.random_scene(seed)
  var run = Simulation(scene.settings, edits.parse(scene.edit_lines))
  for step in script.parse(scene.script_lines, scene.settings.reader_count).steps {
    runs.play_step(edit run, step)
    expect_blockers_are_real(run.cluster, run.network)
  }
}
