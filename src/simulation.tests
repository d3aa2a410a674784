import random
import ./audit
import ./runs { calm }

const rough = Faults { delay: 800ms, loss: 25, repeats: 25, lag: 4s, omissions: 50 }

// Sixty edits, one every half second, to three pages in turn.
fn steady_edits() -> List<PlannedEdit> {
  pages = ["Ant", "Moth", "Zebra"]
  List.filled_by(60, i => PlannedEdit { at: 500ms * i, page: pages[i % 3], summary: "{i}" })
}

fn run(settings: Settings, text: Str) -> Simulation {
  var simulation = runs.after_script(settings, steady_edits(), text)
  simulation.run_to_end(patience: 2m)
  audit.expect_rules_hold(simulation.cluster)
  simulation
}

fn Simulation.perform_if_any(edit self, action: Action?) {
  if action is some(chosen) { @perform(chosen) }
}

const eventful = """
  3s split all at M into a m
  6s crash r1
  8s split m at T into m2 t
  9s hide m2
  10s disconnect r2
  14s merge a m2 into a2
  18s restart r1
  20s merge a2 t into whole
  24s reconnect r2
  26s unhide m2
  28s crash r3
  """

test "on a rough network, every page ends up with all of its edits, in order" (seed: u32) {
  simulation = run(Settings { ..calm, reader_count: 3, faults: rough, seed }, eventful)
  expect simulation.cluster.is_caught_up()
  for page in ["Ant", "Moth", "Zebra"] {
    expect simulation.cluster.store.applied.filter(e => e.page == page).map(e => e.summary)
      == steady_edits().filter(e => e.page == page).map(e => e.summary)
  }
}

test "with a short retention, what isn't applied is reported" (seed: u32) {
  settings = Settings { ..calm, reader_count: 3, retention: 6s, faults: rough, seed }
  result = run(settings, eventful).cluster.store
  expect not result.gaps.is_empty()
  expect result.applied.size + result.gaps.sum(gap => gap.to - gap.from) == 60
}

test "with repairs, a rough network and a short retention leave no page stale" (seed: u32) {
  settings = Settings { ..calm, reader_count: 3, retention: 6s, faults: rough, seed }
  result = run(Settings { ..settings, batch_size: 1, repairs_gaps: true }, eventful).cluster
  expect result.is_caught_up() and not result.store.gaps.is_empty()
  audit.expect_no_page_is_stale(result)
}

test "a repair waits while fetches are paused, and the readers haven't caught up meanwhile" {
  settings = Settings { ..calm, retention: 6s, repairs_gaps: true }
  outage = "0s pause fetches\n0s crash r1\n0s crash r2\n40s restart r1\n"
  paused = run(settings, outage)
  expect paused.cluster.store.position(0) == 60 and not paused.is_caught_up()
  expect paused.cluster.store.refreshed.is_empty()
  expect run(settings, outage + "50s resume fetches").is_caught_up()
}

test "a crashed reader's log is inherited at its saved position" {
  var simulation = run(calm, "10s crash r1")
  handovers = simulation.take_events().filter(event => event.change is not :applied(_, _))
  expect handovers.map(event => (event.at, Int(event.reader), event.change))
    == [(1250ms, 0, :began), (15s, 1, :took_over(0, 20))]
}

test "a run that can't go on is given up, and one that can isn't" {
  stuck = run(calm, each("5s crash r1\n5s crash r2", "5s split all at M into a m\n5s hide a"))
  expect not stuck.cluster.is_caught_up() and 2m < stuck.now() < 3m

  slow = Settings { ..calm, faults: each(Faults { lag: 10m }, Faults { delay: 20s }) }
  expect run(slow, "5s split all at M into a m").cluster.is_caught_up()
}

// Patience is for lost messages and incomplete listings. However slow the network is, and whatever
// has just happened, a run without those needs none.
test "a run isn't called stuck if a reader is working and nothing is being lost" (seed: u32) {
  var rng = random.new(seed)
  (repairs_gaps, retention) = each((false, 1h), (true, 0s))
  for delay in [0s, 500ms, 2s, 8s] {
    faults = Faults { delay, lag: 3s * rng.below(2), repeats: rng.below(101) }
    reader_count = 1 + rng.below(5)
    end = (1s + delay) * rng.below(20)
    last_edits = steady_edits()[..3].map(planned => PlannedEdit { ..planned, at: end })
    settings = Settings { ..calm, reader_count, faults, seed, retention, repairs_gaps }
    var simulation = Simulation(settings, last_edits)
    simulation.perform(:split(0, "M"))
    simulation.run_to(end)
    reshapes: List<Action?> = [none, :split(2, "T"), :merge(1, 2)]
    simulation.perform_if_any(reshapes[rng.below(3)])

    survivor = rng.below(reader_count)
    for id in 0..reader_count {
      fates: List<Action?> = [none, :restart(id), :crash(id), :disconnect(id)]
      simulation.perform_if_any(fates[rng.below(if id == survivor { 2 } else { 4 })])
    }

    simulation.run_to_end(patience: 0s)
    expect simulation.is_caught_up()
  }
}

fn catches_up_without_patience(take simulation: Simulation) -> Bool {
  began_at = simulation.now()
  simulation.run_to_end(patience: 0s)
  expect simulation.now() - began_at > 20s  // That's far longer than a lull may last.
  simulation.is_caught_up()
}

test "a long backlog isn't called stuck while it's being read" {
  backlog = List.filled(200, PlannedEdit { at: 0s, page: "Ant", summary: "" })
  settings = Settings { ..calm, batch_size: 1, faults: Faults { delay: 200ms } }
  expect catches_up_without_patience(Simulation(settings, backlog))
}

test "a long repair isn't called stuck while its fetches are being saved" {
  expired = List.filled_by(200, page => PlannedEdit { at: 0s, page: "{page}", summary: "" })
  settings = Settings { ..calm, batch_size: 1, faults: Faults { delay: 200ms } }
  repairing = Settings { ..settings, retention: 0s, repairs_gaps: true }
  expect catches_up_without_patience(Simulation(repairing, expired))
}

// With no retention, the ancestors have retired, and are discovered one generation at a time.
test "a long ancestry isn't called stuck while it's being discovered or finished" {
  var simulation = Simulation(Settings { ..calm, retention: each(0s, 1h) }, [])
  for round in 0..20 {
    simulation.perform(:split(3 * round, "M"))
    simulation.perform(:merge(3 * round + 1, 3 * round + 2))
  }

  expect catches_up_without_patience(simulation)
}

test "discovering, starting and finishing a log each count as progress, and claiming it doesn't" {
  var simulation = Simulation(Settings { ..calm, reader_count: 1 }, []), seen = List<Int>()
  actions: List<Action?> = [:hide(1), :hide(2), none, :split(0, "M")]
  for action in actions {
    simulation.perform_if_any(action)
    simulation.run_to(simulation.now() + tick_interval)
    seen.push(simulation.progress())
  }

  expect seen == [1, 2, 2, 3]
}

test "a repeated request is answered twice, a lost one never, and no message is kept" {
  (faults, replies) = each((Faults {}, 2), (Faults { repeats: 100 }, 4), (Faults { loss: 100 }, 0))
  var simulation = Simulation(Settings { ..calm, faults }, [])
  simulation.run_to(250ms)  // r1 checks in, and asks for a listing.
  expect simulation.cluster.sent_count == 2 + replies and simulation.cluster.in_flight.is_empty()
}

test "a disconnection also loses the messages that were on their way" {
  var simulation = Simulation(Settings { ..calm, faults: Faults { delay: 1s } }, steady_edits())
  simulation.run_to(1s * each(1..10))
  simulation.perform(:disconnect(0))
  before = copy simulation.cluster
  simulation.run_to(20s)
  expect simulation.cluster.readers[0] == before.readers[0]
  expect simulation.cluster.store.last_heard.get(0) == before.store.last_heard.get(0)
}

test "restarting a reader that's running wipes its memory" {
  var simulation = run(calm, "")
  expect simulation.cluster.readers[0]?.known.parents.size == 1
  simulation.perform(:restart(0))
  expect simulation.cluster.readers[0]?.known.parents.size == 0
}

// A time at which the test looks at the run, and then may act on it.
data Stop { at: Duration, action: Action? = none }

// The stops at which a reader drops out again and again until `end`, and is then back. It's never
// up for more than three leases. It may be down for too short a time to miss a tick, or for a long
// one.
fn dropouts(id: ReaderId, lease: Duration, end: Duration, edit rng: random.Rng) -> List<Stop> {
  (gone, back) =
    [(Action.crash(id), Action.restart(id)), (:disconnect(id), :reconnect(id))][rng.below(2)]
  up = lease * [1, 4, 6, 9, 20, 80, 300][rng.below(7)] / 100
  down = lease * [0, 1, 4, 6, 20, 76, 98, 110, 450][rng.below(9)] / 100

  var stops = List<Stop>(), at = lease * (200 + rng.below(400)) / 100
  while at < end {
    stops.push(Stop { at, action: gone })
    stops.push(Stop { at: min(at + down, end), action: back })
    at += down + up
  }

  stops
}

// How many unfinished logs each reader holds.
fn Simulation.share_sizes(self) -> List<Int> {
  List.filled_by(@cluster.readers.size, id => {
    @cluster.store.leases.count((_, lease) => lease.owner == id and not lease.is_finished)
  })
}

test "however its peers keep dropping out, a healthy reader gets their logs until they stay up" (
  seed: u32,
) {
  var rng = random.new(seed)
  faults = Faults { delay: [0s, 100ms, 600ms][rng.below(3)], repeats: 20 }
  (lease, reader_count) = (lease_time(faults), 2 + rng.below(3))
  (healthy, end) = (rng.below(reader_count), lease * 40)
  pages = ["Ant", "Moth", "Zebra"]
  planned =
    List.filled_by(200, i => PlannedEdit { at: end * i / 200, page: pages[i % 3], summary: "" })
  settings = Settings { reader_count, batch_size: 2, retention: lease * 12, faults, seed }
  var simulation = Simulation(settings, planned)
  log_count = 1 + rng.below(3)
  for split in [Action.split(0, "M"), :split(2, "T")][..log_count - 1] { simulation.perform(split) }

  var stops = List.filled_by(200, i => Stop { at: end * i / 200 })
  for id in 0..reader_count {
    if id != healthy { stops.append(dropouts(id, lease, end, edit rng)) }
  }

  var time_with_every_log = 0s
  for stop in stops.sorted_by(each_stop => each_stop.at) {
    if simulation.share_sizes()[healthy] == log_count {
      time_with_every_log += stop.at - simulation.now()
    }

    simulation.run_to(stop.at)
    simulation.perform_if_any(stop.action)
  }

  expect time_with_every_log > end / 2

  simulation.run_to(end + lease * 6)
  audit.expect_rules_hold(simulation.cluster)
  expect simulation.cluster.store.applied.size == 200
  sizes = simulation.share_sizes()
  expect sizes.all(one => sizes.all(other => one <= other + 1))
}

test "a reader keeps its log if it comes back just once, or stays up in between" {
  var simulation = run(
    calm,
    each(
      "5s restart r1",
      "5s disconnect r1\n6s restart r1\n7s reconnect r1",
      "5s reconnect r1\n6s reconnect r1\n7s reconnect r1",
      "5s restart r1\n26s restart r1\n47s restart r1\n50s show",
    ),
  )
  expect not simulation.take_events().any(event => event.change is :took_over(_, _))
}

test "a reader loses its share at its second comeback, and has it again once it's been up for 20s" {
  outages = each(
    "5s restart r1\n8s restart r1",
    "4s disconnect r1\n5s reconnect r1\n7.9s disconnect r1\n8s reconnect r1",
  )
  var simulation = run(calm, "0s split all at M into a m\n{outages}")
  takeovers = simulation.take_events().filter(event => event.change is :took_over(_, _))
  expect takeovers.map(event => (event.at, Int(event.reader))) == [(8500ms, 1), (28250ms, 0)]
}
