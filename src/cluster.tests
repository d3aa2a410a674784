import random
import ./audit
import ./leases { Lease }
import ./summary { Tally }

const pages: List<Text> = ["Ant", "Bee", "Cat", "Dog", "Eel", "Fox"]
const trio = Settings { reader_count: 3, batch_size: 2, retention: 1h }

// Does one random thing. Any message may be picked, however old it is or often it was delivered.
fn Cluster.take_random_step(edit self, edit rng: random.Rng) {
  page = pages[rng.below(pages.size)]
  someone = rng.below(@readers.size)
  (log, other_log) = (LogId(rng.below(@feed.logs.size)), LogId(rng.below(@feed.logs.size)))
  match rng.below(200) {
    0 => @crash(someone)
    1..=3 => @restart(someone)
    4..=5 => @split(log, page) catch _ {}
    6..=25 => @merge(log, other_log) catch _ {}
    26..=35 => @publish(page, "")
    36..=45 => @advance(@feed.now + 500ms)
    46..=57 => @tick(someone)
    else => if not @in_flight.is_empty() {
      id = @in_flight.key_at(rng.below(@in_flight.size))
      if rng.chance(0.9) {
        @deliver(id, left_out: Set.of([log, other_log][..rng.below(3)]))
      }

      if rng.chance(0.8) { @discard(id) }
    }
  }
}

// A second passes, every reader ticks, and every message arrives.
fn Cluster.take_calm_round(edit self) {
  @advance(@feed.now + 1s)
  for id in 0..@readers.size { @tick(id) }
  while not @in_flight.is_empty() {
    id = @in_flight.key_at(0)
    @deliver(id, left_out: Set())
    @discard(id)
  }
}

test "the rules hold under any faults, and once those stop, the readers catch up and share evenly" (
  seed: u32,
) {
  var rng = random.new(seed)
  retention = [3s, 15s, 1h][rng.below(3)]
  repairs_gaps = each(false, true)
  var cluster = Cluster(Settings { ..trio, retention, repairs_gaps }, lease_time: 3s)
  for _ in 0..100 {
    before = cluster.store
    for _ in 0..15 { cluster.take_random_step(edit rng) }
    audit.expect_rules_hold(cluster)
    expect before.leases.all((log, lease) => lease.position <= cluster.store.leases[log].position)
    expect before.copies.all((page, number) => number <= cluster.store.copies[page])
    if repairs_gaps and cluster.is_caught_up() { audit.expect_no_page_is_stale(cluster) }
  }

  cluster.restart(0)
  for _ in 0..10 + 4 * cluster.feed.logs.size { cluster.take_calm_round() }
  audit.expect_rules_hold(cluster)
  expect cluster.store.applied.size + cluster.store.gaps.sum(gap => gap.to - gap.from)
    == cluster.feed.edit_count - cluster.store.skipped.size
  expect cluster.is_caught_up()
  if repairs_gaps { audit.expect_no_page_is_stale(cluster) }

  running = cluster.readers.filter_map(each_reader => each_reader?.id)
  held =
    running.map(id => cluster.store.leases.count((_, l) => l.owner == id and not l.is_finished))
  expect held.sum() == cluster.feed.logs.count(log => log.closed_at is none)
  expect held.all(one => held.all(other => one <= other + 1))
}

// Reader 0 holds the first log, and has applied its one edit.
fn with_one_owner() -> Cluster {
  var cluster = Cluster(trio, lease_time: 3s)
  cluster.publish("Ant", "")
  for _ in 0..4 { cluster.take_calm_round() }
  expect cluster.store.leases[0] == Lease { owner: 0, term: 1, position: 1 }
  cluster
}

test "of two readers that claim a log at the same time, only the first gets it" {
  var cluster = with_one_owner()
  (first, second) = each((1, 2), (2, 1))
  for rival in [first, second] { cluster.send(rival, :request(:claim_lease(0, 1))) }
  for id in cluster.in_flight.keys() { cluster.deliver(id, left_out: Set()) }
  expect cluster.store.leases[0] == Lease { owner: first, term: 2, position: 1 }
}

test "a restarted reader knows nothing, but resumes its log" {
  var cluster = with_one_owner()
  if each(true, false) { cluster.crash(0) }
  cluster.restart(0)
  expect cluster.readers[0] == Reader(0, lease_time: 3s, connected_at: cluster.feed.now)

  cluster.publish("Bee", "")
  cluster.take_calm_round()
  expect cluster.store.leases[0] == Lease { owner: 0, term: 1, position: 2 }
}

fn Cluster.deliver_oldest(edit self) {
  id = @in_flight.keys().min() else panic("a message is in flight")
  @deliver(id, left_out: Set())
  @discard(id)
}

// Delivers the messages, and those that they lead to, until one more fetch has been saved.
fn Cluster.save_next_fetch(edit self) {
  saved_before = @store.fetch_count
  while @store.fetch_count == saved_before { @deliver_oldest() }
}

// Three edits have expired. The repair has saved its fetch of Bee, and has Dog and Fox to go.
fn partly_repaired() -> Cluster {
  alone = Settings { reader_count: 1, batch_size: 1, retention: 10s, repairs_gaps: true }
  var cluster = Cluster(alone, lease_time: 3s)
  for _ in 0..4 { cluster.take_calm_round() }
  for page in ["Bee", "Dog", "Fox"] { cluster.publish(page, "") }
  cluster.advance(1m)
  cluster.tick(0)
  cluster.save_next_fetch()
  expect cluster.store.leases[0].repair?.value == Repair { up_to: 3, after: "Bee" }
  cluster
}

test "a repair jumps over the edits to pages that it has yet to fetch, whoever ends it" {
  var cluster = partly_repaired()
  cluster.publish("Dog", "")
  cluster.save_next_fetch()
  cluster.publish("Fox", "")
  cluster.advance(2m)
  if each(false, true) { cluster.restart(0) }
  cluster.take_calm_round()
  expect cluster.is_caught_up()
    and summary.tally(cluster) == Tally { applied: 0, skipped: 2, lost: 3, unread: 0 }
  audit.expect_no_page_is_stale(cluster)
}

test "a repair stops short of an edit that it missed, which is then read or repaired" {
  var cluster = partly_repaired()
  for page in ["Dog", each("Bee", "Ant"), "Fox"] { cluster.publish(page, "") }
  for _ in 0..2 { cluster.save_next_fetch() }
  expect cluster.store.leases[0] == Lease { owner: 0, term: 1, position: 4 }

  (read_at, tally) = each(
    (1m, Tally { applied: 1, skipped: 2, lost: 3, unread: 0 }),
    (2m, Tally { applied: 0, skipped: 1, lost: 5, unread: 0 }),
  )
  cluster.advance(read_at)
  cluster.take_calm_round()
  expect cluster.is_caught_up() and summary.tally(cluster) == tally
  audit.expect_no_page_is_stale(cluster)
}

test "a repair doesn't jump over an edit that's made while its last answer is on its way" {
  var cluster = partly_repaired()
  cluster.save_next_fetch()
  while not cluster.in_flight.any((_, message) => message.body is :reply(:fetched(_))) {
    cluster.deliver_oldest()
  }

  cluster.publish("Fox", "")
  cluster.save_next_fetch()
  expect cluster.store.leases[0] == Lease { owner: 0, term: 1, position: 3 }
}
