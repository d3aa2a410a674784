import ./encyclopedia { Pages }
import ./feed { Listed }

// Reader 0 has just checked in, and reader 1 was last heard from at 0s.
fn roster(at: Duration, take leases: List<(LogId, Lease)>) -> Reply {
  last_heard = Map<ReaderId, Duration>.of_pairs([(0, at), (1, 0s)])
  :roster(Roster { taken_at: at, leases: Map.of_pairs(leases), last_heard, unsteady: Set() })
}

fn empty_batch(from: Size, start: Size, is_last: Bool = false) -> Batch {
  Batch { log: 0, from, start, edits: [], is_last, log_size: start }
}

test "a reader starts, claims and reads a log, and asks again at each tick" {
  var reader = Reader(0, lease_time: 5s)
  expect reader.tick() == [:check_in(0s), :list(Set())]
  expect reader.receive(:listing([Listed { log: 0, parents: [] }])) == []
  expect reader.receive(roster(1s, [])) == [:start(0)]
  expect reader.receive(roster(2s, [(0, Lease {})])) == [:claim_lease(0, 0)]

  granted = Reply.lease(0, Lease { owner: 0, term: 1 })
  expect reader.receive(granted) == [:read_log(0, 0)]
  expect reader.receive(granted) == []
  expect reader.tick() == [:check_in(0s), :list(Set()), :read_log(0, 0)]
}

test "a silent peer's log is claimed once its time is up, and an old or repeated roster is ignored" {
  var reader = Reader(0, lease_time: 5s)
  theirs = Lease { owner: 1, term: 3, position: 7 }
  expect reader.receive(roster(4999ms, [(0, theirs)])) == []
  expect reader.receive(roster(5s, [(0, theirs)])) == [:claim_lease(0, 3)]
  expect reader.receive(roster(5s, [(0, theirs)])) == []
  expect reader.receive(roster(4s, [(0, Lease {})])) == []
  expect reader.receive(:lease(0, Lease { ..theirs, owner: 0, term: 4 })) == [:read_log(0, 7)]
}

test "a gap or a log's end is saved, but only by the owner and at its position" {
  var reader = Reader(0, lease_time: 5s)
  _ = reader.receive(:lease(0, Lease { owner: 0, term: 1, position: 4 }))
  worth_saving = each(empty_batch(4, 6), empty_batch(4, 4, is_last: true))
  expect reader.receive(:batch(worth_saving)) == [:save(worth_saving)]
  expect reader.receive(:batch(empty_batch(4, 4))) == []
  expect reader.receive(:batch(empty_batch(2, 6))) == []

  _ = reader.receive(:lease(0, Lease { owner: 1, term: 2, position: 4 }))
  expect reader.receive(:batch(worth_saving)) == []
  expect reader.tick() == [:check_in(0s), :list(Set())]
}

test "a log under repair is fetched, at once and at each tick, and isn't read" {
  var reader = Reader(0, lease_time: 5s)
  (first, second) = (Repair { up_to: 9 }, Repair { up_to: 9, after: "Bee" })
  began = Lease { owner: 0, term: 1, position: 4, repair: Box.of(first) }
  expect reader.receive(:lease(0, began)) == [:fetch(0, first)]
  expect reader.tick() == [:check_in(0s), :list(Set()), :fetch(0, first)]

  answer = Fetch {
    log: 0,
    repair: first,
    pages: Pages { edits: [], more_after: "Bee" },
    next_up_to: 9,
  }

  expect reader.receive(:fetched(answer)) == [:save_fetch(answer)]
  moved_on = Reply.lease(0, Lease { ..began, repair: Box.of(second) })
  expect reader.receive(moved_on) == [:fetch(0, second)]
  for late in [moved_on, :lease(0, began), :fetched(answer)] { expect reader.receive(late) == [] }

  // With nothing to jump over, the position stays where it was.
  ended = Lease { ..began, repair: none }
  expect reader.receive(:lease(0, ended)) == [:read_log(0, 4)]
  expect reader.receive(moved_on) == []
}
