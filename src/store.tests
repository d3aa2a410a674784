import ./encyclopedia { Pages }

fn batch(from: Size, start: Size, end: Size, is_last: Bool = false) -> Batch {
  edits =
    List.filled_by(end - start, i => Edit { number: start + i, at: 0s, page: "A", summary: "" })
  Batch { log: 0, from, start, edits, is_last, log_size: end }
}

fn owned_by(reader: ReaderId, repairs_gaps: Bool = false) -> Store {
  var store = Store.new(lease_time: 5s, repairs_gaps)
  store.start(0)
  store.claim_lease(reader, 0, term: 0)
  store
}

test "of two claims on the same term, only the first wins" {
  var store = owned_by(1)
  store.claim_lease(2, 0, term: 0)
  store.start(0)
  expect store.leases[0] == Lease { owner: 1, term: 1 }
}

test "a save that's repeated or comes early is ignored" {
  var store = owned_by(1)
  for each_batch in [
    batch(0, 0, 2),
    batch(0, 0, 2),
    batch(3, 3, 4),
    batch(0, 0, 3),
    batch(2, 2, 3),
  ] {
    store.save(1, each_batch)
  }

  expect store.applied.map(e => e.number) == [0, 1, 2] and store.leases[0].position == 3
}

test "an heir carries on from the saved position, and the old owner is shut out" {
  var store = owned_by(1)
  store.save(1, batch(0, 0, 2))
  store.claim_lease(2, 0, term: 1)
  store.save(1, batch(2, 2, 4))
  expect store.leases[0] == Lease { owner: 2, term: 2, position: 2 }

  store.save(2, batch(2, 2, 3))
  expect store.applied.map(e => e.number) == [0, 1, 2]
}

test "expired edits are reported once, and a finished log stays finished" {
  var store = owned_by(1)
  for _ in 0..2 { store.save(1, batch(0, 3, 4, is_last: true)) }
  store.save(1, batch(4, 4, 4))
  store.claim_lease(2, 0, term: 1)

  expect store.gaps == [Gap { log: 0, from: 0, to: 3 }]
  expect store.leases[0] == Lease { owner: 1, term: 1, position: 4, is_finished: true }
}

// Edit 0 expired, edit 1 was applied to page A, and the log had four edits by then.
fn under_repair() -> Store {
  var store = owned_by(1, repairs_gaps: true)
  store.save(1, Batch { ..batch(0, 1, 2), log_size: 4 })
  store
}

fn fetched(take repair: Repair, page: Str, number: Size, is_last: Bool) -> Fetch {
  edits: List<Edit> = [Edit { number, at: 0s, page, summary: "" }]
  pages = Pages { edits, more_after: if is_last { none } else { page } }
  Fetch { log: 0, repair, pages, next_up_to: repair.up_to }
}

test "a log with a gap isn't finished or read further until it's repaired" {
  var store = owned_by(1, repairs_gaps: true)
  store.save(1, batch(0, 3, 4, is_last: true))
  store.save(1, batch(4, 4, 4, is_last: true))
  expect store.leases[0]
    == Lease { owner: 1, term: 1, position: 4, repair: Box.of(Repair { up_to: 4 }) }

  store.save_fetch(1, fetched(Repair { up_to: 4 }, "A", 3, is_last: true))
  store.save(1, batch(4, 4, 4, is_last: true))
  expect store.is_finished(0)
}

test "an heir carries on from the last saved fetch, and the last one makes the position jump" {
  var store = under_repair()
  first = fetched(Repair { up_to: 4 }, "A", 3, is_last: false)
  for _ in 0..2 { store.save_fetch(1, first) }
  store.claim_lease(2, 0, term: 1)
  rest = Repair { up_to: 4, after: "A" }
  store.save_fetch(1, fetched(rest, "B", 2, is_last: true))
  expect store.leases[0] == Lease { owner: 2, term: 2, position: 2, repair: Box.of(rest) }
    and store.fetch_count == 1

  store.save_fetch(2, fetched(rest, "B", 2, is_last: true))
  expect store.leases[0] == Lease { owner: 2, term: 2, position: 4 } and store.fetch_count == 2
  expect store.refreshed.map(e => e.number) == [3, 2] and store.applied.map(e => e.number) == [1]
  expect store.skipped == [Skip { log: 0, at: 2 }, Skip { log: 0, at: 3 }]
}

test "each fetch can take the jump further, but nothing is jumped over until the last" {
  var store = under_repair()
  store.save_fetch(1, Fetch {
    ..fetched(Repair { up_to: 4 }, "A", 4, is_last: false),
    next_up_to: 5,
  })

  rest = Repair { up_to: 5, after: "A" }
  expect store.leases[0] == Lease { owner: 1, term: 1, position: 2, repair: Box.of(rest) }
  expect store.skipped.is_empty()

  store.save_fetch(1, Fetch { ..fetched(rest, "B", 5, is_last: true), next_up_to: 6 })
  expect store.leases[0] == Lease { owner: 1, term: 1, position: 6 }
  expect store.skipped.map(skip => skip.at) == [2, 3, 4, 5]
}

test "a fetch refreshes only a copy that's older" {
  var store = under_repair()
  store.save_fetch(1, fetched(Repair { up_to: 4 }, "A", each(0, 1), is_last: false))
  expect store.refreshed.is_empty() and store.copies["A"] == 1
}

test "an edit that's read is skipped if its page's copy has got that far" {
  var store = under_repair()
  store.save_fetch(1, fetched(Repair { up_to: 4 }, "A", 5, is_last: true))
  store.save(1, batch(4, 4, 7))
  expect store.skipped.map(skip => skip.at) == [2, 3, 4, 5]
  expect store.applied.map(e => e.number) == [1, 6] and store.copies["A"] == 6
}

test "a fetch that's left over from one repair can't end the next" {
  var store = under_repair()
  late = fetched(Repair { up_to: 4 }, "A", 3, is_last: true)
  store.save_fetch(1, late)
  store.save(1, batch(4, 6, 6))
  store.save_fetch(1, late)
  expect store.leases[0].repair?.value == Repair { up_to: 6 }
}
