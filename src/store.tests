fn batch(from: Size, start: Size, end: Size, is_last: Bool = false) -> Batch {
  edits =
    List.filled_by(end - start, i => Edit { number: start + i, at: 0s, page: "A", summary: "" })
  Batch { log: 0, from, start, edits, is_last }
}

fn owned_by(reader: ReaderId) -> Store {
  var store = Store.new()
  store.start(0)
  store.claim_lease(reader, 0, term: 0)
  store
}

test "of two claims on the same term, only the first wins" {
  var store = owned_by(1)
  store.claim_lease(2, 0, term: 0)
  store.start(0)
  expect store.leases[0] == Lease { owner: 1, term: 1 }
}

test "a save that's repeated or comes early is ignored" {
  var store = owned_by(1)
  for each_batch in [
    batch(0, 0, 2),
    batch(0, 0, 2),
    batch(3, 3, 4),
    batch(0, 0, 3),
    batch(2, 2, 3),
  ] {
    store.save(1, each_batch)
  }

  expect store.applied.map(e => e.number) == [0, 1, 2] and store.leases[0].position == 3
}

test "an heir carries on from the saved position, and the old owner is shut out" {
  var store = owned_by(1)
  store.save(1, batch(0, 0, 2))
  store.claim_lease(2, 0, term: 1)
  store.save(1, batch(2, 2, 4))
  expect store.leases[0] == Lease { owner: 2, term: 2, position: 2 }

  store.save(2, batch(2, 2, 3))
  expect store.applied.map(e => e.number) == [0, 1, 2]
}

test "skipped edits are reported once, and a finished log stays finished" {
  var store = owned_by(1)
  for _ in 0..2 { store.save(1, batch(0, 3, 4, is_last: true)) }
  store.save(1, batch(4, 4, 4))
  store.claim_lease(2, 0, term: 1)

  expect store.gaps == [Gap { log: 0, from: 0, to: 3 }]
  expect store.leases[0] == Lease { owner: 1, term: 1, position: 4, is_finished: true }
}
