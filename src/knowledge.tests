const finished = Lease { owner: 0, term: 1, is_finished: true }

fn listed(log: LogId, take parents: List<LogId>) -> Listed { Listed { log, parents } }

test "a merged log waits for both of its parents" {
  var known = Knowledge.new()
  known.learn_listing([listed(3, [1, 2])])
  first = each(1, 2)
  known.learn_lease(first, finished)
  known.learn_lease(3 - first, Lease { owner: 0, term: 1, position: 9 })
  expect known.logs_to_start() == []

  known.learn_lease(3 - first, Lease { ..finished, position: 9 })
  expect known.logs_to_start() == [3]

  known.learn_lease(3, Lease {})
  expect known.logs_to_start() == []
}

test "a parent that drops out of the listings isn't taken for finished" {
  var known = Knowledge.new()
  known.learn_listing([listed(0, []), listed(1, [0])])
  known.learn_listing([listed(1, [0])])
  known.learn_listing([])
  expect known.logs_to_start() == [0] and known.missing_parents().is_empty()
}

test "a parent that was never listed is waited for, and asked for" {
  var known = Knowledge.new()
  known.learn_listing([listed(3, [1, 2])])
  known.learn_lease(1, finished)
  expect known.logs_to_start() == [] and known.missing_parents() == Set.of([2])
}

test "a late reply doesn't replace a newer lease" {
  var known = Knowledge.new()
  expect known.learn_lease(0, finished)
  expect not known.learn_lease(0, each(Lease {}, Lease { owner: 0, term: 1 }, finished))
  expect known.is_finished(0)
}
