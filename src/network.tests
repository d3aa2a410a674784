test "messages are lost, repeated and delayed about as often as was asked" {
  var network = Network(Faults { delay: 1s, loss: 20, repeats: 50 }, seed: 1)
  fates = List.filled_by(1000, _ => network.delays(0))
  expect 150 < fates.count(copies => copies.size == 0) < 250
  expect 350 < fates.count(copies => copies.size == 2) < 450
  expect fates.all(copies => copies.is_sorted() and copies.all(delay => 0s <= delay <= 1s))
}

test "only a disconnected reader loses every message" {
  var network = Network(Faults {}, seed: 1)
  network.disconnect(0)
  expect network.delays(0) == [] and network.delays(1) == [0s]
  network.reconnect(0)
  expect network.delays(0) == [0s]
}

test "a listing may lack a new log, and always lacks a hidden one" {
  var source = Feed.new(retention: 1h), network = Network(Faults { lag: 2s }, seed: 1)
  source.advance(10s)
  source.split(0, "M")
  source.advance(11s)
  network.hide(2)
  listings = List.filled_by(1000, _ => network.left_out(source))
  expect listings.all(missing => missing.has(2) and not missing.has(0))
  expect 400 < listings.count(missing => missing.has(1)) < 600

  network.unhide(2)
  source.advance(12s)
  expect network.left_out(source).is_empty()
  var forgetful = Network(Faults { omissions: 100 }, seed: 1)
  expect forgetful.left_out(source).size == 3
}

test "with no lag, a log is listed from the moment that it opens" {
  var network = Network(Faults {}, seed: 1)
  expect network.left_out(Feed.new(retention: 1h)).is_empty()
}
