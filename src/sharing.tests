import ./leases { Lease }

type FewReaders = Int where 0 <= it < 4
data Started { owner: FewReaders?, is_finished: Bool }

// With leases of 5s, the readers that aren't `live` have only just run out of time.
fn roster_of(logs: [Started], live: [FewReaders]) -> Roster {
  var roster = Roster { taken_at: 9s, leases: Map(), last_heard: Map(), unsteady: Set() }
  for reader in reverse 0..4 {
    roster.last_heard[reader] = if live.has(reader) { 4001ms } else { 4s }
  }

  for log, started in logs {
    roster.leases[log] = Lease { owner: started.owner, is_finished: started.is_finished }
  }

  roster
}

fn logs_by_reader(owners: [FewReaders?], live: [FewReaders], unsteady: [ReaderId] = []) -> Text {
  var roster = roster_of(owners.map(owner => Started { owner, is_finished: false }), live)
  roster.unsteady = Set.of(unsteady)
  shares(roster, 5s).map(share => "{share.reader}:{share.logs}").join(" ")
}

test logs_by_reader {
  [none, none, none], [0, 1] => "0:[0, 2] 1:[1]"
  [0, 1, 2, 2], [0, 1]       => "0:[0, 2] 1:[1, 3]"  // The logs of a dead reader are inherited.
  [0, 0, 0, 0], [0, 3]       => "0:[0, 1] 3:[3, 2]"  // A newcomer takes its share.
  [1, 1, 0], [0, 1]          => "0:[2] 1:[0, 1]"     // Nothing moves for a difference of one.
  [0], []                    => ""
}

test "an unsteady reader has a share only if no steady one is live" {
  expect logs_by_reader([0, 1], live: [0, 1, 2], unsteady: [0, 1]) == "2:[0, 1]"
  expect logs_by_reader([0, 1], live: [0, 1], unsteady: [0, 1]) == "0:[0] 1:[1]"
}

test "each unfinished log goes to one live reader, evenly, and then stays there" (
  logs: List<Started>,
  first_live: FewReaders,
  other_live: List<FewReaders>,
) {
  live = other_live + [first_live]
  var roster = roster_of(logs, live)
  all = shares(roster, 5s)

  expect Set.of(all.map(share => Int(share.reader))) == Set.of(live.map(reader => Int(reader)))
  for log, started in logs {
    expect all.sum(share => share.logs.count(id => id == log))
      == if started.is_finished { 0 } else { 1 }
  }

  expect all.all(one => all.all(other => one.logs.size <= other.logs.size + 1))

  for share in all {
    for log in share.logs { roster.leases[log].owner = share.reader }
  }

  expect shares(roster, 5s)
    .all(share => share.logs.all(log => roster.leases[log].owner == share.reader))
}
