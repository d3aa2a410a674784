// How the started logs are shared out. There's no leader: each reader works out everyone's share
// from the roster, and claims its own. Readers that see the same roster never compete.
import ./feed { LogId }
import ./leases { ReaderId, Roster }

pub data Share { reader: ReaderId, logs: List<LogId> = [] }

// The readers that the store has heard from lately, in order. The others are presumed dead. A live
// one may have just crashed, so this isn't the drawing's "live", which means running and connected.
fn live_readers(roster: Roster, lease_time: Duration) -> List<ReaderId> {
  claim every reader: ReaderId {
    result.count_of(reader) == if is_live(roster, lease_time, reader) { 1 } else { 0 }
  }

  readers = roster.last_heard.keys().sorted()
  readers.filter(reader => roster.taken_at - roster.last_heard[reader] < lease_time)
}

// The live readers that are steady, or all the live ones if none is.
fn sharers(roster: Roster, lease_time: Duration) -> List<ReaderId> {
  claim every reader: ReaderId {
    result.count_of(reader) == if is_due_a_share(roster, lease_time, reader) { 1 } else { 0 }
  }

  live = live_readers(roster, lease_time)
  if roster.unsteady.is_empty() { return live }  // This saves a pass at each tick.
  steady = live.filter(reader => not roster.unsteady.has(reader))
  if steady.is_empty() { live } else { steady }
}

fn smallest(shares: [Share]) -> Int {
  shares.find_min_by(share => share.logs.size) else panic("there's a live reader")
}

fn largest(shares: [Share]) -> Int {
  shares.find_max_by(share => share.logs.size) else panic("there's a live reader")
}

// Gives each unfinished log to one of the sharers, so that no share is two logs larger than
// another. A log stays with its owner where that allows.
pub fn shares(roster: Roster, lease_time: Duration) -> List<Share> {
  claim terminates
  claim never panics

  claim every one in result {
    every other in result { one.logs.size <= other.logs.size + 1 }
  }

  // Each live reader has one share, unless it gives way to a steady one. Nobody else has any.
  claim every reader: ReaderId {
    readers_of(result).count_of(reader)
      == if is_due_a_share(roster, lease_time, reader) { 1 } else { 0 }
  }

  // However unsteady the live readers are, the logs aren't left to nobody.
  claim every reader: ReaderId {
    if is_live(roster, lease_time, reader) { not result.is_empty() }
  }

  // If anyone is alive, each unfinished log is in just one share, once. No other log is in any.
  claim every log: LogId {
    result.is_empty() or times_shared(result, log) == if is_unfinished(roster, log) { 1 } else { 0 }
  }

  var result = sharers(roster, lease_time).map(reader => Share { reader })
  if result.is_empty() { return result }

  var unowned = List<LogId>()
  for log, lease in roster.leases {
    invariant readers_of(result) == sharers(roster, lease_time)
    invariant every other: LogId {
      times_shared(result, other) + unowned.count_of(other)
        == if is_unfinished(roster, other) and not _rest.has(other) { 1 } else { 0 }
    }

    if lease.is_finished { continue }
    if edit result.first_where(share => share.reader == lease.owner) is some(share) {
      share.logs.push(log)
    } else {
      unowned.push(log)
    }
  }

  for at, log in unowned {
    invariant readers_of(result) == sharers(roster, lease_time)
    invariant every other: LogId {
      times_shared(result, other) + unowned[at..].count_of(other)
        == if is_unfinished(roster, other) { 1 } else { 0 }
    }

    result[smallest(result)].logs.push(log)
  }

  even_out(edit result)
  result
}

spec fn is_live(roster: Roster, lease_time: Duration, reader: ReaderId) -> Bool {
  roster.last_heard.get(reader) is some(heard_at) and roster.taken_at - heard_at < lease_time
}

spec fn is_due_a_share(roster: Roster, lease_time: Duration, reader: ReaderId) -> Bool {
  is_live(roster, lease_time, reader)
    and if roster.unsteady.has(reader) {
      every peer: ReaderId {
        if is_live(roster, lease_time, peer) { roster.unsteady.has(peer) }
      }
    }
}

spec fn is_unfinished(roster: Roster, log: LogId) -> Bool {
  roster.leases.get(log) is some(lease) and not lease.is_finished
}

spec fn readers_of(all: [Share]) -> [ReaderId] { all.map(share => share.reader) }
spec fn times_shared(all: [Share], log: LogId) -> Int { all.sum(share => share.logs.count_of(log)) }

// The sum of the squares of the shares' sizes. Moving a log to a share that's two smaller lowers
// it.
spec fn unevenness(all: [Share]) -> Int {
  claim result >= 0

  all.sum(share => share.logs.size * share.logs.size)
}

fn even_out(edit all: [Share]) {
  claim terminates
  claim every one in all {
    every other in all { one.logs.size <= other.logs.size + 1 }
  }

  claim readers_of(all) == readers_of(old all)
  claim every log: LogId { times_shared(all, log) == times_shared(old all, log) }

  loop {
    decreases unevenness(all)

    (from, to) = (largest(all), smallest(all))
    if all[from].logs.size - all[to].logs.size < 2 { return }
    log = all[from].logs.pop() else panic("the largest share has two logs or more")
    all[to].logs.push(log)
  }
}
