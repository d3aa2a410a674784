// How the started logs are shared out. There's no leader: each reader works out everyone's share
// from the roster, and claims its own. Readers that see the same roster never compete.
import ./feed { LogId }
import ./store { ReaderId, Roster }

pub data Share { reader: ReaderId, logs: List<LogId> = [] }

// The readers that the store has heard from lately, in order. The others are presumed dead.
fn live_readers(roster: Roster, lease_time: Duration) -> List<ReaderId> {
  readers = roster.last_heard.keys().sorted()
  readers.filter(reader => roster.taken_at - roster.last_heard[reader] < lease_time)
}

fn smallest(shares: [Share]) -> Int {
  shares.find_min_by(share => share.logs.size) else panic("there's a live reader")
}

fn largest(shares: [Share]) -> Int {
  shares.find_max_by(share => share.logs.size) else panic("there's a live reader")
}

// Gives each unfinished log to one live reader, so that no share is two logs larger than another.
// A log stays with its owner where that allows.
pub fn shares(roster: Roster, lease_time: Duration) -> List<Share> {
  claim every one in result {
    every other in result { one.logs.size <= other.logs.size + 1 }
  }

  var result = live_readers(roster, lease_time).map(reader => Share { reader })
  if result.is_empty() { return result }

  var unowned = List<LogId>()
  for log, lease in roster.leases {
    if lease.is_finished { continue }
    if edit result.first_where(share => share.reader == lease.owner) is some(share) {
      share.logs.push(log)
    } else {
      unowned.push(log)
    }
  }

  for log in unowned { result[smallest(result)].logs.push(log) }
  even_out(edit result)
  result
}

fn even_out(edit all: [Share]) {
  loop {
    (from, to) = (largest(all), smallest(all))
    if all[from].logs.size - all[to].logs.size < 2 { return }
    log = all[from].logs.pop() else panic("the largest share has two logs or more")
    all[to].logs.push(log)
  }
}
