// Which readers keep dropping out. A reader makes a new connection whenever it restarts or is
// reconnected. One that comes back twice without settling in between is unsteady until it settles.
import ./leases { ReaderId }

// A reader has settled once it has been heard on one connection for as long as this many leases.
const leases_to_settle = 4

// Each reader's first connection is made at 0s. That isn't a comeback, so it needn't settle.
data Connection {
  made_at: Duration = 0s,  // By the reader's clock. It only tells a later connection from this one.
  settles_at: Duration? = none,  // By the store's clock. It's none once the reader has settled.
}

pub type Steadiness {
  settling_time: Duration,
  connections: Map<ReaderId, Connection> = Map(),  // The latest that each reader was heard on.
  pub readonly unsteady: Set<ReaderId> = Set(),
}

pub fn Steadiness.new(lease_time: Duration) -> Steadiness {
  Steadiness { settling_time: lease_time * leases_to_settle }
}

// A check-in that arrives late, from an earlier connection, changes nothing.
pub fn Steadiness.hear(edit self, reader: ReaderId, connected_at: Duration, now: Duration) {
  edit latest = @connections.get_or_insert(reader, Connection {})
  if connected_at > latest.made_at {
    if latest.settles_at is not none { @unsteady.add(reader) }
    latest = Connection { made_at: connected_at, settles_at: now + @settling_time }
  } else if connected_at == latest.made_at and latest.settles_at is some(due) and now >= due {
    latest.settles_at = none
    @unsteady.swap_remove(reader)
  }
}
