// What one reader has learned of the logs, and the rule for when a log may be started.
//
// Listings only ever add ancestry. That a log is finished is learned from the store alone.
import ./feed { Listed, LogId }
import ./leases { Lease }

pub type Knowledge {
  pub readonly parents: Map<LogId, List<LogId>> = Map(),  // For each log that was ever listed.
  pub readonly leases: Map<LogId, Lease> = Map(),         // The newest that has been seen of each.
}

pub fn Knowledge.new() -> Knowledge { Knowledge {} }

pub fn Knowledge.learn_listing(edit self, listing: [Listed]) {
  // Whatever a listing leaves out, it finishes no log.
  claim identical(@leases, old @leases)
  claim every log, parents in @parents {
    (old @parents).get(log) == parents
      or any entry in listing { entry.log == log and entry.parents == parents }
  }

  for entry in listing {
    if not @parents.has(entry.log) { @parents[entry.log] = entry.parents }
  }
}

// Replies can overtake each other, so this ignores old news. Returns whether the lease was new.
pub fn Knowledge.learn_lease(edit self, log: LogId, lease: Lease) -> ignorable Bool {
  claim identical(@parents, old @parents)
  claim every other: LogId {
    if @is_finished(other) {
      (old self).is_finished(other) or (other == log and lease.is_finished)
    }
  }

  if @leases.get(log) is some(known) and not lease.is_newer_than(known) { return false }
  @leases[log] = lease
  true
}

pub fn Knowledge.is_finished(self, log: LogId) -> Bool {
  @leases.get(log) is some(lease) and lease.is_finished
}

// A log that has never been listed isn't ready, since its parents could be anything.
pub fn Knowledge.is_ready(self, log: LogId) -> Bool {
  @parents.get(log) is some(parents) and parents.all(parent => @is_finished(parent))
}

pub fn Knowledge.logs_to_start(self) -> List<LogId> {
  claim every log in result { @is_ready(log) }

  // No log that's ready is passed over.
  claim every log: LogId {
    if @is_ready(log) and not @leases.has(log) { result.has(log) }
  }

  @parents.keys().filter(log => not @leases.has(log) and @is_ready(log))
}

// The logs that are known only as someone's parent. They may have retired from the listings, so
// they have to be asked for by name.
pub fn Knowledge.missing_parents(self) -> Set<LogId> {
  var missing = Set<LogId>()
  for _, parents in @parents {
    for parent in parents {
      if not @parents.has(parent) and not @leases.has(parent) { missing.add(parent) }
    }
  }

  missing
}
