// Where each log stands, and what's holding it up. This is the view from outside, which sees the
// feed, the store and every reader at once. No reader acts on it.
//
// A reader is working if it's running and connected. The drawing calls that "live" too, but it
// isn't what sharing.stet means by the word: a reader that has just crashed is still live to its
// peers, and one that has just come back is working before it's live to them.
import ./cluster { Cluster }
import ./feed { LogId }
import ./leases { ReaderId }
import ./network { Network }
import ./promises
import ./sharing

pub type Status =
  | finished
  | held(ReaderState)
  | unclaimed(Claimant)     // It's ready, and has no owner yet.
  | waiting(List<Blocker>)  // With no blockers, a reader will start it once the news arrives.

pub type Claimant =
  | due_to(ReaderState)  // The log falls in this reader's share.
  | anyone               // It's in no share yet, but a reader is working, and has only to check in.
  | no_working_reader    // It's in no share, and every reader has crashed or is disconnected.

// The reader is working if it has no outage.
pub data ReaderState { reader: ReaderId, outage: Outage? }
pub type Outage = crashed | disconnected

pub type Blocker =
  | parent(LogId)      // It isn't finished.
  | unlisted           // No working reader has seen the log in a listing yet.
  | hidden             // The same, and the script is keeping it out of them.
  | no_working_reader  // Every reader has crashed or is disconnected.

pub fn of_log(nodes: Cluster, links: Network, log: LogId) -> Status {
  claim (result is :waiting(_)) == not nodes.store.leases.has(log)
  claim (result is :finished) == nodes.store.is_finished(log)
  claim (result is :unclaimed(_))
    == (nodes.store.leases.get(log) is some(started)
      and not started.is_finished
      and started.owner is none)
  claim if result is :waiting(found) { are_the_blockers(nodes, links, log, found) }

  // A log isn't called ready unless it may be started, and a reader is in a position to start it.
  claim if result is :waiting(found) and found.is_empty() {
    promises.may_start(nodes.feed, nodes.store, log) and is_seen(nodes, links, log)
  }

  claim if result is :held(owner) {
    nodes.store.leases[log].owner == owner.reader and has_true_outage(nodes, links, owner)
  }

  claim if result is :unclaimed(:due_to(heir)) { has_true_outage(nodes, links, heir) }

  // A log is said to wait for a live reader only if every reader is crashed or disconnected.
  claim if result is :unclaimed(:no_working_reader) { not has_working_reader(nodes, links) }
  claim if result is :unclaimed(:anyone) { has_working_reader(nodes, links) }

  lease = nodes.store.leases.get(log) else return :waiting(blockers(nodes, links, log))
  if lease.is_finished { return :finished }
  if lease.owner is some(owner) { return :held(state_of(nodes, links, owner)) }

  shares = sharing.shares(nodes.store.roster(nodes.feed.now), nodes.lease_time)
  if shares.first_where(share => share.logs.has(log))?.reader is some(reader) {
    return :unclaimed(:due_to(state_of(nodes, links, reader)))
  }

  :unclaimed(if is_anyone_working(nodes, links) { :anyone } else { :no_working_reader })
}

spec fn is_working(nodes: Cluster, links: Network, id: ReaderId) -> Bool {
  id < nodes.readers.size and nodes.readers[id] is not none and not links.disconnected.has(id)
}

spec fn has_working_reader(nodes: Cluster, links: Network) -> Bool {
  any id in 0..nodes.readers.size { is_working(nodes, links, id) }
}

spec fn has_true_outage(nodes: Cluster, links: Network, who: ReaderState) -> Bool {
  who.reader < nodes.readers.size
    and (who.outage is none) == is_working(nodes, links, who.reader)
    and (who.outage == :crashed) == (nodes.readers[who.reader] is none)
}

spec fn is_seen(nodes: Cluster, links: Network, log: LogId) -> Bool {
  any id, slot in nodes.readers {
    is_working(nodes, links, id) and slot is some(running) and running.known.parents.has(log)
  }
}

// Each blocker is there if it applies, and only then.
spec fn are_the_blockers(nodes: Cluster, links: Network, log: LogId, found: [Blocker]) -> Bool {
  needs_listing = has_working_reader(nodes, links) and not is_seen(nodes, links, log)
  log < nodes.feed.logs.size
    and (every other: LogId {
      found.has(:parent(other))
        == (nodes.feed.logs[log].parents.has(other) and not nodes.store.is_finished(other))
    })
    and found.has(:no_working_reader) == not has_working_reader(nodes, links)
    and found.has(:hidden) == (needs_listing and links.hidden.has(log))
    and found.has(:unlisted) == (needs_listing and not links.hidden.has(log))
}

fn state_of(nodes: Cluster, links: Network, reader: ReaderId) -> ReaderState {
  if nodes.readers[reader] is none { return ReaderState { reader, outage: :crashed } }
  ReaderState { reader, outage: if links.disconnected.has(reader) { :disconnected } else { none } }
}

fn blockers(nodes: Cluster, links: Network, log: LogId) -> List<Blocker> {
  claim are_the_blockers(nodes, links, log, result)

  var found = List<Blocker>()
  for parent in nodes.feed.logs[log].parents {
    invariant every blocker in found { blocker is :parent(_) }

    if not nodes.store.is_finished(parent) { found.push(:parent(parent)) }
  }

  if not is_anyone_working(nodes, links) {
    found.push(:no_working_reader)
  } else if not has_anyone_seen(nodes, links, log) {
    found.push(if links.hidden.has(log) { :hidden } else { :unlisted })
  }

  found
}

fn is_anyone_working(nodes: Cluster, links: Network) -> Bool {
  claim result == has_working_reader(nodes, links)

  for id, slot in nodes.readers {
    if slot is not none and not links.disconnected.has(id) { return true }
  }

  false
}

// Whether a working reader has seen the log in a listing.
fn has_anyone_seen(nodes: Cluster, links: Network, log: LogId) -> Bool {
  claim result == is_seen(nodes, links, log)

  for id, slot in nodes.readers {
    running = slot else continue
    if not links.disconnected.has(id) and running.known.parents.has(log) { return true }
  }

  false
}
