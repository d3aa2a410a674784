// Where each log stands, and what's holding it up. This is the view from outside, which sees the
// feed, the store and every reader at once. No reader acts on it.
import ./cluster { Cluster }
import ./feed { LogId }
import ./network { Network }
import ./sharing
import ./store { ReaderId }

pub type Status =
  | finished
  | held(Holder)
  | unclaimed(due_to: Holder?)  // It's ready, and falls in this reader's share.
  | waiting(List<Blocker>)      // With no blockers, a reader will start it once the news arrives.

pub data Holder { reader: ReaderId, outage: Outage? }
pub type Outage = crashed | disconnected

pub type Blocker =
  | parent(LogId)  // It isn't finished.
  | unlisted       // No working reader has seen the log in a listing yet.
  | hidden         // The same, and the script is keeping it out of them.
  | no_readers     // Every reader has crashed or is disconnected.

pub fn of_log(nodes: Cluster, links: Network, log: LogId) -> Status {
  lease = nodes.store.leases.get(log) else return :waiting(blockers(nodes, links, log))
  if lease.is_finished { return :finished }
  if lease.owner is some(owner) { return :held(holder(nodes, links, owner)) }

  shares = sharing.shares(nodes.store.roster(nodes.feed.now), nodes.config.lease_time)
  due_to = shares.first_where(share => share.logs.has(log))?.reader
  :unclaimed(due_to.map(reader => holder(nodes, links, reader)))
}

fn holder(nodes: Cluster, links: Network, reader: ReaderId) -> Holder {
  if nodes.readers[reader] is none { return Holder { reader, outage: :crashed } }
  Holder { reader, outage: if links.disconnected.has(reader) { :disconnected } else { none } }
}

fn blockers(nodes: Cluster, links: Network, log: LogId) -> List<Blocker> {
  var found = List<Blocker>()
  for parent in nodes.feed.logs[log].parents {
    if not nodes.store.is_finished(parent) { found.push(:parent(parent)) }
  }

  var is_anyone_working = false
  for slot in nodes.readers {
    running = slot else continue
    if links.disconnected.has(running.id) { continue }
    if running.known.parents.has(log) { return found }
    is_anyone_working = true
  }

  found.push(
    if not is_anyone_working {
      :no_readers
    } else if links.hidden.has(log) {
      :hidden
    } else {
      :unlisted
    }
  )
  found
}
