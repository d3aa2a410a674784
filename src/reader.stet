// The rules that each reader follows. It's driven by ticks and replies, and returns the requests to
// send. It never waits for a reply: each tick asks again, so a lost message only costs time.
import ./feed { Batch, LogId }
import ./knowledge { Knowledge }
import ./leases { Lease, ReaderId, Roster }
import ./messages { Reply, Request }
import ./repairs { Fetch, Repair }
import ./sharing

// All of this is lost in a crash, and can be learned again.
pub type Reader {
  pub readonly id: ReaderId,
  pub readonly known: Knowledge,
  lease_time: Duration,    // How long a peer may be silent before its logs are taken.
  connected_at: Duration,  // When it last started or was reconnected.
  latest_roster: Duration? = none,
}

pub fn Reader.new(id: ReaderId, lease_time: Duration, connected_at: Duration = 0s) -> Reader {
  Reader { id, known: Knowledge.new(), lease_time, connected_at }
}

pub fn Reader.reconnect(edit self, now: Duration) { @connected_at = now }

pub fn Reader.tick(self) -> List<Request> {
  claim every request in result { request is not :start(_) | :save(_) | :save_fetch(_) }
  claim every request in result {
    if request is :fetch(log, repair) {
      @known.leases.get(log) is some(lease) and lease.repair?.value == repair
    }
  }

  var requests: List<Request> = [:check_in(@connected_at), :list(@known.missing_parents())]
  for log, lease in @known.leases {
    if @holds(lease) { requests.push(next_request(log, lease)) }
  }

  requests
}

pub fn Reader.receive(edit self, reply: Reply) -> List<Request> {
  // A log is started only once it has been listed, and all of its parents are known to be finished.
  claim every request in result {
    if request is :start(log) { @known.is_ready(log) }
  }

  // A log is believed to be finished only on the store's word, and so never because of a listing.
  claim every log: LogId {
    if @known.is_finished(log) { (old @known).is_finished(log) or says_finished(reply, log) }
  }

  // Ancestry comes only from listings, and what's saved is a batch just as the feed sent it.
  claim every log, parents in @known.parents {
    (old @known).parents.get(log) == parents or says_parents(reply, log, parents)
  }

  claim every request in result {
    if request is :save(saved) { reply is :batch(received) and saved == received }
  }

  claim every request in result {
    if request is :save_fetch(saved) { reply is :fetched(received) and saved == received }
  }

  // Leases come only from the store, and a fetch is for a repair that the store has told of.
  claim every log: LogId {
    if @known.leases.get(log) is some(lease) {
      (old @known).leases.get(log) == lease or says_lease(reply, log, lease)
    }
  }

  claim every request in result {
    if request is :fetch(log, repair) { says_repair(reply, log, repair) }
  }

  match reply {
    :listing(listing) => {
      @known.learn_listing(listing)
      []
    }
    :batch(batch) => if @should_save(batch) { [:save(batch)] } else { [] }
    :fetched(fetch) => if @should_save_fetch(fetch) { [:save_fetch(fetch)] } else { [] }
    :roster(roster) => @follow_roster(roster)
    :lease(log, lease) => @follow_lease(log, lease)
  }
}

pub spec fn says_finished(reply: Reply, log: LogId) -> Bool {
  match reply {
    :roster(roster) => roster.leases.get(log) is some(lease) and lease.is_finished
    :lease(about, lease) => about == log and lease.is_finished
    :listing(_) | :batch(_) | :fetched(_) => false
  }
}

pub spec fn says_lease(reply: Reply, log: LogId, lease: Lease) -> Bool {
  match reply {
    :roster(roster) => roster.leases.get(log) == lease
    :lease(about, told) => about == log and told == lease
    :listing(_) | :batch(_) | :fetched(_) => false
  }
}

pub spec fn says_repair(reply: Reply, log: LogId, repair: Repair) -> Bool {
  match reply {
    :roster(roster) => roster.leases.get(log) is some(lease) and lease.repair?.value == repair
    :lease(about, lease) => about == log and lease.repair?.value == repair
    :listing(_) | :batch(_) | :fetched(_) => false
  }
}

pub spec fn says_parents(reply: Reply, log: LogId, parents: [LogId]) -> Bool {
  reply is :listing(listing)
    and any entry in listing { entry.log == log and entry.parents == parents }
}

fn Reader.holds(self, lease: Lease) -> Bool { lease.owner == @id and not lease.is_finished }

// A log that's under repair isn't read further.
fn next_request(log: LogId, lease: Lease) -> Request {
  if lease.repair is some(repair) {
    :fetch(log, repair.value)
  } else {
    :read_log(log, lease.position)
  }
}

// A batch is worth saving if it's the next in a log of ours, and has edits, a gap or the log's end.
fn Reader.should_save(self, batch: Batch) -> Bool {
  lease = @known.leases.get(batch.log) else return false
  @holds(lease) and batch.from == lease.position and (batch.end() > batch.from or batch.is_last)
}

fn Reader.should_save_fetch(self, fetch: Fetch) -> Bool {
  lease = @known.leases.get(fetch.log) else return false
  @holds(lease) and lease.repair?.value == fetch.repair
}

// Goes on without waiting for a tick. Only news does that, or repeated replies would multiply.
fn Reader.follow_lease(edit self, log: LogId, lease: Lease) -> List<Request> {
  is_news = @known.learn_lease(log, lease)
  if is_news and @holds(lease) { [next_request(log, lease)] } else { [] }
}

// Catches up with the store, starts the logs that are ready, and claims this reader's share.
fn Reader.follow_roster(edit self, roster: Roster) -> List<Request> {
  if @latest_roster is some(latest) and roster.taken_at <= latest { return [] }
  @latest_roster = roster.taken_at

  var requests = List<Request>()
  for log, lease in roster.leases { requests.append(@follow_lease(log, lease)) }
  for log in @known.logs_to_start() { requests.push(:start(log)) }
  requests + @claims(roster)
}

fn Reader.claims(self, roster: Roster) -> List<Request> {
  claim every request in result { request is :claim_lease(_, _) }

  // It claims only from its own share, so readers that see the same roster never compete.
  claim every request in result {
    if request is :claim_lease(log, _) {
      any share in sharing.shares(roster, @lease_time) {
        share.reader == @id and share.logs.has(log)
      }
    }
  }

  shares = sharing.shares(roster, @lease_time)
  ours = shares.first_where(share => share.reader == @id) else return []
  unheld = ours.logs.filter(log => roster.leases[log].owner != @id)
  unheld.map(log => Request.claim_lease(log, roster.leases[log].term))
}
