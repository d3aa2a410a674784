// The feed, the store, the readers and the messages between them, with a method for each thing that
// can happen. The caller chooses the order, and may deliver a message late, often or never.
import ./encyclopedia { Encyclopedia }
import ./feed { Batch, Edit, Feed, LogId }
import ./leases { ReaderId }
import ./messages { Reply, Request }
import ./promises
import ./reader { Reader }
import ./repairs { Fetch, Repair }
import ./settings { Count, Settings }
import ./soundness
import ./store { Store }

// Messages are numbered in the order that they were sent.
pub type MessageId = Size

// A request from this reader, or a reply to it.
pub data Message { reader: ReaderId, body: Body }
pub type Body = request(Request) | reply(Reply)

pub type Cluster {
  batch_size: Count,
  pub readonly lease_time: Duration,
  pub readonly feed: Feed,
  pub readonly encyclopedia: Encyclopedia,  // Only repairs need it, so it's empty without them.
  pub readonly store: Store,
  pub readonly readers: List<Reader?>,  // A reader that has crashed is none.
  pub readonly in_flight: Map<MessageId, Message> = Map(),
  pub readonly sent_count: Size = 0,
}
  claim promises.pages_are_in_order(@store.applied)
  claim promises.parents_finish_first(@feed, @store)
  claim promises.logs_finish_at_their_end(@feed, @store)
  claim promises.passed_edits_are_accounted_for(@feed, @store)
  claim promises.gaps_have_expired(@feed, @store)
  claim promises.gaps_were_not_applied(@feed, @store)
  claim promises.gaps_are_apart(@store)
  claim promises.only_real_edits_are_applied(@feed, @store)
  claim promises.skips_have_copies(@feed, @store)
  claim promises.skips_are_nothing_else(@feed, @store)
  claim promises.skips_are_apart(@store)
  claim promises.only_gaps_are_repaired(@store)
  claim promises.only_real_edits_are_refreshed(@feed, @store)
  claim every method { promises.progress_is_kept(old @store, @store) }
  claim every method { promises.copies_are_kept(old @store, @store) }
  claim every method { promises.repairs_jump_far_enough(old @store, @store) }

  // The rest are what it takes to prove those.
  claim soundness.ancestors_are_finished(@feed, @store)
  claim soundness.applied_edits_come_first(@feed, @store)
  claim soundness.copies_keep_up(@feed, @store)
  claim soundness.repairs_lie_ahead(@feed, @store)
  claim if @store.repairs_gaps { soundness.has_latest_edits(@feed, @encyclopedia) }
  claim @store.applied.size + @store.skipped.size + promises.lost_count(@store)
    == soundness.passed_count(@store, @feed.logs.size)
  claim every _, message in @in_flight { is_true_body(@feed, @store, message.body) }
  claim every slot in @readers {
    if slot is some(running) { soundness.is_true_knowledge(@feed, @store, running.known) }
  }

spec fn is_true_body(source: Feed, saved: Store, body: Body) -> Bool {
  match body {
    :request(request) => soundness.is_true_request(source, saved, request)
    :reply(reply) => soundness.is_true_reply(source, saved, reply)
  }
}

pub fn Cluster.new(chosen: Settings, lease_time: Duration) -> Cluster {
  claim result.feed.retention == chosen.retention
  claim result.store.repairs_gaps == chosen.repairs_gaps

  Cluster {
    batch_size: chosen.batch_size,
    lease_time,
    feed: Feed.new(chosen.retention),
    encyclopedia: Encyclopedia.new(),
    store: Store.new(lease_time, chosen.repairs_gaps),
    readers: List<Reader?>.filled_by(chosen.reader_count, id => Reader(id, lease_time)),
  }
}

pub fn Cluster.advance(edit self, to: Duration) { @feed.advance(to) }

pub fn Cluster.publish(edit self, page: Str, summary: Str) {
  if @store.repairs_gaps {
    @encyclopedia.record(Edit { number: @feed.edit_count, at: @feed.now, page, summary })
  }

  @feed.publish(page, summary)
}

pub fn Cluster.split(edit self, parent: LogId, boundary: Str) { @feed.split(parent, boundary) }
pub fn Cluster.merge(edit self, one: LogId, other: LogId) { @feed.merge(one, other) }

pub fn Cluster.crash(edit self, id: ReaderId) { @readers[id] = none }

pub fn Cluster.restart(edit self, id: ReaderId) {
  @readers[id] = Reader(id, @lease_time, connected_at: @feed.now)
}

pub fn Cluster.reconnect(edit self, id: ReaderId) {
  if edit @readers[id] is some(running) { running.reconnect(@feed.now) }
}

pub fn Cluster.tick(edit self, id: ReaderId) {
  running = @readers[id] else return
  @send_requests(id, running.tick())
}

// The message stays in flight until it's discarded. If it asks for a listing, that will be missing
// the logs in `left_out`.
pub fn Cluster.deliver(edit self, id: MessageId, left_out: Set<LogId>) {
  // A message moves a log on only if it's from the reader that owns the log when it arrives.
  claim every log: LogId {
    (old @store).leases.get(log)?.owner == (old @in_flight)[id].reader
      or @store.is_same_in(old @store, log)
  }

  message = @in_flight[id]
  match message.body {
    :request(request) => @serve(message.reader, request, left_out)
    :reply(reply) => {
      edit running = @readers[message.reader] else return
      requests = running.receive(reply)
      @send_requests(message.reader, requests)
    }
  }
}

pub fn Cluster.discard(edit self, id: MessageId) { _ = @in_flight.swap_remove(id) }

fn Cluster.serve(edit self, from: ReaderId, request: Request, left_out: Set<LogId>) {
  proved require soundness.is_true_request(@feed, @store, request)
  claim every log: LogId {
    (old @store).leases.get(log)?.owner == from or @store.is_same_in(old @store, log)
  }

  match request {
    :list(wanted) => @reply(from, :listing(@feed.list(wanted, left_out)))
    :read_log(log, position) => @reply(from, :batch(@feed.read(log, position, @batch_size)))
    :fetch(log, repair) => @reply(from, :fetched(@answer_fetch(log, repair)))
    :check_in(connected_at) => {
      @store.check_in(from, connected_at, @feed.now)
      @reply(from, :roster(@store.roster(@feed.now)))
    }
    :start(log) => @store.start(log)
    :claim_lease(log, term) => {
      @store.claim_lease(from, log, term)
      @send_lease(from, log)
    }
    :save(batch) => @save(from, batch)
    :save_fetch(fetch) => @save_fetch(from, fetch)
  }
}

// The encyclopedia gives the pages, and the feed's log says how far they let the repair jump. Both
// are read at one moment, or the jump could pass an edit that's newer than the page that was
// fetched.
fn Cluster.answer_fetch(self, log: LogId, repair: Repair) -> Fetch {
  pages = @encyclopedia.fetch(@feed.logs[log].titles, repair.after, @batch_size)

  // To jump over an edit that the repair has missed would leave its page stale.
  next_up_to = repairs.first_missed(@feed.logs[log].edits, repair.up_to, repair.after)
  Fetch { log, repair, pages, next_up_to }
}

fn Cluster.save(edit self, from: ReaderId, batch: Batch) {
  proved require @feed.is_true_batch(batch)

  spec before = @store
  @store.save(from, batch)
  proof soundness.saving_keeps_accounts(@feed, before, @store, batch)
  @send_lease(from, batch.log)
}

fn Cluster.save_fetch(edit self, from: ReaderId, fetch: Fetch) {
  proved require soundness.is_true_fetch(@feed, fetch)

  spec before = @store
  @store.save_fetch(from, fetch)
  proof soundness.fetching_keeps_accounts(@feed, before, @store, fetch)
  @send_lease(from, fetch.log)
}

fn Cluster.reply(edit self, to: ReaderId, take reply: Reply) {
  proved require soundness.is_true_reply(@feed, @store, reply)

  @send(to, :reply(reply))
}

fn Cluster.send_lease(edit self, to: ReaderId, log: LogId) {
  @reply(to, :lease(log, @store.leases[log]))
}

fn Cluster.send_requests(edit self, from: ReaderId, take requests: List<Request>) {
  proved require every request in requests { soundness.is_true_request(@feed, @store, request) }

  for request in take requests { @send(from, :request(request)) }
}

fn Cluster.send(edit self, reader: ReaderId, take body: Body) {
  proved require is_true_body(@feed, @store, body)

  @in_flight[@sent_count] = Message { reader, body }
  @sent_count += 1
}

// Whether every log has been read to its end, none is under repair, and every closed one is
// finished.
pub fn Cluster.is_caught_up(self) -> Bool {
  claim result == every id, log in @feed.logs {
    @store.leases.has(id)
      and @store.position(id) == log.edits.size
      and @store.is_finished(id) == log.is_closed()
      and not @store.is_under_repair(id)
  }

  claim if result and @store.repairs_gaps { promises.no_page_is_stale(@feed, @store) }

  for id, log in @feed.logs {
    lease = @store.leases.get(id) else return false
    if lease.position < log.edits.size or lease.is_finished != log.is_closed() { return false }
    if lease.repair is not none { return false }
  }

  true
}
