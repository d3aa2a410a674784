// Runs a cluster in simulated time. It only chooses what happens next, and a seed repeats a run.
import ./cluster { Body, Cluster, MessageId }
import ./edits { PlannedEdit }
import ./events { Bookmark, Event }
import ./feed { LogId }
import ./leases { ReaderId }
import ./network { Faults, Network }
import ./promises
import ./script { Action }
import ./settings { Settings }

const tick_interval = 500ms

// A lease has to outlast several round trips, or live readers would keep taking each other's logs.
fn lease_time(faults: Faults) -> Duration { max(5s, faults.delay * 10) }

type Task = publish_next | tick(ReaderId) | deliver(MessageId) | discard(MessageId)

// Tasks that are due at the same time are done in the order that they were scheduled.
data Scheduled { at: Duration, order: Size, task: Task }

fn is_earlier(a: Scheduled, b: Scheduled) -> Bool {
  a.at < b.at or (a.at == b.at and a.order < b.order)
}

pub type Simulation {
  pub readonly cluster: Cluster,
  pub readonly network: Network,
  pub readonly planned: List<PlannedEdit>,
  agenda: Heap<Scheduled> = Heap(),
  scheduled_count: Size = 0,
  events: List<Event> = [],
}
  // The feed holds the planned edits, as far as it has got.
  claim @cluster.feed.edit_count <= @planned.size
  claim every number in 0..@cluster.feed.edit_count {
    any log in 0..@cluster.feed.logs.size {
      any made in @cluster.feed.logs[log].edits { promises.is_made_from(made, @planned, number) }
    }
  }
  claim every method { @planned == old @planned }

pub fn Simulation.new(chosen: Settings, take planned: List<PlannedEdit>) -> Simulation {
  claim result.planned == old planned

  Settings { reader_count, faults, seed, .. } = chosen
  var run = Simulation {
    cluster: Cluster(chosen, lease_time(faults)),
    network: Network(faults, seed),
    planned,
  }

  run.schedule_next_edit()
  for id in 0..reader_count {
    run.schedule(tick_interval * (id + 1) / reader_count, :tick(id))
  }

  run
}

pub fn Simulation.now(self) -> Duration { @cluster.feed.now }

// Returns what the readers have done since the last call.
pub fn Simulation.take_events(edit self) -> List<Event> { replace(edit @events, []) }

// Does everything that's due up to and including this time.
pub fn Simulation.run_to(edit self, time: Duration) {
  while @agenda.peek() is some(next) and next.at <= time {
    due = @agenda.pop(is_earlier) else panic("it was there to peek at")
    @cluster.advance(due.at)
    @do_task(due.task)
  }

  @cluster.advance(time)
}

// Runs until the last edit is made and the readers have caught up, or until they've got nowhere for
// `patience`. That's on top of the time it may take for a listing to show a log, for a lease to
// lapse, and as long again for the round trips in which an heir claims the log, reads it and saves.
pub fn Simulation.run_to_end(edit self, patience: Duration) {
  if @planned.last()?.at is some(last) and last > @now() { @run_to(last) }
  longest_lull = patience + @network.faults.lag + @cluster.lease_time * 2
  var progress = @progress(), progressed_at = @now()
  while not @is_caught_up() and @now() - progressed_at < longest_lull {
    @run_to(@now() + tick_interval)
    if replace(edit progress, @progress()) != progress { progressed_at = @now() }
  }
}

// Whether the last edit has been made, and the readers have passed it and all the others.
pub fn Simulation.is_caught_up(self) -> Bool {
  claim if result and @cluster.store.gaps.is_empty() {
    promises.all_are_applied(@planned, @cluster.store)
  }

  @cluster.feed.edit_count == @planned.size and @cluster.is_caught_up()
}

// Rises whenever a log is discovered, started, read further or finished, or a fetch is saved.
fn Simulation.progress(self) -> Int {
  var total = @cluster.readers.sum(running => running?.known.parents.size else 0)
  total += @cluster.store.fetch_count
  for _, lease in @cluster.store.leases {
    total += 1 + lease.position + if lease.is_finished { 1 } else { 0 }
  }

  total
}

pub fn Simulation.perform(edit self, action: Action) {
  match action {
    :split(parent, boundary) => @cluster.split(parent, boundary) catch _ {
      panic("it was rehearsed")
    }
    :merge(one, other) => @cluster.merge(one, other) catch _ { panic("it was rehearsed") }
    :hide(log) => @network.hide(log)
    :unhide(log) => @network.unhide(log)
    :crash(id) => @cluster.crash(id)
    :restart(id) => @cluster.restart(id)
    :disconnect(id) => @network.disconnect(id)
    // Reconnecting tells the reader that it has come back, and comebacks can cost it its share. So
    // one that was never cut off has to be left alone.
    :reconnect(id) => if @network.disconnected.has(id) {
      @network.reconnect(id)
      @cluster.reconnect(id)
    }
    :pause_fetches => @network.pause_fetches()
    :resume_fetches => @network.resume_fetches()
    :show => {}
  }
}

fn Simulation.do_task(edit self, task: Task) {
  first_new = @cluster.sent_count
  match task {
    :publish_next => {
      next = @planned[@cluster.feed.edit_count]
      @cluster.publish(next.page, next.summary)
      @schedule_next_edit()
    }
    :tick(id) => {
      @cluster.tick(id)
      @schedule(@now() + tick_interval, :tick(id))
    }
    :deliver(id) => @deliver(id)
    :discard(id) => @cluster.discard(id)
  }

  for id in first_new..@cluster.sent_count { @post(id) }
}

fn Simulation.post(edit self, id: MessageId) {
  delays = @network.delays(@cluster.in_flight[id].reader)
  for delay in delays { @schedule(@now() + delay, :deliver(id)) }
  @schedule(@now() + (delays.last() else 0s), :discard(id))
}

fn Simulation.deliver(edit self, id: MessageId) {
  message = @cluster.in_flight[id]
  reader = message.reader
  if @network.disconnected.has(reader) { return }
  if @network.are_fetches_paused and message.body is :request(:fetch(_, _)) { return }

  left_out = if message.body is :request(:list(_)) {
    @network.left_out(@cluster.feed)
  } else {
    Set()
  }

  bookmark = lease_at_stake(message.body).map(log => Bookmark(@cluster.store, log))
  @cluster.deliver(id, left_out)

  before = bookmark else return
  for change in before.changes_in(@cluster.store) {
    @events.push(Event { at: @now(), reader, log: before.log, change })
  }
}

fn lease_at_stake(body: Body) -> LogId? {
  match body {
    :request(:claim_lease(log, _)) => log
    :request(:save(batch)) => batch.log
    :request(:save_fetch(fetch)) => fetch.log
    else => none
  }
}

fn Simulation.schedule_next_edit(edit self) {
  if @planned.get(@cluster.feed.edit_count)?.at is some(at) { @schedule(at, :publish_next) }
}

fn Simulation.schedule(edit self, at: Duration, task: Task) {
  @agenda.push(Scheduled { at, order: @scheduled_count, task }, is_earlier)
  @scheduled_count += 1
}
