// The simulated network: when each message arrives, if it does, and what each listing leaves out.
import random
import ./feed { Feed, LogId }
import ./leases { ReaderId }

pub type Percent = Int where 0 <= it <= 100

pub data Faults {
  delay: Duration = 0s,  // A message takes up to this long.
  loss: Percent = 0,
  repeats: Percent = 0,
  lag: Duration = 0s,  // A listing shows the feed as it was up to this long ago.
  omissions: Percent = 0,
} where delay >= 0s, lag >= 0s

pub type Network {
  pub readonly faults: Faults,
  pub readonly disconnected: Set<ReaderId> = Set(),
  pub readonly hidden: Set<LogId> = Set(),
  pub readonly are_fetches_paused: Bool = false,
  rng: random.Rng,
}

pub fn Network.new(faults: Faults, seed: Int) -> Network {
  Network { faults, rng: random.new(seed) }
}

pub fn Network.disconnect(edit self, reader: ReaderId) { _ = @disconnected.add(reader) }
pub fn Network.reconnect(edit self, reader: ReaderId) { _ = @disconnected.swap_remove(reader) }
pub fn Network.hide(edit self, log: LogId) { _ = @hidden.add(log) }
pub fn Network.unhide(edit self, log: LogId) { _ = @hidden.swap_remove(log) }
pub fn Network.pause_fetches(edit self) { @are_fetches_paused = true }
pub fn Network.resume_fetches(edit self) { @are_fetches_paused = false }

// How long each copy of a message to or from this reader takes, quickest first. A lost one has
// none.
pub fn Network.delays(edit self, reader: ReaderId) -> List<Duration> {
  if @disconnected.has(reader) or @happens(@faults.loss) { return [] }
  copies = if @happens(@faults.repeats) { 2 } else { 1 }
  List.filled_by(copies, _ => @up_to(@faults.delay)).sorted()
}

// The logs that are missing from a listing that's made now.
pub fn Network.left_out(edit self, source: Feed) -> Set<LogId> {
  as_of = source.now - @up_to(@faults.lag)
  var missing = copy @hidden
  for id, log in source.logs {
    if log.opened_at > as_of or @happens(@faults.omissions) { missing.add(id) }
  }

  missing
}

fn Network.happens(edit self, chance: Percent) -> Bool { @rng.below(100) < chance }

fn Network.up_to(edit self, longest: Duration) -> Duration {
  @rng.between(0, longest.micros()) * 1us
}
