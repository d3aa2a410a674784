// How the feed, the readers and the network are set up. Each takes what it needs from here.
import ./network { Faults }

pub type Count = Int where it >= 1

pub data Settings {
  reader_count: Count,
  batch_size: Count,
  retention: Duration,
  repairs_gaps: Bool = false,
  faults: Faults = Faults {},
  seed: Int = 1,
}
