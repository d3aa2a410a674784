import ./network { Faults }
import ./script
import ./simulation { Settings, Simulation }

// The status of each log after the script's last line, with two readers and a perfect network.
fn statuses_after(text: Str) -> List<Status> {
  settings = Settings { reader_count: 2, batch_size: 3, retention: 1h, faults: Faults {}, seed: 1 }
  var run = Simulation(settings, [])
  for step in script.parse(text, 2).steps {
    run.run_to(step.at)
    run.perform(step.action)
  }

  List.filled_by(run.cluster.feed.logs.size, log => of_log(run.cluster, run.network, log))
}

fn held_by(reader: ReaderId, outage: Outage? = none) -> Status { :held(Holder { reader, outage }) }

const halves = "0s split all at M into a m\n"

test "a merged log is blocked by just the parents that aren't finished" {
  merged = halves + "5s crash r2\n5s merge a m into whole\n"
  expect statuses_after(merged)[3] == :waiting([:parent(1), :parent(2), :unlisted])
  expect statuses_after(merged + "7s show")
    == [:finished, :finished, held_by(1, :crashed), :waiting([:parent(2)])]
  expect statuses_after(merged + "15s show") == [:finished, :finished, :finished, held_by(0)]
}

test "a hidden log blocks itself and its children, unless a reader had seen it already" {
  expect statuses_after(halves + "0s hide a\n0s merge a m into whole\n9s show")
    == [:finished, :waiting([:hidden]), :finished, :waiting([:parent(1)])]
  expect statuses_after(halves + "1s hide a\n9s show")[1] == held_by(0)
}

test "a log that's ready can still be held up by its reader" {
  expect statuses_after("300ms show") == [:waiting([])]
  expect statuses_after("800ms crash r1\n3s show")
    == [:unclaimed(Holder { reader: 0, outage: :crashed })]
  expect statuses_after("3s disconnect r1") == [held_by(0, :disconnected)]
  expect statuses_after("0s crash r1\n0s disconnect r2\n9s show") == [:waiting([:no_readers])]
}
