// How the tests of several modules set up a run, and play a script in it.
import ./audit
import ./edits { PlannedEdit }
import ./script { Step }
import ./settings { Settings }
import ./simulation { Simulation }

// Two readers on a perfect network, with a retention that outlasts the tests' scripts.
pub const calm = Settings { reader_count: 2, batch_size: 3, retention: 1h }

// Runs up to the step's time, checks the spec's rules, and takes the step.
pub fn play_step(edit run: Simulation, step: Step) {
  run.run_to(step.at)
  audit.expect_rules_hold(run.cluster)
  run.perform(step.action)
}

// The run as it stands just after the script's last line.
pub fn after_script(settings: Settings, take planned: List<PlannedEdit>, text: Str) -> Simulation {
  var run = Simulation(settings, planned)
  for step in script.parse(text, settings.reader_count).steps { play_step(edit run, step) }
  run
}
