import cli
import io
import system
import ./edits
import ./limits { Delay, Length, Readers, Wait }
import ./lines { BadLine }
import ./network { Faults, Percent }
import ./promises
import ./report { Plan }
import ./script
import ./settings { Count, Settings }

// Simulates readers that follow a change feed as its logs split and merge.
data Options {
  edits: cli.File,          // lines such as: 1.5s Moon landing | fix the date (no later than 30d)
  script: cli.File,         // lines such as: 4s split all at M into early late (no later than 30d)
  readers: Readers = 3,     // how many readers there are, named r1, r2 and so on (at most 1,000)
  batch: Count = 10,        // the most edits that one read returns, or pages that one fetch does
  retention: Length = 24h,  // how long the feed keeps an edit
  delay: Delay = 100ms,     // the longest that a message takes (at most 1h)
  loss: Percent = 5,        // the percentage of messages that are lost
  repeats: Percent = 5,     // the percentage of messages that arrive twice
  lag: Wait = 2s,           // how far out of date a listing can be (at most 30d)
  omit: Percent = 25,       // the percentage of logs that each listing leaves out
  seed: Int = 1,            // chooses the faults
  // after the last line, give up when nothing has moved for this long (at most 30d)
  patience: Wait = 2m,
  applied: Bool,  // print each edit as it's applied, skipped or refreshed
  repair: Bool,   // after a gap, fetch the log's pages afresh and jump ahead
}

Options is cli.Cli { edits as "EDITS", script as "SCRIPT" }

// A value that's too large to hold is refused in the same words as any other that's past its limit.
fn with_limit_named(take e: cli.Error) -> cli.Error {
  position = e.position else return e
  argument: Str = Env.args()[position]
  value = argument.strip_prefix("{e.name}=") else argument
  limits.refusal_of_huge(e.name.unquoted(), value) else e
}

data BadInput { message: Text }

fn read_input<T: Owned>(file: cli.File, parse: fn(Str) -> T fails BadLine) -> T {
  text = io.read_text(file.path()) catch e { fail BadInput { message: "{e}" } }
  parse(text) catch e {
    fail BadInput { message: "{file.text()}:{e.number}: {e.problem}" }
  }
}

fn read_plan(options: Options) -> Plan {
  claim if succeeds { has_every_option(result, options) }

  // The plan has all the edits that were parsed, and no others.
  claim if succeeds {
    any edits.parse(_) returned parsed { parsed == result.edits }
  }

  reader_count = options.readers
  Options { delay, loss, repeats, lag, retention, seed, .. } = options
  faults = Faults { delay, loss, repeats, lag, omissions: options.omit }
  Plan {
    settings: Settings {
      reader_count,
      batch_size: options.batch,
      retention,
      faults,
      seed,
      repairs_gaps: options.repair,
    },
    edits: read_input(options.edits, text => edits.parse(text)),
    script: read_input(options.script, text => script.parse(text, reader_count)),
    patience: options.patience,
    lists_edits: options.applied,
  }
}

spec fn has_every_option(plan: Plan, options: Options) -> Bool {
  faults = plan.settings.faults
  plan.settings.reader_count == options.readers
    and plan.settings.batch_size == options.batch
    and plan.settings.retention == options.retention
    and faults.delay == options.delay
    and faults.loss == options.loss
    and faults.repeats == options.repeats
    and faults.lag == options.lag
    and faults.omissions == options.omit
    and plan.settings.seed == options.seed
    and plan.settings.repairs_gaps == options.repair
    and plan.patience == options.patience
    and plan.lists_edits == options.applied
}

spec fn is_within_limits(plan: Plan) -> Bool {
  (every planned in plan.edits { planned.at <= 24h * 30 })
    and (every step in plan.script.steps { step.at <= 24h * 30 })
    and plan.settings.reader_count <= 1000
    and plan.settings.faults.delay <= 1h
    and plan.settings.faults.lag <= 24h * 30
    and plan.patience <= 24h * 30
}

fn main() -> u8 {
  // Apart from --help, it exits with 0 only if every edit that it read has been applied.
  claim if result == 0 and not cli.report called {
    any read_plan(_) returned given {
      any report.play(_) returned played {
        promises.all_are_applied(given.edits, played.run.cluster.store)
      }
    }
  }

  // It exits with 4 only if the readers caught up through a gap, and then no page is stale.
  claim if result == 4 {
    any report.play(_) returned played {
      played.run.is_caught_up()
        and not played.run.cluster.store.gaps.is_empty()
        and promises.no_page_is_stale(played.run.cluster.feed, played.run.cluster.store)
    }
  }

  // No run begins with a time or an option that's past its limit.
  claim before report.play(given) { is_within_limits(given) }

  options = cli.read<Options>("follow") catch e { return cli.report(with_limit_named(e)) }
  plan = read_plan(options) catch e {
    return io.report(2, "follow: {system.unquoted_line(e.message)}")
  }

  // The report is kept whole. Taking it apart would spend time on freeing the run, just to exit.
  ending = report.play(plan)
  io.with_stdout(add => add(ending.text)) catch e {
    return io.report(3, "follow: the output is incomplete: {e}")
  }

  match ending.outcome {
    :complete => 0
    :incomplete => 1
    :repaired => 4
  }
}
