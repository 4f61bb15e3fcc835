// Tries the rules for restarts on scripts that are drawn from a seed. The other drawn tests have
// restarts in their scripts too.
import random
import /src/collector { Collector }
import /src/harness/pairs { could_take, feeds_for }
import /src/harness/runs { Run }
import /src/harness/scripts { Scale, draw_each_kind, draw_script }
import /src/output
import /src/protocol { Step }
import /src/script { Crash, Restart, Script }
import /src/share { Limits }
import /src/simulation { Simulation }
import /src/telescope { Interval, all_pairs }

// Runs one interval, and returns what `--trace` would print.
fn trace_lines(edit simulation: Simulation, script: Script, interval: Interval) -> List<Text> {
  var lines = List<Text>()
  simulation.run(interval, sent => lines.push(output.describe_message(interval, sent)))
  lines + [output.describe_interval(script, interval, simulation.collector, false)]
}

test "until the first restart, a run prints what it does with none" (seed: Int) {
  script = draw_each_kind(seed)
  first = script.restarts.map(restart => restart.interval).min() else return
  plain = Script { ..script, restarts: [] }
  var with_restarts = Simulation(script), without = Simulation(plain)
  for interval in 1..first {
    expect trace_lines(edit with_restarts, script, interval)
      == trace_lines(edit without, plain, interval)
  }
}

test "in a calm interval, a restarted worker sums all that's left and that it has room for" (
  seed: Int,
) {
  script = draw_each_kind(seed)
  if script.restarts.is_empty() { return }
  for seen in Run(script) {
    traffic = seen.traffic
    if not traffic.is_calm { continue }
    gaps = all_pairs(script.antennas).filter(pair => not traffic.summed.has(pair))
    for restart in script.restarts.filter(restart => restart.interval <= seen.interval) {
      pairs = seen.after[restart.worker]
      expect traffic.receipted.has(restart.worker)
      expect pairs.all(pair => traffic.summed.has(pair))
      expect not gaps.any(pair => could_take(script.workers[restart.worker], pairs, pair))
      if restart.interval == seen.interval {
        expect traffic.feeds[restart.worker] == feeds_for(pairs)
      }
    }
  }
}

fn covers_all(collector: Collector, script: Script) -> Bool {
  collector.lines(script.antennas).all(line => line.outcome is :sum(_, _))
}

// A script with no faults, whose workers differ and only just cover every pair in a first division.
fn draw_tight_script(seed: Int) -> Script {
  drawn = draw_script(seed, each(Scale.all))
  var script = Script { antennas: drawn.antennas, workers: drawn.workers, intervals: 5, samples: 1 }
  for edit limits in script.workers { limits.feeds = limits.feeds % 3 }
  loop {
    var simulation = Simulation(script)
    simulation.run(1, _ => {})
    if covers_all(simulation.collector, script) { return script }
    for edit limits in script.workers {
      limits = Limits { feeds: limits.feeds + 1, pairs: limits.pairs + limits.feeds }
    }
  }
}

test "restarting together covers all that the first division did, and moves no pair" (seed: Int) {
  var script = draw_tight_script(seed), rng = random.stream(seed, 3)
  script.patience = if rng.below(2) == 0 { none } else { 1 }
  odds = 1 + rng.below(4)
  for worker in 0..script.workers.size {
    if rng.below(5) >= odds { continue }
    interval = 1 + rng.below(3)

    // Every worker is at the first roll call.
    steps = Step.all[if interval == 1 { 1 } else { 0 }..]
    script.crashes.push(Crash { worker, interval, step: steps[rng.below(steps.size)] })
    script.restarts.push(Restart { worker, interval: 4 })
  }

  for seen in Run(script) {
    if seen.interval < 4 { continue }
    expect covers_all(seen.collector, script)
    for worker, pairs in seen.after { expect pairs.has_all(seen.before[worker]) }
  }
}
