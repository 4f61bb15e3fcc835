// Tries the rules for restarts on scripts that are drawn from a seed. The other drawn tests have
// restarts in their scripts too.
import random
import ./harness/pairs { could_take, feeds_for, holdings }
import ./harness/scripts { Scale, draw_each_kind, draw_script }
import ./harness/traffic { observe }
import ./output
import ./protocol { Step }
import ./script { Crash, Restart, Script }
import ./share { Limits }
import ./simulation { Simulation }
import ./telescope { Interval, all_pairs }

// Runs one interval, and returns what `--trace` would print.
fn trace_lines(edit simulation: Simulation, script: Script, interval: Interval) -> List<Text> {
  var lines = List<Text>()
  simulation.run(interval, sent => lines.push(output.describe_message(interval, sent)))
  lines + [output.describe_interval(script, interval, simulation.collector, false)]
}

test "until the first restart, a run prints what it does with none" (seed: Int) {
  script = draw_each_kind(seed)
  first = script.restarts.map(restart => restart.interval).min() else return
  plain = Script { ..script, restarts: [] }
  var with_restarts = Simulation(script), without = Simulation(plain)
  for interval in 1..first {
    expect trace_lines(edit with_restarts, script, interval)
      == trace_lines(edit without, plain, interval)
  }
}

test "in a calm interval, a restarted worker sums all that's left and that it has room for" (
  seed: Int,
) {
  script = draw_each_kind(seed)
  if script.restarts.is_empty() { return }
  var simulation = Simulation(script)
  for interval in 1..=script.intervals {
    traffic = observe(edit simulation, script, interval)
    if not traffic.is_calm { continue }
    held = holdings(simulation)
    gaps = all_pairs(script.antennas).filter(pair => not traffic.summed.has(pair))
    for restart in script.restarts.filter(restart => restart.interval <= interval) {
      pairs = held[restart.worker]
      expect traffic.receipted.has(restart.worker)
      expect pairs.all(pair => traffic.summed.has(pair))
      expect not gaps.any(pair => could_take(script.workers[restart.worker], pairs, pair))
      if restart.interval == interval { expect traffic.feeds[restart.worker] == feeds_for(pairs) }
    }
  }
}

fn covers_all(simulation: Simulation, script: Script) -> Bool {
  simulation.collector.lines(script.antennas).all(line => line.outcome is :sum(_, _))
}

// A script with no faults, whose workers differ and only just cover every pair in a first division.
fn draw_tight_script(seed: Int) -> Script {
  drawn = draw_script(seed, each(Scale.all))
  var script = Script { antennas: drawn.antennas, workers: drawn.workers, intervals: 5, samples: 1 }
  for edit limits in script.workers { limits.feeds = limits.feeds % 3 }
  loop {
    var simulation = Simulation(script)
    simulation.run(1, _ => {})
    if covers_all(simulation, script) { return script }
    for edit limits in script.workers {
      limits = Limits { feeds: limits.feeds + 1, pairs: limits.pairs + limits.feeds }
    }
  }
}

test "restarting together covers all that the first division did, and moves no pair" (seed: Int) {
  var script = draw_tight_script(seed), rng = random.stream(seed, 3)
  script.patience = if rng.below(2) == 0 { none } else { 1 }
  odds = 1 + rng.below(4)
  for worker in 0..script.workers.size {
    if rng.below(5) >= odds { continue }
    interval = 1 + rng.below(3)

    // Every worker is at the first roll call.
    steps = Step.all[if interval == 1 { 1 } else { 0 }..]
    script.crashes.push(Crash { worker, interval, step: steps[rng.below(steps.size)] })
    script.restarts.push(Restart { worker, interval: 4 })
  }

  var simulation = Simulation(script)
  for interval in 1..=script.intervals {
    before = holdings(simulation)
    simulation.run(interval, _ => {})
    if interval < 4 { continue }
    expect covers_all(simulation, script)
    for worker, pairs in holdings(simulation) {
      expect Set.of(pairs).has_all(Set.of(before[worker]))
    }
  }
}
