// Tries the rules for restarts on scripts that are drawn from a seed. The other drawn tests have
// restarts in their scripts too.
import ./output
import ./script { Restart, Script }
import ./simulation { Simulation }
import ./storms { could_take, draw_each_kind, feeds_for, holdings, observe }
import ./telescope { Interval, all_pairs }

// Runs one interval, and returns what `--trace` would print.
fn trace_lines(edit simulation: Simulation, script: Script, interval: Interval) -> List<Text> {
  var lines = List<Text>()
  simulation.run(interval, sent => lines.push(output.describe_message(interval, sent)))
  lines + [output.describe_interval(script, interval, simulation.collector, false)]
}

test "until the first restart, a run prints what it does with none" (seed: Int) {
  script = draw_each_kind(seed)
  first = script.restarts.map(restart => restart.interval).min() else return
  plain = Script { ..script, restarts: [] }
  var with_restarts = Simulation(script), without = Simulation(plain)
  for interval in 1..first {
    expect trace_lines(edit with_restarts, script, interval)
      == trace_lines(edit without, plain, interval)
  }
}

test "in a calm interval, a restarted worker sums all that's left and that it has room for" (
  seed: Int,
) {
  script = draw_each_kind(seed)
  if script.restarts.is_empty() { return }
  var simulation = Simulation(script)
  for interval in 1..=script.intervals {
    traffic = observe(edit simulation, script, interval)
    if not traffic.is_calm { continue }
    held = holdings(simulation)
    gaps = all_pairs(script.antennas).filter(pair => not traffic.summed.has(pair))
    for restart in script.restarts.filter(restart => restart.interval <= interval) {
      pairs = held[restart.worker]
      expect traffic.receipted.has(restart.worker)
      expect pairs.all(pair => traffic.summed.has(pair))
      expect not gaps.any(pair => could_take(script.workers[restart.worker], pairs, pair))
      if restart.interval == interval { expect traffic.feeds[restart.worker] == feeds_for(pairs) }
    }
  }
}
