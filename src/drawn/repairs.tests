// Tries the rules on who keeps a pair and who inherits one, on scripts that are drawn from a seed.
import /src/harness/links { start_of }
import /src/harness/pairs { could_take, has_both, has_either }
import /src/harness/runs { Run }
import /src/harness/scripts { Scale, draw_each_kind, draw_faults, draw_script }
import /src/script { Script }
import /src/telescope { all_pairs }

test "one calm interval repairs everything that there's room for" (seed: Int) {
  script = draw_each_kind(seed)
  for seen in Run(script) {
    if not seen.traffic.is_calm { continue }
    expect seen.collector.duplicates == 0
    for line in seen.lines() {
      holders = seen.after.count(pairs => pairs.has(line.pair))
      expect holders == if line.outcome is :sum(_, _) { 1 } else { 0 }
      if holders > 0 { continue }
      for worker in seen.running {
        expect not could_take(script.workers[worker], seen.after[worker], line.pair)
      }
    }
  }
}

test "survivors keep their pairs, and orphans go first to those with both feeds" (seed: Int) {
  script = Script { ..draw_script(seed, each(Scale.all)), losses: [] }
  for seen in Run(script) {
    if not seen.traffic.is_calm { continue }
    feeds = seen.last.feeds
    for worker in seen.running {
      expect seen.after[worker].has_all(seen.before[worker])

      // This leaves out the pairs that needed a new feed, which mustn't have taken the room first.
      free = seen.after[worker].filter(pair => has_both(feeds[worker], pair))
      if free.size == script.workers[worker].pairs { continue }
      for line in seen.lines() {
        if not has_both(feeds[worker], line.pair) { continue }
        expect line.outcome is :sum(_, heir) and has_both(feeds[heir], line.pair)
      }
    }
  }
}

test "whatever is lost, a pair stays with the longest holder of those that hear each other" (
  seed: Int,
) {
  script = draw_script(seed, each(Scale.all))
  for seen in Run(script) {
    for worker in seen.running {
      heard = seen.traffic.heard[worker].keys()
      for pair in all_pairs(script.antennas) {
        // A holder that lacked a slot is unfit. fitness.tests has the rules for those.
        holders = heard.filter(peer => {
          seen.before[peer].has(pair) and not has_either(seen.last_slotless[peer], pair)
        })

        if holders.min_by(peer => (seen.since[peer][pair], peer)) is some(senior) {
          expect seen.after[worker].has(pair) == (worker == senior)
        }
      }
    }
  }
}

test "whatever is lost, orphans go first to those that got both feeds" (seed: Int) {
  script = draw_script(seed, each(Scale.all))
  for seen in Run(script) {
    last = seen.last
    after = seen.after
    for worker, limits in script.workers {
      if not seen.is_agreed(worker) { continue }
      heard = seen.traffic.heard[worker].keys()
      held = seen.held_before(heard)

      // This leaves out the orphans that needed a new feed, which mustn't have taken the room
      // first.
      early = after[worker].filter(pair => held.has(pair) or has_both(last.feeds[worker], pair))
      for pair in all_pairs(script.antennas) {
        if held.has(pair) or not has_both(last.arrived[worker], pair) { continue }
        expect heard.any(heir => after[heir].has(pair) and has_both(last.feeds[heir], pair))
          or not could_take(limits, early, pair)
        expect heard.any(heir => after[heir].has(pair) and has_both(last.arrived[heir], pair))
          or not could_take(limits, after[worker], pair)
      }
    }
  }
}

test "others' lasting faults don't keep an orphan from a sound worker with room" (seed: Int) {
  var script = draw_script(seed, each(Scale.all))
  first = 1 + seed.floor_mod(2)
  faults = draw_faults(edit script, first)
  for seen in Run(script) {
    now = seen.interval
    crashes = script.crashes.filter(crash => crash.interval == now)
    if crashes.any(crash => crash.step is not :roll_call) { continue }

    // A fault doesn't show at the first roll call that it affects, or at the first after a restart.
    if now == first or faults.any((id, _) => start_of(script, id, now) == now) { continue }

    held = seen.held_before(seen.running)
    deaf = seen.running.filter(id => faults.get(id) == :deaf)
    for pair in all_pairs(script.antennas) {
      if held.has(pair) or seen.traffic.summed.has(pair) { continue }

      // The spec gives an orphan first to a worker that receives both feeds, even a deaf one.
      if deaf.any(id => has_both(seen.last.arrived[id], pair)) { continue }
      for worker in seen.running.filter(id => not faults.has(id)) {
        expect not could_take(script.workers[worker], seen.held_either(worker), pair)
      }
    }
  }
}
