// Tries the rules on fit workers and stuck pairs, on scripts that are drawn from a seed. A bad link
// makes a worker unfit, and so does a lack of slots, with or without `patience`.
import /src/harness/pairs { could_take, feeds_for, has_both, has_either }
import /src/harness/runs { Run, Seen }
import /src/harness/scripts { Scale, draw_each_kind, draw_patient_script, draw_script }
import /src/lists { indexes }
import /src/output
import /src/protocol { Node }
import /src/script { Loss, Script }
import /src/share { Limits }
import /src/telescope { Pair, all_pairs }

// Shows `check` each interval, with each worker that's still running at its end.
fn check_each_worker(script: Script, check: fn(Seen, Int)) {
  for seen in Run(script) {
    for worker in seen.running { check(seen, worker) }
  }
}

// Whether a worker has a bad link to this antenna, which isn't dead as far as these know.
fn is_cut(seen: Seen, heard: [Int], worker: Int, antenna: Int) -> Bool {
  link = Node.antenna(antenna)
  seen.bad_links[worker].has(link)
    and (heard.count(peer => seen.bad_links[peer].has(link)) < 2
      or heard.any(peer => seen.last.arrived[peer].has(antenna)))
}

fn is_fit(seen: Seen, heard: [Int], worker: Int, pair: Pair) -> Bool {
  not seen.bad_links[worker].has(:collector)
    and not has_either(seen.last_slotless[worker], pair)
    and not is_cut(seen, heard, worker, pair.low)
    and not is_cut(seen, heard, worker, pair.high)
}

// The holder that comes first among these workers.
fn keeper_of(seen: Seen, heard: [Int], pair: Pair) -> Int? {
  holders = heard.filter(peer => seen.since[peer].has(pair))
  holders.min_by(peer => (not is_fit(seen, heard, peer, pair), seen.since[peer][pair], peer))
}

fn expect_only_stuck_pairs_move(seen: Seen, worker: Int) {
  heard = seen.traffic.heard[worker].keys()
  held = seen.after[worker]
  for pair in all_pairs(seen.script.antennas) {
    keeper = keeper_of(seen, heard, pair) else continue
    if is_fit(seen, heard, keeper, pair) {
      expect held.has(pair) == (worker == keeper)
    } else if held.has(pair) {
      expect worker == keeper or is_fit(seen, heard, worker, pair)
    }
  }
}

test "whatever is lost, a pair moves only from unfit holders to a fit worker" (seed: Int) {
  check_each_worker(draw_each_kind(seed), expect_only_stuck_pairs_move)
}

fn expect_none_left_stuck(seen: Seen, worker: Int) {
  if not seen.is_agreed(worker) { return }
  heard = seen.traffic.heard[worker].keys()
  for pair in seen.before[worker] {
    holders = heard.filter(peer => seen.after[peer].has(pair))
    expect holders.size == 1
    if holders.any(holder => is_fit(seen, heard, holder, pair)) { continue }
    for peer in heard.filter(peer => is_fit(seen, heard, peer, pair)) {
      expect not could_take(seen.script.workers[peer], seen.after[peer], pair)
    }
  }
}

test "workers that heard the same drop no pair, and leave none stuck that could move" (seed: Int) {
  check_each_worker(draw_each_kind(seed), expect_none_left_stuck)
}

test "those rules hold where pair limits leave room for only a few moves at a time" (seed: Int) {
  antennas = 8 + seed.floor_mod(13)
  workers = 3 + seed.floor_mod(5)
  limits = Limits {
    feeds: antennas - each(0, 2, 4),
    pairs: (antennas * (antennas - 1) / 2 + 1).ceil_div(workers),
  }

  var script = Script {
    antennas,
    workers: List.filled(workers, limits),
    intervals: 4,
    samples: 1,
    seed,
    patience: 1,
  }

  script.losses.push(Loss { step: :samples, chance: 15 })
  check_each_worker(script, (seen, worker) => {
    expect_only_stuck_pairs_move(seen, worker)
    expect_none_left_stuck(seen, worker)
  })
}

test "an orphan goes first to a worker that got both feeds, and then to a fit one" (seed: Int) {
  check_each_worker(draw_each_kind(seed), (seen, worker) => {
    if not seen.is_agreed(worker) { return }
    heard = seen.traffic.heard[worker].keys()
    for pair in seen.after[worker] {
      if heard.any(peer => seen.since[peer].has(pair)) { continue }
      may_receive = has_both(seen.last.feeds[worker], pair)
        and not is_cut(seen, heard, worker, pair.low)
        and not is_cut(seen, heard, worker, pair.high)
      for peer in heard {
        is_fitter = is_fit(seen, heard, peer, pair) and not is_fit(seen, heard, worker, pair)
        got_both = has_both(seen.last.arrived[peer], pair)
        comes_first = if may_receive { got_both and is_fitter } else { got_both or is_fitter }
        if not comes_first { continue }
        expect not could_take(seen.script.workers[peer], seen.held_either(peer), pair)
      }
    }
  })
}

test "a worker's pairs get their feeds, and its bad links get the slots that are left" (seed: Int) {
  var script = draw_patient_script(seed, each(Scale.all))
  script.losses.retain(loss => loss.step is some(:roll_call | :samples | :report))
  check_each_worker(script, (seen, worker) => {
    needed = feeds_for(seen.after[worker])
    watched =
      seen.bad_links[worker].filter_map(node => if node is :antenna(id) { Int(id) } else { none })
    wanted = needed.union(Set.of(watched))
    sent = seen.traffic.feeds[worker]
    expect sent.has_all(needed) and wanted.has_all(sent)
    expect sent.size == min(wanted.size, script.workers[worker].feeds)
  })
}

test "until a link turns bad, a run prints what it does with no patience" (seed: Int) {
  plain = draw_script(seed, each(Scale.all))
  script = Script { ..plain, patience: 1 + seed.floor_mod(6) }
  var plain_run = Run(plain), running = indexes(script.workers.size)
  for seen in Run(script) {
    if running.any(worker => not seen.bad_links[worker].is_empty()) { return }
    without = plain_run.next() else panic("both runs have as many intervals")
    expect seen.traffic.feeds == without.traffic.feeds
    expect output.describe_interval(script, seen.interval, seen.collector, false)
      == output.describe_interval(plain, seen.interval, without.collector, false)
    running = seen.running
  }
}
