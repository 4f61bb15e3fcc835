// Draws scripts of crashes, restarts and losses from a seed.
import random
import /src/protocol { Node, Step }
import /src/script { Crash, Loss, Restart, Script }
import /src/share { Limits }
import /src/telescope { Interval }

// In a small array, the failures often meet. A large one reaches the larger finite planes. In a
// cramped one, a feed that can't be stopped soon takes a slot that's needed.
pub table Scale | antennas: (Int, Int) | workers: (Int, Int) | most_feeds: Int {
  small         | (2, 10)              | (1, 8)              | 10
  large         | (11, 48)             | (9, 32)             | 48
  cramped       | (4, 7)               | (6, 14)             | 4
}

const stormy_intervals = 6

fn draw_between(edit rng: random.Rng, range: (Int, Int)) -> Int {
  range.0 + rng.below(range.1 - range.0 + 1)
}

fn draw_node(edit rng: random.Rng, script: Script) -> Node? {
  match rng.below(8) {
    0..=2 => none
    3..=5 => :worker(rng.below(script.workers.size))
    6 => :antenna(rng.below(script.antennas))
    else => :collector
  }
}

fn draw_step(edit rng: random.Rng) -> Step { Step.all[rng.below(Step.all.size)] }

// Crashes and restarts come at any time, and losses only in the stormy intervals, which three calm
// ones follow.
pub fn draw_script(seed: Int, scale: Scale) -> Script {
  var rng = random.new(seed)
  antennas = draw_between(edit rng, scale.antennas)
  workers = List.filled_by(draw_between(edit rng, scale.workers), _ => Limits {
    feeds: 2 + rng.below(min(antennas, scale.most_feeds) - 1),
    pairs: if rng.below(2) == 0 { antennas * antennas } else { rng.below(2 * antennas) },
  })

  var script = Script { antennas, workers, intervals: stormy_intervals + 3, samples: 3, seed }
  for worker in 0..workers.size {
    if rng.below(3) > 0 { continue }
    interval = 1 + rng.below(script.intervals)
    script.crashes.push(Crash { worker, interval, step: draw_step(edit rng) })
  }

  for _ in 0..rng.below(8) {
    first = 1 + rng.below(stormy_intervals)
    loss = Loss {
      step: if rng.below(3) == 0 { none } else { draw_step(edit rng) },
      from: draw_node(edit rng, script),
      to: draw_node(edit rng, script),
      intervals: (first, min(first + rng.below(3), stormy_intervals)),
      chance: min(30 + rng.below(120), 100),
    }

    script.losses.push(loss)
  }

  if rng.below(2) == 0 { script.losses.append(draw_false_alarm(edit rng, script)) }

  // Some samples go missing as a worker crashes, so its heirs differ in what reached them.
  if rng.choice(script.crashes) is some(crash) and crash.interval <= stormy_intervals {
    intervals = (max(crash.interval - 1, 1), crash.interval)
    script.losses.push(Loss { step: :samples, intervals, chance: 20 })
  }

  if rng.below(2) == 0 { draw_restarts(edit rng, edit script) }
  script
}

// Restarts most of the crashed workers. Some then have trouble stopping their old feeds.
fn draw_restarts(edit rng: random.Rng, edit script: Script) {
  for crash in script.crashes {
    if crash.interval == script.intervals or rng.below(4) == 0 { continue }
    interval = min(crash.interval + 1 + rng.below(3), script.intervals)
    script.restarts.push(Restart { worker: crash.worker, interval })
    if interval > stormy_intervals or rng.below(2) == 0 { continue }
    worker = Node.worker(crash.worker)
    loss = if rng.below(2) == 0 { Loss { from: worker } } else { Loss { to: worker } }
    intervals = (interval, draw_between(edit rng, (interval, stormy_intervals)))
    script.losses.push(Loss {
      ..loss,
      step: :unsubscribe,
      intervals,
      chance: 40 + 30 * rng.below(3),
    })
  }
}

// The same, with a patience, and with links that fail for long enough to turn bad.
pub fn draw_patient_script(seed: Int, scale: Scale) -> Script {
  var script = draw_script(seed, scale), rng = random.stream(seed, 2)
  script.patience = 1 + rng.below(2)
  for _ in 0..1 + rng.below(5) {
    worker = Node.worker(rng.below(script.workers.size))
    antenna = Node.antenna(rng.below(min(script.antennas, 4)))
    loss = match rng.below(6) {
      0 => Loss { from: worker, to: :collector }
      1 => Loss { from: :collector, to: worker }
      2 => Loss { from: antenna, to: worker }
      3 => Loss { step: :samples, from: antenna, to: worker }
      4 => Loss { step: :samples, to: worker, chance: 50 }
      else => Loss { from: antenna }
    }

    first = 1 + rng.below(3)
    last = draw_between(edit rng, (first + 1, stormy_intervals))
    script.losses.push(Loss { ..loss, intervals: (first, last) })
  }

  script
}

// Has a test try each scale, without a patience and with one.
pub fn draw_each_kind(seed: Int) -> Script {
  scale = each(Scale.all)
  if each(false, true) { draw_patient_script(seed, scale) } else { draw_script(seed, scale) }
}

// A worker takes the others for dead and inherits from them. When it gives those pairs back, it
// can't stop their feeds. Losses that are drawn one by one hardly ever line up like this.
fn draw_false_alarm(edit rng: random.Rng, script: Script) -> List<Loss> {
  worker = Node.worker(rng.below(script.workers.size))
  first = 1 + rng.below(stormy_intervals - 1)
  [
    Loss { step: :roll_call, to: worker, intervals: (first, first) },
    Loss { step: :unsubscribe, from: worker, intervals: (first + 1, stormy_intervals) },
  ]
}

// A fault of one worker that never ends.
pub type Fault =
  | deaf                // It hears no roll call.
  | cannot_unsubscribe  // It misses one roll call, and from then on can't stop a feed.

// Gives some workers a fault from the `first` interval on, in place of the script's other losses.
pub fn draw_faults(edit script: Script, first: Interval) -> Map<Int, Fault> {
  var rng = random.stream(script.seed, 1), faults = Map<Int, Fault>()
  script.losses.clear()
  for id in 0..script.workers.size {
    worker = Node.worker(id)
    lasting = (first, script.intervals)
    match rng.below(6) {
      0 => {
        faults[id] = :deaf
        script.losses.push(Loss { step: :roll_call, to: worker, intervals: lasting })
      }
      1 => {
        faults[id] = :cannot_unsubscribe
        script.losses.push(Loss { step: :roll_call, to: worker, intervals: (first, first) })
        script.losses.push(Loss { step: :unsubscribe, from: worker, intervals: lasting })
      }
      else => {}
    }
  }

  faults
}

// Writes a script as an operator would. Drawn scripts have no signals.
pub fn write_script(script: Script) -> Text {
  var text = "antennas {script.antennas}\nintervals {script.intervals}\n"
  text.add("samples {script.samples}\nseed {script.seed}\n")
  if script.patience is some(patience) { text.add("patience {patience}\n") }
  for limits in script.workers {
    text.add("workers 1 feeds {limits.feeds} pairs {limits.pairs}\n")
  }

  for crash in script.crashes {
    text.add("crash worker {crash.worker} in {crash.interval} before {crash.step.word}\n")
  }

  for restart in script.restarts {
    text.add("restart worker {restart.worker} in {restart.interval}\n")
  }

  for loss in script.losses {
    text.add("lose")
    if loss.step is some(step) { text.add(" {step.word}") }
    if loss.from is some(node) { text.add(" from {node.label()}") }
    if loss.to is some(node) { text.add(" to {node.label()}") }
    if loss.intervals is some((first, last)) { text.add(" in {first}..{last}") }
    text.add(" chance {loss.chance}")
    if loss.at_most is some(count) { text.add(" at-most {count}") }
    text.add("\n")
  }

  text
}
