// Reads a script. README.md describes its lines.
import ./protocol { Node, Step }
import ./script { Crash, Loss, Restart, Script }
import ./share { Limits }
import ./telescope { max_antennas, max_samples }
import ./words { ScriptError, Words, split_lines }

const max_workers_on_a_line = 1 << 16
const max_count = 1 << 56

pub fn parse(text: Str) -> Script {
  var script = Script { antennas: 2, workers: [] }
  var settings = Set<Text>(), events = List<Words>(), restarts = List<Words>()
  var lines = split_lines(text)
  for edit words in lines {
    command = words.peek() else panic("blank lines are left out")
    if command is "signal" | "crash" | "lose" {
      events.push(words)
      continue
    }

    if command == "restart" {
      restarts.push(words)
      continue
    }

    read_setting(edit script, edit words)
    words.finish()
    if command != "workers" and not settings.add(command) {
      fail words.error("\"{command}\" is given twice")
    }
  }

  if not settings.has("antennas") { fail missing("antennas") }
  if script.workers.is_empty() { fail missing("workers") }

  // These are read last, since they're checked against the settings, and restarts against crashes.
  events.append(restarts)
  for edit words in events {
    read_event(edit script, edit words)
    words.finish()
  }

  script
}

fn missing(command: Str) -> ScriptError {
  ScriptError { line: none, message: "the script has no \"{command}\" line" }
}

fn read_setting(edit script: Script, edit words: Words) {
  if words.accept("antennas") {
    script.antennas = words.number("a count", 2, max_antennas)
  } else if words.accept("intervals") {
    script.intervals = words.number("a count", 1, max_count)
  } else if words.accept("samples") {
    script.samples = words.number("a count", 1, max_samples)
  } else if words.accept("seed") {
    script.seed = words.number("a seed", Int.min_value(), Int.max_value())
  } else if words.accept("patience") {
    script.patience = words.number("a count", 1, Int.max_value())
  } else if words.accept("workers") {
    count = words.number("a count", 1, max_workers_on_a_line)
    words.keyword("feeds")
    feeds = words.number("a limit", 0, max_count)
    pairs = if words.accept("pairs") { words.number("a limit", 0, max_count) } else { max_count }
    script.workers.grow_by(count, Limits { feeds, pairs })
  } else {
    fail words.expected(
      "antennas, workers, intervals, samples, seed, patience, signal, crash, restart or lose"
    )
  }
}

fn read_event(edit script: Script, edit words: Words) {
  if words.accept("signal") {
    read_signal(edit script, edit words)
  } else if words.accept("crash") {
    read_crash(edit script, edit words)
  } else if words.accept("restart") {
    read_restart(edit script, edit words)
  } else {
    words.keyword("lose")
    script.losses.push(read_loss(script, edit words))
  }
}

fn read_signal(edit script: Script, edit words: Words) {
  antenna = words.number("an antenna", 0, script.antennas - 1)
  if script.signals.has(antenna) { fail words.error("antenna {antenna} already has a signal") }
  var signal = List<i16>()
  while signal.is_empty() or words.peek() is not none {
    signal.push(i16(words.number("a sample", -32_768, 32_767)))
  }

  script.signals[antenna] = signal
}

fn read_crash(edit script: Script, edit words: Words) {
  words.keyword("worker")
  worker = words.number("a worker", 0, script.workers.size - 1)
  if script.crashes.any(crash => crash.worker == worker) {
    fail words.error("worker {worker} already has a crash")
  }

  words.keyword("in")
  interval = words.number("an interval", 1, script.intervals)
  var step = Step.report
  if words.accept("before") {
    step = accept_step(edit words) else fail words.expected("a step ({step_words()})")
  }

  script.crashes.push(Crash { worker, interval, step })
}

fn read_restart(edit script: Script, edit words: Words) {
  words.keyword("worker")
  worker = words.number("a worker", 0, script.workers.size - 1)
  if script.restarts.any(restart => restart.worker == worker) {
    fail words.error("worker {worker} already has a restart")
  }

  words.keyword("in")
  interval = words.number("an interval", 1, script.intervals)
  if not script.crashes.any(crash => crash.worker == worker and crash.interval < interval) {
    fail words.error("worker {worker} has no crash before interval {interval}")
  }

  script.restarts.push(Restart { worker, interval })
}

fn read_loss(script: Script, edit words: Words) -> Loss {
  var loss = Loss { step: accept_step(edit words) }
  if words.accept("from") { loss.from = read_node(script, edit words) }
  if words.accept("to") { loss.to = read_node(script, edit words) }
  if words.accept("in") {
    loss.intervals = words.range("an interval", 1, script.intervals)
  }

  if words.accept("chance") { loss.chance = words.number("a percentage", 0, 100) }
  if words.accept("at-most") { loss.at_most = words.number("a count", 0, max_count) }
  if words.peek() is not none {
    fail words.expected("a step ({step_words()}), from, to, in, chance or at-most, in that order")
  }

  steps = Step.all.filter(step => loss.step is none or loss.step == step)
  if not steps.any(step => step.has_route(loss.from, loss.to)) {
    routes = steps.map(step => "\"{step.word}\" goes {step.route}")
    fail words.error("no such message is ever sent: {routes.join("; ")}")
  }

  loss
}

fn read_node(script: Script, edit words: Words) -> Node {
  if words.accept("worker") {
    return :worker(words.number("a worker", 0, script.workers.size - 1))
  }

  if words.accept("antenna") {
    return :antenna(words.number("an antenna", 0, script.antennas - 1))
  }

  if words.accept("collector") { return :collector }
  fail words.expected("worker, antenna or collector")
}

fn accept_step(edit words: Words) -> Step? {
  for step in Step.all {
    if words.accept(step.word) { return step }
  }

  none
}

fn step_words() -> Text { Step.all.map(step => step.word).join(", ") }
