// Runs the nodes in step, carries their messages and crashes them on cue. It makes none of their
// decisions, and no node is told of a crash or a loss.
import ./antenna { Source }
import ./collector { Collector }
import ./network { Network }
import ./protocol { Body, Message, Step }
import ./script { Script }
import ./sky
import ./telescope { Interval }
import ./worker { Worker }

pub table Fate | word: Str {
  delivered    | "delivered"
  lost         | "lost"
  undelivered  | "sent to a crashed worker"
}

// A message, and what became of it.
pub type Sent { pub step: Step, pub message: read Message, pub fate: Fate }

pub type Simulation {
  script: Script,
  network: Network,
  sources: List<Source>,
  pub readonly workers: List<Worker?>,  // A worker that has crashed is none.
  pub readonly collector: Collector,    // Holds the latest interval's results.
  now: Interval = 1,
}

pub fn Simulation.new(script: Script) -> Simulation {
  count = script.workers.size
  Simulation {
    script,
    network: Network(script.losses, script.seed),
    sources: List.filled_by(script.antennas, id => Source(id)),
    workers: List.filled_by(
      count,
      id => some(Worker(id, script.workers[id], count, script.antennas)),
    ),
    collector: Collector(),
  }
}

// Runs one interval, and shows `watch` each message. Intervals have to be run in order, from 1.
pub fn Simulation.run(edit self, interval: Interval, watch: fn(Sent)) {
  @now = interval
  @collector = Collector()
  for step in Step.all {
    for crash in @script.crashes {
      if crash.interval == interval and crash.step == step { @workers[crash.worker] = none }
    }

    @workers.parallel_each((_, edit slot) => {
      if edit slot is some(worker) { worker.begin(step, interval) }
    })

    for _ in 0..step.rounds {
      for message in take @outgoing(step) { @carry(message, step, watch) }
    }
  }
}

// Everything in a round is sent before any of it arrives.
fn Simulation.outgoing(self, step: Step) -> List<Message> {
  var messages = List<Message>()
  for slot in @workers {
    if slot is some(worker) { messages.append(worker.outgoing(step)) }
  }

  if step is :samples {
    for id, source in @sources {
      messages.append(source.stream(Frozen.of(sky.record(@script, id, @now))))
    }
  }

  messages
}

// Carries a message, and then the reply to it.
fn Simulation.carry(edit self, message: Message, step: Step, watch: fn(Sent)) {
  fate = @fate_of(message, step)
  watch(Sent { step, message, fate })
  if fate is :delivered and @deliver(message) is some(body) {
    @carry(Message { from: message.to, to: message.from, body }, step, watch)
  }
}

fn Simulation.fate_of(edit self, message: Message, step: Step) -> Fate {
  if message.to is :worker(id) and @workers[id] is none { return :undelivered }
  if @network.loses(message, @now, step) { :lost } else { :delivered }
}

// Returns the reply, if there is one.
fn Simulation.deliver(edit self, message: Message) -> Body? {
  match message.to {
    :antenna(id) => @sources[id].receive(message)
    :worker(id) => {
      edit worker = @workers[id] else panic("nothing is delivered to a crashed worker")
      worker.receive(message)
      none
    }
    :collector => {
      :report(report) = message.body else panic("the collector only hears reports")
      @collector.accept(report)
      :receipt
    }
  }
}
