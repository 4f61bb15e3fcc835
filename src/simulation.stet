// Runs the nodes in step, carries their messages and crashes them on cue. It makes none of their
// decisions, and no node is told of a crash or a loss.
import ./antenna { Source }
import ./collector { Collector }
import ./network { Network }
import ./protocol { Body, Message, Step }
import ./script { Script }
import ./sky
import ./telescope { Antenna, Interval, WorkerId }
import ./worker { Worker }

pub table Fate | word: Str {
  delivered    | "delivered"
  lost         | "lost"
  undelivered  | "sent to a crashed worker"
}

// A message, and what became of it.
pub type Sent { pub step: Step, pub message: read Message, pub fate: Fate }

pub type Simulation {
  script: Script,
  network: Network,
  sources: List<Source>,
  pub readonly workers: List<Worker?>,  // A worker that has crashed is none.
  pub readonly collector: Collector,    // Holds the latest interval's results.
  now: Interval = 1,
}
  claim every id, source in @sources { source.id == id }
  claim @workers.size == @script.workers.size
  claim every id, slot in @workers {
    if slot is some(worker) {
      worker.id == id and worker.share.limits == @script.workers[id]
    }
  }

  // An antenna sends only to a worker that has a slot for it, whatever was lost.
  claim every source in @sources {
    every id in source.subscribers { can_receive(@workers, id, source.id) }
  }

  claim every method { identical(@script, old @script) }

// The worker has a slot for this feed, or else it has crashed and receives nothing.
spec fn can_receive(workers: [Worker?], id: WorkerId, antenna: Antenna) -> Bool {
  if workers.get(id) is some(some(worker)) { worker.subscriptions.slots.has(antenna) } else { true }
}

pub fn Simulation.new(script: Script) -> Simulation {
  claim identical(result.script, script)

  count = script.workers.size
  Simulation {
    script,
    network: Network(script.losses, script.seed),
    sources: List.filled_by(script.antennas, id => Source(id)),
    workers: List.filled_by(
      count,
      id => some(Worker(id, script.workers[id], count, script.antennas)),
    ),
    collector: Collector(),
  }
}

// Runs one interval, and shows `watch` each message. Intervals have to be run in order, from 1.
pub fn Simulation.run(edit self, interval: Interval, watch: fn(Sent)) {
  @now = interval
  @collector = Collector()
  for step in Step.all {
    for crash in @script.crashes {
      if crash.interval == interval and crash.step == step { @workers[crash.worker] = none }
    }

    @workers.parallel_each((_, edit slot) => {
      if edit slot is some(worker) { worker.begin(step, interval) }
    })

    for _ in 0..step.rounds { @play_round(step, watch) }
  }
}

fn Simulation.play_round(edit self, step: Step, watch: fn(Sent)) {
  messages = @outgoing(step)
  for message in messages {
    invariant every waiting in messages { @may_carry(waiting, step) }

    @carry(message, step, watch)
  }
}

// What's true of a message for as long as it's on its way.
spec fn Simulation.may_carry(self, message: Message, step: Step) -> Bool {
  match (message.from, message.to, message.body) {
    (:worker(id), :antenna(antenna), :subscribe) =>
      step is :subscribe and can_receive(@workers, id, antenna)
    (:antenna(antenna), :worker(id), :samples(_)) =>
      step is :samples and can_receive(@workers, id, antenna)
    (:antenna(antenna), :worker(id), :unsubscribed) =>
      step is :unsubscribe and antenna < @sources.size and not @sources[antenna].subscribers.has(id)
    (_, _, :unsubscribe) => step is :unsubscribe
    else => true
  }
}

// No worker that's running has given up a slot.
spec fn Simulation.keeps_slots_of(self, before: Simulation) -> Bool {
  every id: WorkerId {
    every antenna: Antenna {
      if can_receive(before.workers, id, antenna) { can_receive(@workers, id, antenna) }
    }
  }
}

// Everything in a round is sent before any of it arrives.
fn Simulation.outgoing(self, step: Step) -> List<Message> {
  claim every message in result {
    @may_carry(message, step) and message.body is not :unsubscribed
  }

  // No worker that's running is sent more feeds than the operator allowed it.
  claim every id, slot in @workers {
    if step is :samples and slot is not none {
      result.count(message => message.to == :worker(id)) <= @script.workers[id].feeds
    }
  } by {
    if slot is not none { feeds_fit(self, id) }
  }

  var messages = List<Message>()
  for slot in @workers {
    if slot is some(worker) { messages.append(worker.outgoing(step)) }
  }

  if step is :samples {
    for id, source in @sources {
      invariant every worker: WorkerId {
        messages.count(message => message.to == :worker(worker))
          == @sources[..id].count(done => done.subscribers.has(worker))
      }

      messages.append(source.stream(Frozen.of(sky.record(@script, id, @now))))
    }
  }

  messages
}

// Each antenna that sends to a worker takes up a different one of its slots.
proof fn feeds_fit(simulation: Simulation, id: WorkerId) {
  require simulation.workers.get(id) is some(some(_))
  claim simulation.sources.count(source => source.subscribers.has(id))
    <= simulation.script.workers[id].feeds

  if simulation.workers[id] is some(worker) {
    sending = simulation.sources.filter(source => source.subscribers.has(id))
    pigeonhole(sending, source => source.id, worker.subscriptions.slots.keys())
  }
}

// Carries a message, and then the reply to it.
fn Simulation.carry(edit self, message: Message, step: Step, watch: fn(Sent)) {
  proved require @may_carry(message, step)
  claim step is :unsubscribe or @keeps_slots_of(old self)

  fate = @fate_of(message, step)
  watch(Sent { step, message, fate })
  if fate is :delivered and @deliver(message, proof_only(step)) is some(body) {
    @carry(Message { from: message.to, to: message.from, body }, step, watch)
  }
}

fn Simulation.fate_of(edit self, message: Message, step: Step) -> Fate {
  if message.to is :worker(id) and @workers[id] is none { return :undelivered }
  if @network.loses(message, @now, step) { :lost } else { :delivered }
}

// Returns the reply, if there is one.
fn Simulation.deliver(edit self, message: Message, step: ProofOnly<Step>) -> Body? {
  proved require @may_carry(message, step)
  claim step is :unsubscribe or @keeps_slots_of(old self)
  claim if result is some(body) {
    @may_carry(Message { from: message.to, to: message.from, body }, step)
  }

  match message.to {
    :antenna(id) => @sources[id].receive(message)
    :worker(id) => {
      edit worker = @workers[id] else panic("nothing is delivered to a crashed worker")
      worker.receive(message)
      none
    }
    :collector => {
      :report(report) = message.body else panic("the collector only hears reports")
      @collector.accept(report)
      :receipt
    }
  }
}
