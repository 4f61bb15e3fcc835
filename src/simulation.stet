// Runs the nodes in step, carries their messages, and crashes and restarts them on cue. It makes
// none of their decisions, and no node is told of a crash, a restart or a loss.
part proofs/simulation

import ./antenna { Source }
import ./collector { Collector }
import ./network { Network }
import ./protocol { Body, Message, Step }
import ./report { Report }
import ./script { Script }
import ./sky
import ./subscriptions { Subscriptions }
import ./telescope { Antenna, Interval, Pair, WorkerId, exact_sum }
import ./worker { Worker }

pub table Fate | word: Str {
  delivered    | "delivered"
  lost         | "lost"
  undelivered  | "sent to a crashed worker"
}

// A message, and what became of it.
pub type Sent { pub step: Step, pub message: read Message, pub fate: Fate }

pub type Simulation {
  script: Script,
  network: Network,
  sources: List<Source>,
  pub readonly workers: List<Worker?>,  // A worker that has crashed is none, until it restarts.
  pub readonly collector: Collector,    // Holds the latest interval's results.
  now: Interval = 1,
}
  claim every id, source in @sources { source.id == id }
  claim @sources.size == @script.antennas and @workers.size == @script.workers.size
  claim every id, slot in @workers {
    if slot is some(worker) {
      worker.id == id
        and worker.antennas == @script.antennas
        and worker.share.limits == @script.workers[id]
        and worker.links.patience == @script.patience
    }
  }

  // An antenna sends only to a worker that has a slot for it, whatever was lost, or to a restarted
  // one that has yet to stop it.
  claim every source in @sources {
    every id in source.subscribers { can_receive(@workers, id, source.id) }
  }

  claim every id, slot in @workers {
    if slot is some(worker) {
      worker.subscriptions.leftovers.is_empty() or has_restart(@script, id)
    }
  }

  // No more antennas send to a worker than its limit, even while it's down and after it restarts.
  claim every id, limits in @script.workers { feeds_to(@sources, id) <= limits.feeds }
  claim every method { identical(@script, old @script) }

// The worker allows for this feed, or else it has crashed and receives nothing.
spec fn can_receive(workers: [Worker?], id: WorkerId, antenna: Antenna) -> Bool {
  if workers.get(id) is some(some(worker)) { worker.subscriptions.expects(antenna) } else { true }
}

spec fn has_restart(script: Script, id: WorkerId) -> Bool {
  any restart in script.restarts { restart.worker == id }
}

spec fn feeds_to(sources: [Source], id: WorkerId) -> Int {
  sources.count(source => source.subscribers.has(id))
}

pub fn Simulation.new(script: Script) -> Simulation {
  claim identical(result.script, script)

  Simulation {
    script,
    network: Network(script.losses, script.seed),
    sources: List.filled_by(script.antennas, id => Source(id)),
    workers: List.filled_by(script.workers.size, id => some(start_worker(script, id, 1))),
    collector: Collector(),
  }
}

fn start_worker(script: Script, id: WorkerId, now: Interval) -> Worker {
  Worker(id, script.workers[id], script.workers.size, script.antennas, script.patience, now)
}

// Runs one interval, and shows `watch` each message. Intervals have to be run in order, from 1.
pub fn Simulation.run(edit self, interval: Interval, watch: fn(Sent)) {
  // Whatever crashes or is lost, each sum is the one that a single machine would get.
  claim every pair: Pair {
    if @collector.outcome(pair) is :sum(sum, _) { is_exact(sum, pair, @script, interval) }
  }

  @now = interval
  @collector = Collector()
  @restart_workers()
  for at, step in Step.all {
    // The collector starts out empty, and no step gives it a wrong sum.
    invariant @now == interval and @has_exact_sums()

    // The reports are right because they come after this interval's samples.
    invariant if at > Int(Step.samples) { @has_fresh_samples() }

    @begin(step)
    for _ in 0..step.rounds { @play_round(step, watch) }
  }
}

// The sum is of all that the pair's two antennas recorded in this interval.
pub spec fn is_exact(sum: Int, pair: Pair, script: Script, interval: Interval) -> Bool {
  sum == exact_sum(sky.record(script, pair.low, interval), sky.record(script, pair.high, interval))
}

// Starts afresh the workers that are due to restart.
fn Simulation.restart_workers(edit self) {
  // They remember nothing, and no other node is touched.
  claim identical(self, Simulation { ..old self, workers: @workers })
  claim every id, slot in @workers {
    if @script.restarts.any(restart => restart.worker == id and restart.interval == @now) {
      slot is some(worker) and worker.is_fresh()
    } else {
      identical(slot, (old @workers)[id])
    }
  }

  for restart in @script.restarts {
    if restart.interval == @now {
      @workers[restart.worker] = start_worker(@script, restart.worker, @now)
    }
  }
}

// Crashes the workers that are due to, and has the others begin the step.
fn Simulation.begin(edit self, step: Step) {
  proved require @has_exact_sums() and if step is :report { @has_fresh_samples() }
  claim @now == old @now and @is_ready_for(step)

  for crash in @script.crashes {
    if crash.interval == @now and crash.step == step { @workers[crash.worker] = none }
  }

  now = @now
  @workers.parallel_each((_, edit slot) => {
    if edit slot is some(worker) { worker.begin(step, now) }
  })
}

fn Simulation.play_round(edit self, step: Step, watch: fn(Sent)) {
  proved require @is_ready_for(step)
  claim @now == old @now and @is_ready_for(step)

  messages = @outgoing(step)
  for message in messages {
    invariant every waiting in messages {
      @may_carry(waiting, step) and is_faithful(waiting, @script, @now)
    }

    @carry(message, step, watch)
  }
}

// Everything in a round is sent before any of it arrives.
fn Simulation.outgoing(self, step: Step) -> List<Message> {
  proved require @is_ready_for(step)
  claim every message in result { is_faithful(message, @script, @now) }
  claim every message in result {
    @may_carry(message, step) and message.body is not :unsubscribed
  }

  // No worker that's running is sent more feeds than the operator allowed it.
  claim every id, slot in @workers {
    if step is :samples and slot is not none {
      result.count(message => message.to == :worker(id)) <= @script.workers[id].feeds
    }
  }

  var messages = List<Message>()
  for slot in @workers {
    if slot is some(worker) { messages.append(worker.outgoing(step)) }
  }

  if step is :samples {
    for id, source in @sources {
      invariant every worker: WorkerId {
        messages.count(message => message.to == :worker(worker))
          == @sources[..id].count(done => done.subscribers.has(worker))
      }

      messages.append(source.stream(Frozen.of(sky.record(@script, id, @now))))
    }
  }

  messages
}

// Carries a message, and then the reply to it.
fn Simulation.carry(edit self, message: Message, step: Step, watch: fn(Sent)) {
  proved require @is_ready_for(step)
    and @may_carry(message, step)
    and is_faithful(message, @script, @now)
  claim @now == old @now and @is_ready_for(step)
  claim step is :unsubscribe or @keeps_slots_of(old self)

  fate = @fate_of(message, step)
  watch(Sent { step, message, fate })
  if fate is :delivered and @deliver(message, proof_only(step)) is some(body) {
    @carry(Message { from: message.to, to: message.from, body }, step, watch)
  }
}

fn Simulation.fate_of(edit self, message: Message, step: Step) -> Fate {
  if message.to is :worker(id) and @workers[id] is none { return :undelivered }
  if @network.loses(message, @now, step) { :lost } else { :delivered }
}

// Returns the reply, if there is one.
fn Simulation.deliver(edit self, message: Message, step: ProofOnly<Step>) -> Body? {
  proved require @is_ready_for(step)
    and @may_carry(message, step)
    and is_faithful(message, @script, @now)
  claim @now == old @now and @is_ready_for(step)
  claim step is :unsubscribe or @keeps_slots_of(old self)
  claim if result is some(body) { body is :subscribed | :unsubscribed | :receipt }
  claim if result is some(body) {
    @may_carry(Message { from: message.to, to: message.from, body }, step)
  }

  match message.to {
    :antenna(id) => {
      reply = @sources[id].receive(message)
      prove every worker, limits in @script.workers {
        feeds_to(@sources, worker) <= limits.feeds
      } by {
        if message.from == :worker(worker)
            and message.body is :subscribe
            and @workers[worker] is some(asker) {
          feeds_fit(@sources, worker, asker.subscriptions)
        } else {
          count_with(old @sources, id, @sources[id], source => source.subscribers.has(worker))
        }
      }

      reply
    }
    :worker(id) => {
      edit worker = @workers[id] else panic("nothing is delivered to a crashed worker")
      worker.receive(message)
      none
    }
    :collector => {
      :report(report) = message.body else panic("the collector only hears reports")
      @collector.accept(report)
      :receipt
    }
  }
}
