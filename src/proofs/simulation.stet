// What holds in the middle of an interval, from which the simulation's claims follow.
part of simulation

spec fn is_exact_report(report: Report, script: Script, interval: Interval) -> Bool {
  every pair, reading in report.readings {
    if reading is :sum(sum) { is_exact(sum, pair, script, interval) }
  }
}

spec fn Simulation.has_exact_sums(self) -> Bool {
  every pair: Pair {
    if @collector.outcome(pair) is :sum(sum, _) { is_exact(sum, pair, @script, @now) }
  }
}

// No worker has samples from another interval, or under another antenna's name.
spec fn Simulation.has_fresh_samples(self) -> Bool {
  every slot in @workers {
    if slot is some(worker) {
      every antenna, samples in worker.arrived {
        samples.value == sky.record(@script, antenna, @now)
      }
    }
  }
}

spec fn Simulation.has_exact_reports(self) -> Bool {
  every slot in @workers {
    if slot is some(worker) and worker.unconfirmed_report is some(report) {
      is_exact_report(report, @script, @now)
    }
  }
}

// What holds all through a step. Until then, a worker may still have an older interval's samples
// and report, but it sends neither.
spec fn Simulation.is_ready_for(self, step: Step) -> Bool {
  @has_exact_sums()
    and (if step is :samples | :report { @has_fresh_samples() })
    and if step is :report { @has_exact_reports() }
}

spec fn has_slot(workers: [Worker?], id: WorkerId, antenna: Antenna) -> Bool {
  workers.get(id) is some(some(worker)) and worker.subscriptions.slots.has(antenna)
}

// What's true of a message for as long as it's on its way.
spec fn Simulation.may_carry(self, message: Message, step: Step) -> Bool {
  match (message.from, message.to, message.body) {
    (:worker(id), :antenna(antenna), :subscribe) =>
      step is :subscribe and has_slot(@workers, id, antenna)
    (:antenna(antenna), :worker(id), :samples(_)) =>
      step is :samples and can_receive(@workers, id, antenna)
    (:antenna(antenna), :worker(id), :unsubscribed) =>
      step is :unsubscribe and antenna < @sources.size and not @sources[antenna].subscribers.has(id)
    (_, _, :unsubscribe) => step is :unsubscribe
    else => true
  }
}

// Any samples or sums in the message are this interval's.
spec fn is_faithful(message: Message, script: Script, now: Interval) -> Bool {
  match (message.from, message.body) {
    (:antenna(antenna), :samples(samples)) => samples.value == sky.record(script, antenna, now)
    (_, :report(report)) => is_exact_report(report, script, now)
    else => true
  }
}

// No worker that's running has given up a slot or a leftover.
spec fn Simulation.keeps_slots_of(self, before: Simulation) -> Bool {
  every id: WorkerId {
    every antenna: Antenna {
      (if can_receive(before.workers, id, antenna) { can_receive(@workers, id, antenna) })
        and if has_slot(before.workers, id, antenna) { has_slot(@workers, id, antenna) }
    }
  }
}

// Each antenna that sends to a worker takes up a different one of its slots.
proof fn feeds_fit(sources: [Source], id: WorkerId, subscriptions: Subscriptions) {
  require every at, source in sources { source.id == at }
  require every source in sources {
    if source.subscribers.has(id) { subscriptions.slots.has(source.id) }
  }

  claim feeds_to(sources, id) <= subscriptions.limit

  sending = sources.filter(source => source.subscribers.has(id))
  pigeonhole(sending, source => source.id, subscriptions.slots.keys())
}
