// Records what crosses the network, which is what the drawn tests judge by.
import /src/report { Report }
import /src/script { Script }
import /src/simulation { Sent, Simulation }
import /src/telescope { Interval, Pair }

// What crossed the network in one interval. The lists of Sets are by worker.
pub data Traffic {
  heard: List<Set<Int>>,               // The workers that it heard of, and itself.
  feeds: List<Set<Int>>,               // The antennas that sent it samples.
  arrived: List<Set<Int>>,             // Those whose samples weren't lost.
  lossy: List<Set<Int>>,               // Those that it lost a message to or from.
  requests: List<Map<Int, Bool>>,      // By antenna, whether its latest request was to subscribe.
  reports: List<Frozen<Report>> = [],  // Each worker's first that arrived, in that order.
  receipted: Set<Int> = Set(),         // The workers that got a receipt.
  summed: Set<Pair> = Set(),           // The pairs with a sum in a report that arrived.
  is_calm: Bool = true,                // Nothing was lost, and nobody crashed after the roll call.
}

pub fn Traffic.new(workers: Size) -> Traffic {
  empty = List.filled(workers, Set<Int>())
  heard = List.filled_by(workers, worker => Set.of([worker]))
  requests = List.filled(workers, Map<Int, Bool>())
  Traffic { heard, feeds: empty, arrived: empty, lossy: empty, requests }
}

fn Traffic.note(edit self, sent: Sent) {
  if sent.fate is :lost {
    @is_calm = false
    match (sent.message.from, sent.message.to) {
      (:worker(worker), :antenna(antenna)) | (:antenna(antenna), :worker(worker)) => {
        @lossy[worker].add(antenna)
      }
      else => {}
    }
  }

  has_arrived = sent.fate is :delivered
  match (sent.message.from, sent.message.to, sent.message.body) {
    (_, :worker(worker), :present(members)) if has_arrived => for member in members.value {
      @heard[worker].add(member.id)
    }
    (:antenna(antenna), :worker(worker), :samples(_)) => {
      @feeds[worker].add(antenna)
      if has_arrived { @arrived[worker].add(antenna) }
    }
    (:worker(worker), :antenna(antenna), body) => @requests[worker][antenna] = body is :subscribe
    (_, :worker(worker), :receipt) if has_arrived => { @receipted.add(worker) }
    (_, _, :report(report)) if has_arrived => {
      if not @reports.any(earlier => earlier.worker == report.worker) { @reports.push(report) }
      for pair, reading in report.readings {
        if reading is :sum(_) { @summed.add(pair) }
      }
    }
    else => {}
  }
}

// All the workers that any worker whose report arrived had heard of.
pub fn Traffic.roll(self) -> Set<Int> {
  Set.of(@reports.flat_map(report => @heard[report.worker].keys()))
}

// Lists the reports that arrived from workers that had heard of the whole roll.
pub fn Traffic.informed_reports(self) -> List<Frozen<Report>> {
  roll = @roll()
  @reports.filter(report => @heard[report.worker].has_all(roll))
}

// What the workers remember of this traffic in the next interval, `now`. One that restarts then has
// no feeds, whatever was sent to it.
pub fn Traffic.remembered(take self, script: Script, now: Interval) -> Traffic {
  for restart in script.restarts.filter(restart => restart.interval == now) {
    @feeds[restart.worker].clear()
    @arrived[restart.worker].clear()
  }

  self
}

// Runs one interval.
pub fn observe(edit simulation: Simulation, script: Script, interval: Interval) -> Traffic {
  var traffic = Traffic(script.workers.size)
  simulation.run(interval, sent => traffic.note(sent))
  if script.crashes.any(crash => crash.interval == interval and crash.step is not :roll_call) {
    traffic.is_calm = false
  }

  traffic
}
