// A model of which links are bad and who lacked a slot. It goes by the messages that were sent, and
// not by what the workers counted.
import /src/lists { indexes }
import /src/protocol { Node }
import /src/script { Script }
import /src/telescope { Interval }
import ./traffic { Traffic }

// An interval that has ended. The lists are by worker.
pub data Past { needed: List<Set<Int>>, traffic: Traffic }

// The interval that the worker last started in, as of `now`.
pub fn start_of(script: Script, worker: Int, now: Interval) -> Interval {
  restart = script.restarts.first_where(restart => restart.worker == worker) else return 1
  if restart.interval <= now { restart.interval } else { 1 }
}

// In the last of these intervals, the worker's pairs needed the feed, no request for it stood, and
// no samples came.
fn lacked_slot(past: [Past], worker: Int, antenna: Int) -> Bool {
  last = past.last() else return false
  if not last.needed[worker].has(antenna) or last.traffic.arrived[worker].has(antenna) {
    return false
  }

  for interval in reverse past {
    if interval.traffic.requests[worker].get(antenna) is some(wants) { return not wants }
  }

  true
}

// By worker, the feeds that it lacked a slot for in the last of these intervals.
pub fn slotless(script: Script, past: [Past]) -> List<Set<Int>> {
  antennas = indexes(script.antennas)
  List.filled_by(script.workers.size, worker => {
    Set.of(antennas.filter(antenna => lacked_slot(past, worker, antenna)))
  })
}

// Whether the link has failed for `patience` intervals in a row, with nothing over it since, and no
// restart.
pub fn has_bad_link(script: Script, past: [Past], worker: Int, to: Node) -> Bool {
  patience = script.patience else return false
  var run = 0
  for at in reverse start_of(script, worker, past.size + 1) - 1..past.size {
    interval = past[at]
    (was_needed, worked) = if to is :antenna(id) {
      (
        interval.needed[worker].has(id) and not lacked_slot(past[..at + 1], worker, id),
        interval.traffic.arrived[worker].has(id),
      )
    } else {
      (true, interval.traffic.receipted.has(worker))
    }

    if worked { return false }
    run = if was_needed { run + 1 } else { 0 }
    if run == patience { return true }
  }

  false
}

// Lists a worker's bad links, antennas first.
pub fn bad_links(script: Script, past: [Past], worker: Int) -> List<Node> {
  nodes = List.filled_by(script.antennas, id => Node.antenna(id)) + [Node.collector]
  nodes.filter(node => has_bad_link(script, past, worker, node))
}
