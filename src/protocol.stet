// The nodes, the steps of an interval, and what the nodes say to each other. All of them share a
// clock, and a message either arrives in the round in which it was sent or is lost.
import ./member { Member }
import ./report { Report }
import ./telescope { Antenna, Samples, WorkerId }

pub type Node = worker(WorkerId) | antenna(Antenna) | collector

pub fn Node.label(self) -> Text {
  match self {
    :worker(id) => "worker {id}"
    :antenna(id) => "antenna {id}"
    :collector => "collector"
  }
}

// An interval takes these steps in order. Later rounds repeat what may have been lost, but samples
// are a live stream and are sent once.
pub table Step | word: Str     | rounds: Int | route: Str {
  roll_call    | "roll-call"   | 3           | "from a worker to another worker"
  unsubscribe  | "unsubscribe" | 3           | "between a worker and an antenna"
  subscribe    | "subscribe"   | 3           | "between a worker and an antenna"
  samples      | "samples"     | 1           | "from an antenna to a worker"
  report       | "report"      | 3           | "between a worker and the collector"
}

// Whether a step has messages from one such node to another, counting replies. None is any node.
pub fn Step.has_route(self, from: Node?, to: Node?) -> Bool {
  if from is not none and from == to { return false }
  match self {
    :roll_call => may_be_worker(from) and may_be_worker(to)
    :unsubscribe | :subscribe =>
      may_be_worker(from) and may_be_antenna(to) or may_be_antenna(from) and may_be_worker(to)
    :samples => may_be_antenna(from) and may_be_worker(to)
    :report =>
      may_be_worker(from) and may_be_collector(to) or may_be_collector(from) and may_be_worker(to)
  }
}

fn may_be_worker(node: Node?) -> Bool { node is none | some(:worker(_)) }

fn may_be_antenna(node: Node?) -> Bool { node is none | some(:antenna(_)) }

fn may_be_collector(node: Node?) -> Bool { node is none | some(:collector) }

pub type Body =
  | present(Frozen<List<Frozen<Member>>>)  // The sender, and all that it has heard from so far.
  | unsubscribe
  | unsubscribed
  | subscribe
  | subscribed
  | samples(Frozen<Samples>)
  | report(Frozen<Report>)
  | receipt

pub data Message { from: Node, to: Node, body: Body }
