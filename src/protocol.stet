// The nodes, the steps of an interval, and what the nodes say to each other. All of them share a
// clock, and a message either arrives in the round in which it was sent or is lost.
import ./division { Member }
import ./report { Report }
import ./telescope { Antenna, Samples, WorkerId }

pub type Node = worker(WorkerId) | antenna(Antenna) | collector

pub fn Node.label(self) -> Text {
  match self {
    :worker(id) => "worker {id}"
    :antenna(id) => "antenna {id}"
    :collector => "collector"
  }
}

// An interval takes these steps in order. Later rounds repeat what may have been lost, but samples
// are a live stream and are sent once.
pub table Step | word: Str     | rounds: Int {
  roll_call    | "roll-call"   | 3
  unsubscribe  | "unsubscribe" | 3
  subscribe    | "subscribe"   | 3
  samples      | "samples"     | 1
  report       | "report"      | 3
}

pub type Body =
  | present(Frozen<List<Frozen<Member>>>)  // The sender, and all that it has heard from so far.
  | unsubscribe
  | unsubscribed
  | subscribe
  | subscribed
  | samples(Frozen<Samples>)
  | report(Frozen<Report>)
  | receipt

pub data Message { from: Node, to: Node, body: Body }
