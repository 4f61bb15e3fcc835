// The node that streams one antenna's samples. It keeps sending to a worker until told to stop.
import ./protocol { Body, Message }
import ./telescope { Antenna, Samples, WorkerId }

pub type Source { id: Antenna, subscribers: Set<WorkerId> }

pub fn Source.new(id: Antenna) -> Source { Source { id, subscribers: Set() } }

// Returns the reply. A repeated request gets the same one.
pub fn Source.receive(edit self, message: Message) -> Body {
  match (message.from, message.body) {
    (:worker(worker), :subscribe) => {
      @subscribers.add(worker)
      :subscribed
    }
    (:worker(worker), :unsubscribe) => {
      @subscribers.swap_remove(worker)
      :unsubscribed
    }
    else => panic("an antenna only hears workers' requests")
  }
}

pub fn Source.stream(self, samples: Frozen<Samples>) -> List<Message> {
  @subscribers.map(worker => Message {
    from: :antenna(@id),
    to: :worker(worker),
    body: :samples(samples),
  })
}
