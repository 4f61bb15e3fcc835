// The node that streams one antenna's samples. It keeps sending to a worker until told to stop.
import ./protocol { Body, Message }
import ./telescope { Antenna, Samples, WorkerId }

pub type Source { pub readonly id: Antenna, pub readonly subscribers: Set<WorkerId> }
  claim every method { @id == old @id }

pub fn Source.new(id: Antenna) -> Source { Source { id, subscribers: Set() } }

// Returns the reply. A repeated request gets the same one.
pub fn Source.receive(edit self, message: Message) -> Body {
  claim message.body is :subscribe and result is :subscribed
    or message.body is :unsubscribe and result is :unsubscribed

  // Only a worker's own request starts or stops its feed.
  claim every worker: WorkerId {
    @subscribers.has(worker)
      == if message.from == :worker(worker) {
        message.body is :subscribe
      } else {
        (old @subscribers).has(worker)
      }
  }

  match (message.from, message.body) {
    (:worker(worker), :subscribe) => {
      @subscribers.add(worker)
      :subscribed
    }
    (:worker(worker), :unsubscribe) => {
      @subscribers.swap_remove(worker)
      :unsubscribed
    }
    else => panic("an antenna only hears workers' requests")
  }
}

pub fn Source.stream(self, samples: Frozen<Samples>) -> List<Message> {
  claim every message in result {
    message.from == :antenna(@id)
      and message.to is :worker(worker)
      and @subscribers.has(worker)
      and identical(message.body, :samples(samples))
  }

  // Each subscriber gets them once.
  claim every worker: WorkerId {
    result.count(message => message.to == :worker(worker))
      == if @subscribers.has(worker) { 1 } else { 0 }
  }

  @subscribers.map(worker => Message {
    from: :antenna(@id),
    to: :worker(worker),
    body: :samples(samples),
  })
}
