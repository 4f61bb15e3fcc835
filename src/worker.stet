// The rules that each worker follows. It starts out knowing its own limits and how many workers and
// antennas there are, and learns the rest from messages.
import ./division { Member, divide }
import ./protocol { Body, Message, Node, Step }
import ./report { Report, read_pairs }
import ./share { Limits, Share }
import ./subscriptions { Subscriptions }
import ./telescope { Antenna, AntennaCount, Interval, Pair, Samples, WorkerId }

pub type Worker {
  id: WorkerId,
  workers: Size,
  antennas: AntennaCount,
  pub readonly share: Share,
  pub readonly subscriptions: Subscriptions,

  // The rest is about the current interval.
  heard: Map<WorkerId, Frozen<Member>> = Map(),
  unplaced: List<Pair> = [],
  arrived: Map<Antenna, Frozen<Samples>> = Map(),
  unconfirmed_report: Frozen<Report>? = none,
}
  claim @subscriptions.limit == @share.limits.feeds
  claim every id, member in @heard {
    member.id == id and (id != @id or member.share.limits == @share.limits)
  }

  // Nothing that it hears can change the limits that the operator gave it.
  claim every method { @share.limits == (old self).share.limits }

pub fn Worker.new(id: WorkerId, limits: Limits, workers: Size, antennas: AntennaCount) -> Worker {
  claim result.share.limits == limits

  Worker { id, workers, antennas, share: Share(limits), subscriptions: Subscriptions(limits.feeds) }
}

// Does the work that a step begins with.
pub fn Worker.begin(edit self, step: Step, now: Interval) {
  match step {
    :roll_call => @answer_roll_call()
    :unsubscribe => {
      @take_share(now)
      @subscriptions.keep_only(@share.feeds)
    }
    :subscribe => @subscriptions.join(@share.feeds)
    :samples => @arrived.clear()
    :report => @unconfirmed_report = Frozen.of(@report(now))
  }
}

// Returns what to send in one round of a step, which is all that hasn't been confirmed yet.
pub fn Worker.outgoing(self, step: Step) -> List<Message> {
  // It never asks for a feed that it has no slot for.
  claim every message in result {
    if message.body is :subscribe { message.to is :antenna(id) and @subscriptions.slots.has(id) }
  }

  match step {
    :roll_call => {
      // Passing on what was heard keeps one bad link from making a worker look dead.
      heard = Frozen.of(@heard.values())
      peers = List.filled_by(@workers, id => id).filter(id => id != @id)
      peers.map(id => @message(:worker(id), :present(heard)))
    }
    :unsubscribe =>
      @subscriptions.that_are(:leaving).map(id => @message(:antenna(id), :unsubscribe))
    :subscribe => @subscriptions.that_are(:joining).map(id => @message(:antenna(id), :subscribe))
    :samples => []
    :report => {
      report = @unconfirmed_report else return []
      [@message(:collector, :report(report))]
    }
  }
}

pub fn Worker.receive(edit self, message: Message) {
  match (message.from, message.body) {
    (:worker(_), :present(members)) => for member in members.value {
      if member.id != @id and not @heard.has(member.id) { @heard[member.id] = member }
    }
    (:antenna(antenna), :unsubscribed) => @subscriptions.confirm_stopped(antenna)
    (:antenna(antenna), :subscribed) => @subscriptions.confirm_started(antenna)
    (:antenna(antenna), :samples(samples)) => {
      @subscriptions.confirm_started(antenna)  // The antenna's reply may have been lost.
      @arrived[antenna] = samples
    }
    (:collector, :receipt) => @unconfirmed_report = none
    else => panic("no node sends a worker that message")
  }
}

fn Worker.message(self, to: Node, take body: Body) -> Message {
  Message { from: :worker(@id), to, body }
}

fn Worker.answer_roll_call(edit self) {
  // A feed that it asked to stop is still received, for as long as its samples keep coming.
  receiving = Set.of(@subscriptions.that_are(:receiving) + @arrived.keys())
  @heard.clear()
  @heard[@id] = Frozen.of(Member { id: @id, share: @share, receiving })
}

// Whoever wasn't heard is taken for dead, for this interval only.
fn Worker.take_share(edit self, now: Interval) {
  members = @heard.values().sorted_by(member => member.id)
  seat = members.find_where(member => member.id == @id) else panic("a worker hears itself")
  division = divide(members, @antennas, now)
  @share = division.shares[seat]
  @unplaced = division.orphans(@antennas)
}

fn Worker.report(self, now: Interval) -> Report {
  Report {
    worker: @id,
    feeds: @arrived.keys().sorted(),
    readings: read_pairs(@share, @arrived),
    inherited: @share.pairs.count((_, since) => since == now),
    unplaced: @unplaced,
  }
}
