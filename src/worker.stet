// The rules that each worker follows. It starts out knowing its own limits and how many workers and
// antennas there are, and learns the rest from messages.
import ./dead { ignore_dead_antennas }
import ./division { Division, divide }
import ./links { Links, Patience }
import ./lists { indexes }
import ./member { Member }
import ./protocol { Body, Message, Node, Step }
import ./report { Report, is_right, read_pairs }
import ./share { Limits, Share }
import ./subscriptions { Subscriptions }
import ./telescope { Antenna, AntennaCount, Interval, Pair, Samples, WorkerId }

pub type Worker {
  pub readonly id: WorkerId,
  workers: Size,
  pub readonly antennas: AntennaCount,
  pub readonly share: Share,
  pub readonly subscriptions: Subscriptions,
  pub readonly links: Links,  // As they were at the latest roll call.
  has_just_restarted: Bool,   // From a restart until it has answered that interval's roll call.

  // The rest is about the current interval.
  heard: Map<WorkerId, Frozen<Member>> = Map(),
  unplaced: List<Pair> = [],
  pub readonly arrived: Map<Antenna, Frozen<Samples>> = Map(),
  pub readonly unconfirmed_report: Frozen<Report>? = none,
}
  claim @subscriptions.limit == @share.limits.feeds
  claim every id, member in @heard {
    member.id == id and (id != @id or member.share.limits == @share.limits)
  }

  // It holds only pairs that are in the array, whatever it hears.
  claim every pair, _ in @share.pairs { pair.high < @antennas }
  claim if @heard.get(@id) is some(own) {
    every pair, _ in own.share.pairs { pair.high < @antennas }
  }

  // Nothing that it hears can change who it is, or the limits that the operator gave it.
  claim every method { @id == old @id and @antennas == old @antennas }
  claim every method { @share.limits == (old self).share.limits }
  claim every method { @links.patience == (old self).links.patience }
  claim every method {
    if (old self).subscriptions.leftovers.is_empty() { @subscriptions.leftovers.is_empty() }
  }

// The shared clock says which interval it starts in. After the first, it may have run before, and
// any antenna may still be sending to it.
pub fn Worker.new(
  id: WorkerId,
  limits: Limits,
  workers: Size,
  antennas: AntennaCount,
  patience: Patience? = none,
  start: Interval = 1,
) -> Worker {
  claim result.id == id and result.antennas == antennas and result.share.limits == limits
  claim result.links.patience == patience
  claim result.is_fresh() and result.has_just_restarted == (start > 1)
  claim every antenna: Antenna {
    result.subscriptions.leftovers.has(antenna) == (start > 1 and antenna < antennas)
  }

  has_just_restarted = start > 1
  leftovers = indexes(if has_just_restarted { antennas } else { 0 }).map(at => Antenna(at))
  Worker {
    id,
    workers,
    antennas,
    share: Share(limits),
    subscriptions: Subscriptions(limits.feeds, Set.of(leftovers)),
    links: Links(patience),
    has_just_restarted,
  }
}

// It has no pairs, no feeds and no bad links, and has heard nothing.
pub spec fn Worker.is_fresh(self) -> Bool {
  @share.pairs.is_empty()
    and @subscriptions.slots.is_empty()
    and @arrived.is_empty()
    and @heard.is_empty()
    and @unconfirmed_report is none
    and every link: Antenna? { @links.misses(link) == 0 }
}

// Does the work that a step begins with.
pub fn Worker.begin(edit self, step: Step, now: Interval) {
  claim every antenna, _ in old @subscriptions.slots { @subscriptions.slots.has(antenna) }
  claim every antenna in old @subscriptions.leftovers { @subscriptions.expects(antenna) }
  claim @has_just_restarted == (old @has_just_restarted and step is not :roll_call)
  claim if step is :roll_call {
    @has_heard_only_itself(old @has_just_restarted)
  } else {
    identical(@heard, old @heard)
  }

  claim if step is :unsubscribe {
    @has_share_of(
      (old self).roll(),
      divide(ignore_dead_antennas((old self).roll()), @antennas, now),
    )
  } else {
    identical(@share, old @share)
  }

  // Its links are judged once in each interval, by what came in the one before.
  claim if step is :roll_call { @has_counted(old self) } else { identical(@links, old @links) }

  // It forgets the last interval's samples before the next ones come.
  claim if step is :samples { @arrived.is_empty() } else { identical(@arrived, old @arrived) }
  claim if step is :report {
    @unconfirmed_report is some(report) and @is_true_report(report)
  }

  match step {
    :roll_call => {
      @judge_links()
      @answer_roll_call()
    }
    :unsubscribe => {
      @take_share(now)
      @subscriptions.keep_only(@share.feeds, @links.bad().antennas)
    }
    :subscribe => {
      @subscriptions.give_leftovers_slots(@share.feeds)
      @subscriptions.join(@share.feeds)

      // Only samples can show that a bad link is back.
      @subscriptions.watch(@share.feeds, @links.bad().antennas)
    }
    :samples => @arrived.clear()
    :report => @unconfirmed_report = Frozen.of(@report(now))
  }
}

// Returns what to send in one round of a step, which is all that hasn't been confirmed yet.
pub fn Worker.outgoing(self, step: Step) -> List<Message> {
  claim every message in result {
    message.from == :worker(@id) and is_sent_in(message.body, step)
  }

  // It never asks for a feed that it has no slot for.
  claim every message in result {
    if message.body is :subscribe { message.to is :antenna(id) and @subscriptions.slots.has(id) }
  }

  // It sends the report that it made, until that's confirmed.
  claim every message in result {
    if message.body is :report(report) {
      step is :report and identical(@unconfirmed_report, some(report))
    }
  }

  claim if step is :report and @unconfirmed_report is not none {
    result.size == 1 and result[0].to is :collector and result[0].body is :report(_)
  }

  match step {
    :roll_call => {
      // Passing on what was heard keeps one bad link from making a worker look dead.
      heard = Frozen.of(@heard.values())
      peers = indexes(@workers).filter(id => id != @id)
      peers.map(id => @message(:worker(id), :present(heard)))
    }
    :unsubscribe => @subscriptions.to_stop().map(id => @message(:antenna(id), :unsubscribe))
    :subscribe => @subscriptions.that_are(:joining).map(id => @message(:antenna(id), :subscribe))
    :samples => []
    :report => {
      report = @unconfirmed_report else return []
      [@message(:collector, :report(report))]
    }
  }
}

pub spec fn is_sent_in(body: Body, step: Step) -> Bool {
  match step {
    :roll_call => body is :present(_)
    :unsubscribe => body is :unsubscribe
    :subscribe => body is :subscribe
    :samples => false
    :report => body is :report(_)
  }
}

pub fn Worker.receive(edit self, message: Message) {
  claim identical(@share, old @share) and identical(@links, old @links)
  claim @has_just_restarted == old @has_just_restarted

  // It gives up a slot or a leftover only when that antenna says that the feed has stopped.
  claim every antenna, _ in old @subscriptions.slots {
    @subscriptions.slots.has(antenna)
      or message.from == :antenna(antenna) and message.body is :unsubscribed
  }

  claim every antenna in old @subscriptions.leftovers {
    @subscriptions.leftovers.has(antenna)
      or message.from == :antenna(antenna) and message.body is :unsubscribed
  }

  // It keeps what it has heard, and adds the other workers that a roll call's message names.
  claim every id, member in old @heard { identical(@heard.get(id), some(member)) }
  claim every id, member in @heard {
    (old @heard).has(id)
      or message.body is :present(members)
        and any named in members.value { identical(named, member) }
  }

  claim if message.body is :present(members) {
    every member in members.value { member.id == @id or @heard.has(member.id) }
  }

  // Samples are kept under the antenna that sent them.
  claim every antenna: Antenna {
    if message.from == :antenna(antenna) and message.body is :samples(samples) {
      identical(@arrived.get(antenna), some(samples))
    } else {
      identical(@arrived.get(antenna), (old @arrived).get(antenna))
    }
  }

  claim message.body is :receipt or identical(@unconfirmed_report, old @unconfirmed_report)
  claim if message.body is :receipt { @unconfirmed_report is none }

  match (message.from, message.body) {
    (:worker(_), :present(members)) => for member in members.value {
      if member.id != @id and not @heard.has(member.id) { @heard[member.id] = member }
    }
    (:antenna(antenna), :unsubscribed) => @subscriptions.confirm_stopped(antenna)
    (:antenna(antenna), :subscribed) => @subscriptions.confirm_started(antenna)
    (:antenna(antenna), :samples(samples)) => {
      @subscriptions.confirm_started(antenna)  // The antenna's reply may have been lost.
      @arrived[antenna] = samples
    }
    (:collector, :receipt) => @unconfirmed_report = none
    else => panic("no node sends a worker that message")
  }
}

fn Worker.message(self, to: Node, take body: Body) -> Message {
  Message { from: :worker(@id), to, body }
}

// The feeds that it lacked a slot for, when the latest samples were sent. Its pairs needed them,
// its limit kept it from asking, and none came, which says nothing about their links.
pub fn Worker.slotless(self) -> Set<Antenna> {
  claim every antenna: Antenna {
    result.has(antenna)
      == (@share.feeds.has(antenna)
        and not @subscriptions.slots.has(antenna)
        and not @arrived.has(antenna))
  }

  @share.feeds.filter(antenna => not (@subscriptions.slots.has(antenna) or @arrived.has(antenna)))
}

// It has forgotten the last roll call, and says truly what it holds, receives and lacked a slot
// for, and which of its links are bad.
pub spec fn Worker.has_heard_only_itself(self, has_just_restarted: Bool) -> Bool {
  @heard.size == 1
    and @heard.get(@id) is some(own)
    and identical(own.share, @share)
    and own.bad_links == @links.bad()
    and own.has_just_restarted == has_just_restarted
    and every antenna: Antenna {
      own.receiving.has(antenna)
          == (@subscriptions.slots.get(antenna) == :receiving or @arrived.has(antenna))
        and own.arrived.has(antenna) == @arrived.has(antenna)
        and own.slotless.has(antenna) == @slotless().has(antenna)
        and own.unneeded.has(antenna)
          == (@subscriptions.slots.has(antenna) and not @share.feeds.has(antenna)
            or @subscriptions.leftovers.has(antenna) and not has_just_restarted)
    }
}

pub spec fn Worker.has_counted(self, before: Worker) -> Bool {
  arrived = Set.of(before.arrived.keys())
  needed = before.share.feeds.difference(before.slotless())
  @links.follows(before.links, needed, arrived, before.unconfirmed_report is none)
}

// Counts the last interval for or against each link. A feed that it had no slot for wasn't tried.
fn Worker.judge_links(edit self) {
  claim @has_counted(old self)

  tried = @share.feeds.difference(@slotless())
  @links.record(tried, Set.of(@arrived.keys()), had_receipt: @unconfirmed_report is none)
}

// Forgets the last roll call, and begins this one with its own entry.
fn Worker.answer_roll_call(edit self) {
  claim @has_heard_only_itself(old @has_just_restarted) and not @has_just_restarted

  entry = @entry()
  @heard.clear()
  @heard[@id] = Frozen.of(entry)
  @has_just_restarted = false
}

fn Worker.entry(self) -> Member {
  var unneeded = Set.of(@subscriptions.slots.keys()).difference(@share.feeds)

  // Leftovers count against its room only once it has had an interval in which to stop them.
  if not @has_just_restarted { unneeded.add_all(@subscriptions.leftovers) }
  Member {
    id: @id,
    share: @share,

    // A feed that it asked to stop is still received, for as long as its samples keep coming.
    receiving: Set.of(@subscriptions.that_are(:receiving) + @arrived.keys()),
    arrived: Set.of(@arrived.keys()),
    unneeded,
    slotless: @slotless(),
    bad_links: @links.bad(),
    has_just_restarted: @has_just_restarted,
  }
}

// Lists just those that it has heard of, by number, whatever order it heard them in.
pub fn Worker.roll(self) -> List<Frozen<Member>> {
  claim every seat in 0..result.size {
    every earlier in 0..seat { result[earlier].id < result[seat].id }
  }

  claim every member in result { identical(@heard.get(member.id), some(member)) }
  claim every id, _ in @heard {
    any member in result { member.id == id }
  }

  @heard.values().sorted_by(member => member.id)
}

// Workers that heard the same make the same division, so no two of them take the same pair.
pub proof fn peers_agree(one: Worker, other: Worker, now: Interval) {
  require one.antennas == other.antennas
  require every id: WorkerId { identical(one.heard.get(id), other.heard.get(id)) }
  claim identical(one.roll(), other.roll())
  claim identical(
    divide(ignore_dead_antennas(one.roll()), one.antennas, now),
    divide(ignore_dead_antennas(other.roll()), other.antennas, now),
  )

  ids = one.roll().map(member => member.id)
  other_ids = other.roll().map(member => member.id)
  prove every id in ids { other_ids.has(id) }
  same_members_sorted(ids, other_ids, (a, b) => a < b)
}

// It holds its own seat's share of the division, and lists the pairs that are in nobody's.
pub spec fn Worker.has_share_of(self, roll: [Frozen<Member>], division: Division) -> Bool {
  roll.size == division.shares.size
    and (any seat in 0..roll.size {
      roll[seat].id == @id and identical(@share, division.shares[seat])
    })
    and every pair: Pair {
      @unplaced.has(pair)
        == (pair.high < @antennas and every share in division.shares { not share.pairs.has(pair) })
    }
}

// Whoever wasn't heard is taken for dead, for this interval only.
fn Worker.take_share(edit self, now: Interval) {
  claim @has_share_of(
    (old self).roll(),
    divide(ignore_dead_antennas((old self).roll()), @antennas, now),
  )

  members = @roll()
  seat = members.find_where(member => member.id == @id) else panic("a worker hears itself")
  division = divide(ignore_dead_antennas(members), @antennas, now)
  @share = division.shares[seat]
  @unplaced = division.orphans()
}

// The report names those that it heard of, and has the right reading for each pair that it holds,
// from the samples that have arrived.
pub spec fn Worker.is_true_report(self, report: Report) -> Bool {
  report.worker == @id
    and (every id: WorkerId { report.heard.has(id) == @heard.has(id) })
    and (every pair: Pair { report.readings.has(pair) == @share.pairs.has(pair) })
    and (every pair, reading in report.readings { is_right(reading, pair, @arrived, @slotless()) })
    and is_permutation(report.feeds, @arrived.keys())
    and report.unplaced == @unplaced
    and report.bad_links == @links.bad()
}

fn Worker.report(self, now: Interval) -> Report {
  claim @is_true_report(result)

  Report {
    worker: @id,
    heard: Set.of(@heard.keys()),
    feeds: @arrived.keys().sorted(),
    readings: read_pairs(@share, @arrived, @slotless()),
    inherited: @share.pairs.count((_, since) => since == now),
    unplaced: @unplaced,
    bad_links: @links.bad(),
  }
}
