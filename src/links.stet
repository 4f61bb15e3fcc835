// How a worker tells that a link to an antenna or the collector has gone bad.
import ./telescope { Antenna }

// How many intervals in a row a link has to fail before it's bad.
pub type Patience = Int where it >= 1

pub data BadLinks { antennas: Set<Antenna> = Set(), collector: Bool = false }

pub fn BadLinks.is_empty(self) -> Bool { @antennas.is_empty() and not @collector }

// For how many intervals in a row each link has failed. A count stops when it reaches the patience.
pub type Links {
  pub readonly patience: Patience?,  // With none, no link is ever bad.
  missed_samples: Map<Antenna, Int> = Map(),
  missed_receipts: Int = 0,
}
  claim every method { @patience == old @patience }

pub fn Links.new(patience: Patience?) -> Links {
  claim result.patience == patience
  claim result.misses(none) == 0 and every antenna: Antenna { result.misses(antenna) == 0 }

  Links { patience }
}

// The count for the link to this antenna, or with none to the collector.
pub spec fn Links.misses(self, antenna: Antenna?) -> Int {
  if antenna is some(id) { @missed_samples.get(id) else 0 } else { @missed_receipts }
}

pub spec fn Links.is_bad(self, antenna: Antenna?) -> Bool {
  @patience is some(patience) and @misses(antenna) >= patience
}

// Whatever comes over a link starts its count again. A bad link otherwise stays bad, and another
// has failed once more if it was needed.
pub spec fn Links.follows(
  self,
  before: Links,
  needed: Set<Antenna>,
  arrived: Set<Antenna>,
  had_receipt: Bool,
) -> Bool {
  @patience is none or every link: Antenna? {
    worked = if link is some(antenna) { arrived.has(antenna) } else { had_receipt }
    was_needed = if link is some(antenna) { needed.has(antenna) } else { true }
    if before.is_bad(link) and not worked {
      @is_bad(link)
    } else {
      @misses(link) == if was_needed and not worked { before.misses(link) + 1 } else { 0 }
    }
  }
}

// Counts an interval that has ended.
pub fn Links.record(edit self, needed: Set<Antenna>, arrived: Set<Antenna>, had_receipt: Bool) {
  claim @follows(old self, needed, arrived, had_receipt)

  patience = @patience else return
  @missed_samples.retain((antenna, misses) => {
    not arrived.has(antenna) and (needed.has(antenna) or misses >= patience)
  })

  spec kept = @missed_samples
  for antenna in needed {
    invariant every id: Antenna {
      before = kept.get(id) else 0
      is_missed = needed.has(id) and not _rest.has(id) and not arrived.has(id)
      (@missed_samples.get(id) else 0)
        == if is_missed and before < patience { before + 1 } else { before }
    }

    if arrived.has(antenna) { continue }
    edit misses = @missed_samples.get_or_insert(antenna, 0)
    if misses < patience { misses += 1 }
  }

  if had_receipt {
    @missed_receipts = 0
  } else if @missed_receipts < patience {
    @missed_receipts += 1
  }
}

pub fn Links.bad(self) -> BadLinks {
  claim every antenna: Antenna { result.antennas.has(antenna) == @is_bad(antenna) }
  claim result.collector == @is_bad(none)

  patience = @patience else return BadLinks {}
  BadLinks {
    antennas: Set.of(@missed_samples.keys().filter(id => @missed_samples[id] >= patience)),
    collector: @missed_receipts >= patience,
  }
}
