// Slow and plain answers about pairs and feeds, which share no code with the workers.
import /src/script { Script }
import /src/share { Limits }
import /src/sky
import /src/telescope { Interval, Pair }

pub fn feeds_for(pairs: Set<Pair>) -> Set<Int> {
  Set.of(pairs.keys().flat_map(pair => [Int(pair.low), Int(pair.high)]))
}

pub fn one_machine(script: Script, pair: Pair, interval: Interval) -> Int {
  low = sky.record(script, pair.low, interval)
  high = sky.record(script, pair.high, interval)
  List.filled_by(script.samples, at => Int(low[at]) * Int(high[at])).sum()
}

pub fn has_both(feeds: Set<Int>, pair: Pair) -> Bool {
  feeds.has(pair.low) and feeds.has(pair.high)
}

pub fn has_either(feeds: Set<Int>, pair: Pair) -> Bool {
  feeds.has(pair.low) or feeds.has(pair.high)
}

pub fn could_take(limits: Limits, held: Set<Pair>, pair: Pair) -> Bool {
  feeds = Set.of((held.keys() + [pair]).flat_map(each => [each.low, each.high]))
  held.size < limits.pairs and feeds.size <= limits.feeds
}
