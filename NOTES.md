# Notes

## Open questions about the spec
- **What is "room"?** It's taken to be two limits for each worker: the feeds that it can receive,
  and optionally the pairs that it can multiply.
- **May a repair move a survivor's pairs?** Here it never does. So with tight limits a pair can stay
  a gap although dividing everything afresh would have found it a place.
- **May two workers work out the same pair?** A worker that's cut off can't be told from one that
  has crashed, so for a while both it and an heir may hold a pair. The collector counts one sum.
  The alternative, to wait for a majority, would stop a minority of survivors from inheriting.
- **Is an antenna paired with itself?** No. A pair is two different antennas, in either order.

## Rules that must always hold
1. No pair is counted twice: it contributes at most one sum to an interval.
2. Every sum is exactly the integer that one machine would get from that interval's samples.
3. No worker receives more feeds than its limit, or holds more pairs, whatever is lost.
4. An orphaned pair goes first to a worker with room that already receives both of its feeds.
5. No pair goes missing silently: in each interval it has a sum, or is reported as a gap.
6. Survivors inherit at the next interval. In an interval with no crash and no lost message, each
   pair has one worker, unless no survivor has room for it.
