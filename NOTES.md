# Notes

## Open questions about the spec
- **Should "no worker had room" be reworded where more hardware isn't needed?** It's given just as
  README.md's table says, which leaves two such cases. With `antennas 64`, `workers 20 feeds 16` and
  `lose roll-call in 1`, 158 pairs have it from interval 2 on, since the room is taken by pairs that
  never move. And if the only report is from a worker that heard nobody, it's the whole roll.

## Rules that must always hold
1. No pair is counted twice: it contributes at most one sum to an interval.
2. Every sum is exactly the integer that one machine would get from that interval's samples.
3. No worker receives more feeds than its limit, or holds more pairs, whatever is lost.
4. An orphaned pair goes first to a worker with room that already receives both of its feeds.
5. No pair goes missing silently: in each interval it has a sum, or is reported as a gap.
6. Survivors inherit at the next interval. In an interval with no crash and no lost message, each
   pair has one worker, unless no survivor has room for it.
7. A gap is put down to lack of room only on the word of a worker that heard of the whole roll.
8. `the roll call was incomplete` appears only where some worker that reported hadn't heard of the
   whole roll.

## Other rules that a user would notice
- Room is a limit on the feeds that a worker can receive, and an optional one on its pairs.
- No antenna is paired with itself. A pair is two different antennas, in either order.
- Two workers may work out one pair, since one that's cut off can't be told from one that has
  crashed. One sum counts.
- A repair doesn't move a survivor's pairs. So with tight limits a pair can stay a gap although
  dividing everything afresh would have found it a place.
- A worker that hears no roll call is judged like any other, by what it tells the others. If it's at
  its limit of pairs and receives both of an orphan's feeds, the orphan can be left to it, and is
  then a gap until it hears again.
- A worker that misses a whole roll call is taken for dead in that interval only. When it's heard
  again, whoever has held a pair longer keeps it, and on a tie the lower-numbered worker does.
- A worker "already receives" a feed if its subscription is confirmed, or if that feed's samples
  reached it in the last interval, as they do after a request to stop them was lost. Among such
  workers, those that got both feeds' samples in the last interval come first.
- An orphan that needs a new feed goes where there's room already, before it goes to a worker that
  would first have to give back a pair or stop a feed.
- Pairs are never moved to even things out. A first division that was made during a partition can
  stay lopsided, and a worker that the first division didn't need stays idle until there are orphans.
- A worker that answers the roll call keeps its pairs even if it can't reach an antenna or the
  collector, and can be given more. They're gaps until the link is back, even if a spare is idle.
- A worker that crashes before an interval's roll call is replaced in that same interval.
- Lost samples aren't sent again, and a report that's lost three times isn't sent later.
- A worker's line shows the feeds whose samples arrived, and `new` counts the pairs that it took on
  in that interval.
- A gap names a missing feed if a holder reported one, even if another worker found no room. It's
  the last such report's, and the lower-numbered antenna if both feeds were missing.
- The `lose` lines are tried in order, and `at-most` counts over the whole run.
- A script is refused if it repeats a setting, gives a worker two crashes or an antenna two signals,
  or names a node or an interval that doesn't exist.
- There can be up to 65,536 antennas, 65,536 workers on a line, and 2^32 samples in an interval.
  No size below those is refused, though memory or time is likely to run out first.
