# Notes

## Open questions about the spec
None.

## Rules that must always hold
1. In each interval, each pair contributes exactly one sum or is reported as a gap.
2. Every sum is exactly the integer that one machine would get from that interval's samples.
3. No worker receives more feeds than its limit, or holds more pairs, whatever is lost. Feeds that
   are left over from before a restart count.
4. An orphaned pair goes first to a worker with room that already receives both of its feeds. A feed
   over a bad link doesn't count as received, unless its antenna is dead.
5. Survivors inherit at the next interval. In an interval with no crash and no lost message, each
   pair has one worker, unless no running worker, restarted or not, has room for it.
6. A gap's reason goes by who heard of the whole roll. `no worker had room` takes the word of a
   worker that did, and `the roll call was incomplete` takes a report from one that didn't.
7. Handing on never drops a pair or shuffles a sound one. In any worker's division, a held pair
   leaves its holders only if none of them is fit, and only for a fit worker within its limits. It
   stays stuck only if no fit worker is left with room for it.
8. A link to an antenna is blamed, by `got no samples` or as bad, only if some message over it has
   been lost.
9. If nothing is lost, and a first division among all the workers covered every pair, then
   restarting all the crashed workers in one interval covers every pair again. No survivor's pair
   moves.
10. Workers that fill a plane, as README.md defines that, cover every pair in a first division,
    whatever spares are added.

## Other rules that a user would notice
- `no worker had room` is also said where the only report is from a worker that heard nobody, which
  is then the whole roll.
- A worker that hears no roll call is judged like any other, by what it tells the others. If it's at
  its limit of pairs and receives both of an orphan's feeds, the orphan can be left to it, and is
  then a gap until it hears again.
- A worker that misses a whole roll call is taken for dead in that interval only. One that crashes
  before an interval's roll call is replaced in that same interval.
- A worker also "already receives" a feed if that feed's samples reached it in the last interval,
  as they do after a request to stop them was lost.
- An orphan that needs a new feed goes where there's room already, before it goes to a worker that
  would first have to give back a pair or stop a feed, even one that's only kept for a bad link.
  But a fit worker that has to do that comes before an unfit one that doesn't.
- A plane of order 13 or more is used only if a first division would otherwise leave gaps. So with
  looser limits, its workers can be given more feeds than the plane needs.
- Pairs are never moved to even things out. A first division that was made during a partition can
  stay lopsided, and a worker that the first division didn't need stays idle until there are orphans
  or stuck pairs.
- Without `patience`, a worker that can't reach an antenna or the collector can still be given more
  pairs.
- Until a link is bad, an interval in which no pair needed its feed starts its count again. So does
  one in which the worker lacked a slot for that feed.
- A lack of slots makes a worker unfit at the next roll call only, even for a dead antenna's feed.
  Once it has handed those pairs on, it's fit again, though the slot may still be taken.
- A stuck pair takes up its holder's room until it has moved. The room that it leaves is offered in
  the same interval, first to orphans that were left out and then to other stuck pairs. An orphan
  that already has a place stays there, and two full workers don't swap their stuck pairs.
- An orphan that goes to an unfit worker isn't stuck until the next interval.
- Nothing moves back just because a link is good again.
- If a worker's pairs need more slots than are free, it stops every feed that it only keeps for a
  bad link, since it can't tell which stops will be confirmed. It asks for them again in the same
  interval, lowest antenna first, as far as slots are left. A link that gets no slot stays bad.
- A restarted worker repeats its request to stop in each interval, until that antenna confirms.
  While more antennas have yet to confirm than it has slots, it subscribes to nothing. Samples that
  still come are shown on its line and used.
- Restarted workers get back their pairs of the first division only if that places every orphan, and
  the usual plan doesn't.
- At its first roll call, a restarted worker has the room of one that was idle. At later ones, the
  antennas that haven't confirmed count as feeds that it has yet to stop.
- A report that's lost three times isn't sent later.
- If several holders report a missing feed, the gap names the last such report's. It names the
  lower-numbered antenna if both feeds were missing.
- The `lose` lines are tried in order, and `at-most` counts over the whole run.
- A script is refused if it repeats a setting, gives an antenna two signals, or names a node or an
  interval that doesn't exist. A mistake in a `restart` line is reported only if no other line has
  one.
- There can be up to 65,536 antennas, 65,536 workers on a line, and 2^32 samples in an interval.
  Memory or time is likely to run out well before those.
