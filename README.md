# pairs

Simulates workers that divide every pair of a radio telescope's antennas among themselves, each
receiving as few feeds as it can, and that repair the division after crashes and lost messages.

    stet build                             # writes tmp/main
    tmp/main examples/crash.txt            # each interval's workers, sums and gaps
    tmp/main --brief examples/crash.txt    # without the pairs
    tmp/main --trace examples/crash.txt    # with every message

With no file, it reads the script from standard input. It exits with 0 after a run, even one with
gaps, 1 for a mistake in the script, and 2 for a wrong option or a file that it can't read.

## Scripts

    antennas 7
    workers 7 feeds 4
    intervals 4
    crash worker 2 in 2
    lose samples from antenna 0 to worker 0 in 4

Antennas and workers are numbered from 0, and intervals from 1. Lines come in any order, and `#`
starts a comment. Only `antennas` and `workers` are required. The same script gives the same run.

| Line | Meaning |
|-|-|
| `antennas N` | The size of the array. |
| `workers N feeds F [pairs P]` | Adds N workers that can each receive F feeds, and multiply P pairs (or any number). Repeat it for other limits. |
| `intervals N` | How many summing intervals to run. The default is 1. |
| `samples N` | Samples for each antenna and interval. The default is 64. |
| `seed N` | Chooses the noise that the antennas record, and the losses by `chance`. The default is 0. |
| `patience N` | A link is bad after it has failed in N intervals in a row, and its pairs are handed on. N is at least 1. Without this line, no link is ever bad. |
| `signal A V V …` | Antenna A records these 16-bit values, over and over, in place of noise. |
| `crash worker W in I [before STEP]` | W stops in interval I, by default just before it reports. A worker crashes at most once. |
| `restart worker W in I` | W starts again at the very beginning of interval I, and remembers nothing. It has to have a crash in an earlier interval, and restarts at most once. |
| `lose [STEP] [from NODE] [to NODE] [in I[..J]] [chance PERCENT] [at-most N]` | Loses the messages that match, in intervals I to J inclusive. What's left out matches anything. |

A NODE is `worker W`, `antenna A` or `collector`. A STEP is one of those below, and includes
replies.

A `lose` line is a mistake if its step, sender and receiver fit none of these. It's judged by the
line alone, so one that merely loses nothing in this run is accepted, as with `chance 0`.
- `roll-call`: from a worker to another worker.
- `unsubscribe` and `subscribe`: between a worker and an antenna, either way.
- `samples`: from an antenna to a worker.
- `report`: between a worker and the collector, either way.

## What the nodes do

There is no leader. Each interval has five steps, and all but `samples` get three tries.

1. **`roll-call`** Each worker tells the others its limits, pairs and feeds, and passes on what it
   has heard. Then each divides the pairs among those that it heard of, by the same rule, and takes
   its own share. Holders keep their pairs, unless they're unfit (see below). An orphan goes to a
   worker with room that already receives both feeds, and failing that to one that has to add feeds.
2. **`unsubscribe`** Workers stop the feeds that they no longer need.
3. **`subscribe`** Workers ask for extra feeds. A feed takes up a *slot*, which counts against the
   limit, from the request until its antenna confirms that it has stopped.
4. **`samples`** Each antenna sends the interval's samples to its subscribers.
5. **`report`** Workers send their sums and gaps to the collector, which keeps each pair's first
   sum.

The nodes share a clock, and a message arrives at once or never. Antennas and the collector don't
crash, but can be cut off. src/worker.stet and src/division.stet have the workers' rules.

A worker *lacks a slot* for a feed in an interval if its pairs need it, its limit keeps it from
asking, and no samples come. That happens while feeds that it can't stop take up its slots. It isn't
a fault of that feed's link, so it doesn't count toward a bad one. But at the next roll call, with
or without `patience`, the worker is unfit for the pairs that need the feed, and they're handed on.

An interval's *roll* is all the workers that any worker whose report arrived had heard of at the
roll call. A worker always hears of itself. A gap's reason is the first of these that applies:

| Reason | When |
|-|-|
| `worker W got no samples from antenna A`, or `worker W had no slot for antenna A` | A worker that holds the pair reported so. |
| `no worker had room` | A worker that heard of the whole roll reported so. |
| `not reported` | No report arrived, or none did from some worker on the roll. |
| `the roll call was incomplete` | Otherwise. Workers that heard different things each left it out. |

Extra feeds are chosen to leave out the fewest pairs, then to keep down the most feeds on any
worker, and then the total. That's a heuristic, which starts from finite planes, so it can miss the
best division. With 256 antennas and 57 workers, nobody needs more than 38 feeds.

## Filling a plane

Workers that *fill* a finite plane cover every pair in a first division, whatever spare workers are
added, and wherever they come in the script. There are two planes of each order q that's a prime or
a power of one:

| Plane | Points | Lines | Points on each line |
|-|-|-|-|
| affine | q² | q² + q | q |
| projective | q² + q + 1 | q² + q + 1 | q + 1 |

Antenna A is at point A modulo the number of points. Filling takes a different worker for each line,
which is heard at the roll call and has:
- `feeds` of at least the number of antennas on that line.
- `pairs` of at least the number of pairs among those antennas, rounded up, where a pair of two at
  the same point counts as 1/(q + 1).

If the points divide the antennas evenly, all lines are alike, and that's an even share of the
pairs. So `workers 7 feeds 6 pairs 13` fills the projective plane of order 2 for 14 antennas.
Otherwise the lines differ, and `planes` in src/patterns.stet lists the points on each. Limits that
would do for the next multiple of the points are always enough.

Workers that fill no plane may still cover every pair, but then adding a spare can open gaps.

## Bad links

Without `patience`, a worker keeps its pairs even if a failed link keeps them from being summed.
examples/patience.txt has one hand its pair on:

    antennas 3
    workers 4 feeds 2
    intervals 4
    patience 2
    lose from worker 1 to collector in 1..3

That pair is a gap in intervals 1 and 2, and worker 3 sums it from then on. A worker's line ends
with the bad links that it named at the roll call, so that the fault isn't hidden. With `--brief`:

    interval 4: 3 sums, 0 gaps
      worker 0: 1 pair, 2 feeds
      worker 1: 0 pairs, 0 feeds, bad links: collector
      worker 2: 1 pair, 2 feeds
      worker 3: 1 pair, 2 feeds

A worker's link to an antenna turns *bad* after N intervals in a row in which its pairs needed that
feed, it had a slot for it, and no samples came. Its link to the collector does after N in a row
with no receipt. A link stays bad until samples or a receipt come over it, so a worker keeps or asks
for the feed over each bad link, unless its pairs need the slot. Workers learn of each other's bad
links only at the roll call. A worker is *fit* for a pair if it has no bad link to either antenna or
to the collector, and lacked a slot for neither feed in the last interval.

1. Of several holders, a fit one keeps a pair ahead of an unfit one.
2. Orphans go first to workers with room that already receive both feeds, not counting a feed over a
   bad link. Among those, and then among the rest, fit workers come first.
3. A pair that stayed with an unfit holder in 1 is *stuck*. It moves to a fit worker with room,
   chosen as for an orphan. If there's none, it stays, and is tried again in each interval.

The holder's other pairs stay with it, and nothing moves back just because a link is good again.

An antenna is *dead* if at least two workers have a bad link to it, and no worker got its samples in
the last interval. Each worker judges that among those that it heard of, and its division ignores
bad links to a dead antenna. **That's a guess, and can be wrong either way.** A working antenna
that's cut off from all of its two or more subscribers looks dead, so its pairs stay gaps although a
spare worker might reach it. And a broken antenna with one subscriber doesn't look dead until a
second worker's link to it has turned bad, so its pairs can be moved for nothing.

## Restarts

A restarted worker answers that interval's roll call with no pairs, no feeds and no bad links. From
then on it's like any other, and has no right to its old pairs. In examples/restart.txt, two crashes
leave 117 gaps. Restarting one worker leaves 41, and restarting the other leaves none.

**Restart crashed workers together.** If nothing is lost, and a first division among all the workers
covered every pair, then restarting all the crashed ones in one interval covers every pair again,
and no survivor's pair moves. Restarts in different intervals needn't manage that. The first worker
back takes whatever pairs it can, and the rest may then not fit the others. Nor is it promised after
a crash before the first roll call, which leaves that worker out of the first division.

No antenna is told of a restart, so they're still sending the worker's old feeds, and it doesn't
know which those are. It asks every antenna to stop, and then subscribes and sums in the same
interval. **If those requests or their replies are lost, it waits rather than risk its feed limit.**
Each antenna that hasn't confirmed takes up a slot, even one that was never sending to it.

## What large runs cost

No script is refused for what it would cost. Memory grows with the pairs and the samples, and with
the workers times the pairs that have no room. A roll call's time grows with the cube of the
workers. These were measured on four cores.

| Antennas | Workers | Run | Time | Memory |
|-|-|-|-|-|
| 256 | 57, with 48 feeds | five intervals, two crashes | 2 s | 50 MB |
| 1,024 | 64, with 200 feeds | five intervals, two crashes | 45 s | 430 MB |
| 1,024 | 64, with 200 feeds | five intervals, two crashes and two restarts | 50 s | 430 MB |
| 1,024 | 64, with 200 feeds | five intervals, `patience 1`, four lasting faults | 55 s | 480 MB |
| 1,024 | 64, with 16 feeds | one interval, nearly all gaps | 15 s | 1.1 GB |
| 512 | 13, with 256 feeds and 10,063 pairs | two intervals, `patience 1`, 5% of samples lost | 1 s | 120 MB |
| 256 | 272, with 16 feeds | one interval, filling a plane | 10 s | 50 MB |
| 8 | 400, with 4 feeds | one interval | 1.5 s | 20 MB |
| 8 | 1,000, with 4 feeds | one interval | 25 s | 90 MB |

## What's proved, and what's tested

The proofs say that nothing wrong is counted or sent, and not that anything gets through. They begin
with a script that has been read, and end at the collector's list of pairs. They don't rule out a
panic, or a run that never ends.

Proved of the nodes together, for every script of crashes, restarts and losses:
- Every sum that the collector has at the end of an interval is the exact integer that one machine
  would get from what the two antennas recorded in that interval. It never overflows.
- No worker is sent more feeds than the script allows it, counting those from before a restart.
- A running worker is sent only feeds that it has set a slot aside for. The exception is an old feed
  that a restarted worker is still trying to stop.
- A restart makes a worker forget its pairs, feeds and bad links, and changes no other node. So the
  antennas go on sending its old feeds.
- No worker holds more pairs than the script allows it, or a pair that's outside the array.

Proved of each node, whatever it hears:
- Once a pair has a sum in an interval, the collector never adds to it or replaces it. It lists each
  pair exactly once, with the first sum that was reported, or else as a gap.
- A gap's reason is the first in the table above that applies to the reports that the collector has.
  Their order matters only to which holder's missing feed is named.
- A worker's report lists the workers that it heard of, its bad links, and every pair that it holds.
  Each pair has its sum, or else names one of its two feeds whose samples didn't arrive. It says
  `had no slot` just if it has none for that feed.
- A worker's own entry in a roll call has the pairs that it holds, its bad links, the feeds that it
  lacked a slot for, and those that it believes it receives. That this belief is right, and that it
  sends the entry to the others, is only tested.
- A worker divides the pairs among just the workers that it heard of, and takes its own share. Its
  pairs change at no other time while it runs. Workers that heard the same make the same division.
- A worker's links turn bad and good again as described above. Its division ignores the bad links to
  antennas that look dead, and no others.

Proved of the division that one worker makes from one roll call:
- No pair has two workers, and a pair that's held is never dropped.
- A pair leaves its holders only if none of them is fit, and only for a fit worker within its
  limits. Otherwise it stays with a fit holder if there is one, then with whoever has held it
  longest, and then with the lower-numbered.
- An orphan goes to a *receiver*, a worker that already receives both of its feeds, if one has room.
  Pairs that need a new feed can't take that room first. A confirmed subscription counts as
  receiving, unless its link is bad.
- An orphan passes over no worker that's left with room and comes first. Receivers come first, then
  fit workers, and then receivers that got both feeds' samples in the last interval. A stuck pair
  follows the same order, among fit workers.
- A pair is left out only if nobody is left with room for it, and stays stuck only if no fit worker
  is.

Those rules on a division have these gaps:
- **Room is what's left once the other pairs are placed.** A better placement might have covered a
  pair that's left out. REVIEWS.md has examples.
- Only the feeds that a worker's pairs need count against its room. So it can be given a pair while
  a feed that it can't stop takes up the slot, and that pair is then a gap until it's handed on.
- The two rules on orphans' order don't cover room that a worker gains by handing on stuck pairs.
- Workers that heard different things make different divisions. Between them, they can work out a
  pair twice, in which case one sum counts, or leave it as a gap.

Checked as it runs, where a failure would stop the program: that the planner names only workers that
exist and pairs that are waiting for one, that a pair's two lists of samples are the same size, and
that each node gets only the kinds of message that are meant for it. A planned move that doesn't fit
is skipped.

Only tested, mostly on random scripts of crashes, restarts and losses, with up to 48 antennas and 32
workers:
- The work gets done. Workers pass on what they hear and subscribe to the feeds that they need, and
  after one interval without failures, a pair is a gap only if no worker is left with room for it.
- The rules on holders and orphans hold between workers, judged by the messages that arrived. For
  orphans, that's among workers that heard the same roll call, whatever else was lost.
- So do the rules on fit workers and stuck pairs, with or without `patience`. That no pair is
  dropped or left stuck is among workers that heard the same roll call.
- Where no request to an antenna or reply is lost, a worker's pairs get their feeds, and its bad
  links get the slots that are left. Lost requests and replies are tried in a few examples.
- A link to an antenna is blamed, by `got no samples` or as bad, only if a message over it was lost.
- Until a link turns bad, a run prints what it does without `patience`.
- In an interval with no crash or loss, a restarted worker sums all of its pairs, and no pair that
  it has room for is a gap. Until the first restart, a run prints what it does with none.
- Restarting all the crashed workers together covers every pair again, on the terms above.
- Without `patience`, a worker that stops hearing roll calls, or can't stop a feed, doesn't keep an
  orphan from a sound worker with room, unless it receives both feeds, or it has only just restarted
  or gone wrong. NOTES.md has the faults that leave lasting gaps.
- In one division with no unfit worker, an orphan that needs a new feed goes where there's room
  already, before it goes to a worker that has no room for it until it stops a feed or gives back a
  pair.
- Workers that fill a plane cover every pair in a first division, whatever spares are added. That's
  tested on planes of up to 306 workers. The planes themselves are tested up to order 32, and what
  they're built from up to 256.
- `no worker had room` is true as far as the worker that said so had heard, and is never said of a
  pair that a worker on the roll came into the interval holding.
- `the roll call was incomplete` appears only if a worker that reported missed some of the roll.
- The printed totals, workers, bad links, sums and reasons, which are compared with a model's, line
  by line.
- A `lose` line is accepted just if its step, sender and receiver fit a message that's really sent.
- How few feeds are used, reading scripts, what the antennas record, that crashes, restarts and
  losses happen when the script says, and the text of `--trace`.

The scripts in test/ run the built program. Two check every sum against awk's, on 16 antennas in a
storm of losses and on 256 with two crashes. Another checks which pairs move and which stay gaps, on
256 antennas with bad links, and one checks the gaps and feeds on 256 with restarts. The last two
check that tight pair limits don't make handing on slow, and that planes of order 13 and 16 are
covered.
