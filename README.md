# pairs

A radio telescope combines its antennas two at a time. For each *pair* of different antennas, it
multiplies their samples and adds up the products, which gives one sum in each interval of time. An
antenna's stream of samples is its *feed*. A *worker* is a machine that sums some of the pairs. It
can receive only a few feeds, so its pairs have to share antennas. A *gap* is a pair that has no sum
in an interval.

This program simulates workers that divide the pairs among themselves, keep down the feeds that each
needs, and repair the division after failures. You give it a script of the workers' limits, crashes
and lost messages, and it prints the sums and the gaps.

## Running it

The script in examples/repair.txt has three workers that can each receive three feeds. One of them
crashes in the second interval.

    antennas 3
    workers 3 feeds 3
    intervals 3
    crash worker 1 in 2

Build the program with `stet build`, and run `tmp/main examples/repair.txt`. It prints this:

    interval 1: 3 sums, 0 gaps
      worker 0: 1 pair (1 new), 2 feeds (0 1)
      worker 1: 1 pair (1 new), 2 feeds (0 2)
      worker 2: 1 pair (1 new), 2 feeds (1 2)
      0-1 = 33864 from worker 0
      0-2 = 15744 from worker 1
      1-2 = 40602 from worker 2
    interval 2: 2 sums, 1 gap
      worker 0: 1 pair, 2 feeds (0 1)
      worker 1: no report
      worker 2: 1 pair, 2 feeds (1 2)
      0-1 = 43447 from worker 0
      0-2 gap: not reported
      1-2 = 9230 from worker 2
    interval 3: 3 sums, 0 gaps
      worker 0: 2 pairs (1 new), 3 feeds (0 1 2)
      worker 1: no report
      worker 2: 1 pair, 2 feeds (1 2)
      0-1 = 4427 from worker 0
      0-2 = 37726 from worker 0
      1-2 = 6546 from worker 2

Each worker's line counts its pairs, says how many of them are new to it, and lists the feeds whose
samples arrived. The crash makes 0-2 a gap in interval 2, and leaves it an *orphan*, which is a pair
that no worker holds. Worker 0 has *room* for it, since one more pair and its feeds are within that
worker's limits. So in interval 3 it subscribes to feed 2 and takes the pair on.

`--brief` leaves out the pairs, and `--trace` adds every message. With no file, the program reads
standard input. It exits with 0 after a run, even one with gaps, with 1 for a mistake in the script,
and with 2 for a wrong option or a file that it can't read. There are more scripts in examples/.

## What's proved, and what's only tested

SPEC.md makes three promises.

1. **Each pair has at most one sum in an interval, and it's the integer that one machine would
   get.** This is proved for every script of crashes, restarts and losses. No sum overflows.
2. **An orphan goes first to a worker with room that already receives both feeds.** This is proved
   of the division that one worker makes from what it has heard, apart from room that's freed by
   handing pairs on. That workers are right about what they receive, and that the rule holds between
   those that heard the same, is only tested.
3. **No worker is sent more feeds than its limit.** This is proved for every script, and counts the
   feeds from before a restart.

The proofs say that nothing wrong is counted or sent, and not that anything gets through. They begin
with a script that has been read, and end at the list of sums and gaps. They don't rule out a panic,
or a run that never ends. The lists below use words that the reference explains.

These are proved too:
- A worker holds no more pairs than its limit, and none outside the array. While it runs, it's sent
  only feeds that it has a slot for, or old ones that it's trying to stop after a restart.
- A restart makes a worker forget its pairs, feeds and bad links, and changes no other node.
- A worker's roll-call entry has its pairs, its bad links, the feeds that it lacked a slot for, and
  those that it believes it receives.
- A worker divides the pairs among just those that it heard of, and takes its own share. Its pairs
  change at no other time while it runs. Workers that heard the same make the same division.
- That division follows the five rules under "How pairs are divided". The order in rules 2 to 4
  isn't proved of a worker with stuck pairs, which can gain room by handing them on.
- Links turn bad and good again as "Bad links" says, and only those to dead antennas are ignored.
- A report lists the workers heard of, the bad links, and each held pair with its sum or a feed
  whose samples didn't arrive. It says `had no slot` just if there was none for that feed.
- The collector lists each pair once, with its first sum or the first reason under "Gaps" that
  applies. The reports' order matters to a gap only in which holder's missing feed is named.

The program checks as it runs, and would stop, if the planner named a worker that doesn't exist or a
pair that isn't waiting, if a pair's two lists of samples differed in size, or if a node got the
wrong kind of message. It skips a planned move that doesn't fit.

The rest is only tested, mostly on random scripts with up to 48 antennas and 32 workers:
- The work gets done. Workers send their entries, pass on what they hear and subscribe to their
  feeds. In an interval without failures, a pair is a gap only if no worker is left with room for
  it.
- The rules of a division hold between workers, judged by the messages that arrived. Those on
  orphans, and on pairs that are dropped or left stuck, are tried among workers that heard the same.
- A worker's pairs get their feeds, and its bad links get the slots that are left. Lost requests and
  replies are tried in only a few examples.
- A link to an antenna is blamed only if a message over it was lost, and the roll call only if a
  worker missed some of it. `no worker had room` is true as far as the worker that said so had
  heard.
- Without `patience`, a worker that stops hearing roll calls or can't stop a feed doesn't keep an
  orphan from a sound worker with room, unless it receives both feeds, or has only just restarted or
  gone wrong.
- Restarting together closes the gaps, and workers that fill a plane cover every pair, on the terms
  below. Filling is tried with up to 306 workers, and the planes themselves up to order 32.
- The printed totals, workers, sums and reasons match a model's, line by line.
- Tests alone also cover how few feeds are used, reading scripts, what the antennas record, that
  failures happen when the script says, and the text of `--trace`.

The scripts in test/ run the built program on larger arrays, and two of them check every sum against
awk's. To check everything, run `stet prove --thorough` and `stet test --thorough --scripts`.

## Reference

### Scripts

Antennas and workers are numbered from 0, and intervals from 1. Lines come in any order, and `#`
starts a comment. Only `antennas` and `workers` are required. The same script gives the same run.

| Line | Meaning |
|-|-|
| `antennas N` | The array has N antennas. |
| `workers N feeds F [pairs P]` | There are N more workers, which can each receive F feeds and multiply P pairs (or any number). Repeat it for other limits. |
| `intervals N` | The run has N intervals. The default is 1. |
| `samples N` | Each antenna records N samples in an interval. The default is 64. |
| `seed N` | This chooses the noise that the antennas record, and the losses by `chance`. The default is 0. |
| `patience N` | A link is bad once it has failed in N intervals in a row. N is at least 1. Without this line, no link is ever bad. |
| `signal A V V …` | Antenna A records these 16-bit values, over and over, in place of noise. |
| `crash worker W in I [before STEP]` | W stops in interval I, by default just before it reports. A worker crashes at most once. |
| `restart worker W in I` | W starts again at the very beginning of interval I. It needs a crash in an earlier interval, and restarts at most once. |
| `lose [STEP] [from NODE] [to NODE] [in I[..J]] [chance PERCENT] [at-most N]` | The messages that match are lost, in intervals I to J inclusive. What's left out matches anything. |

A NODE is `worker W`, `antenna A` or `collector`, which is the node that gathers the sums. A STEP is
one of those below, and includes replies. A `lose` line is a mistake if its step, sender and
receiver fit no message there. One that merely loses nothing in this run is accepted.

### An interval

There is no leader. The nodes share a clock, and a message arrives at once or never. Antennas and
the collector don't crash, but can be cut off. Each step but `samples` gets three tries.

| Step | What happens |
|-|-|
| `roll-call` | Each worker tells the other workers its limits, pairs, feeds and bad links, and passes on what it has heard. Then each divides the pairs. |
| `unsubscribe` | Workers ask antennas to stop the feeds that they no longer need, and the antennas confirm. |
| `subscribe` | Workers ask antennas for extra feeds, and the antennas confirm. |
| `samples` | Each antenna sends its samples to the workers that subscribe. |
| `report` | Workers send their sums and gaps to the collector, which sends each a receipt. |

A feed takes up a *slot*, which counts against the limit, from the request until its antenna
confirms that it has stopped. So feeds that a worker can't stop may use up its slots. It *lacks a
slot* for a feed if its pairs need that feed, its limit keeps it from asking, and no samples come.

### How pairs are divided

A worker is *fit* for a pair if it has no bad link to either antenna or to the collector, and lacked
a slot for neither feed in the last interval. It's a *receiver* if it already receives both feeds. A
confirmed subscription counts as receiving, but no feed over a bad link does.

1. No pair has two workers, and a held pair is never dropped. Of several holders, a fit one keeps
   it, then whoever has held it longest, and then the lower-numbered.
2. An orphan goes to a receiver if one has room. Pairs that need a new feed can't take that room
   first.
3. An orphan passes over no worker that's left with room and comes first. Receivers come first, then
   fit workers, and then receivers that got both feeds' samples in the last interval.
4. A pair whose holders are all unfit is *stuck*. It's *handed on* to a fit worker with room, in the
   same order. No other held pair moves.
5. A pair is left out only if nobody is left with room for it, and stays stuck only if no fit worker
   is.

A planner chooses the extra feeds, so as to leave out the fewest pairs, then to keep down the most
feeds on any worker, and then the total. It's a heuristic, and can miss the best division. With 256
antennas and 57 workers, nobody needs more than 38 feeds.

### Gaps

An interval's *roll* is all the workers that any worker whose report arrived had heard of, counting
itself. A gap's reason is the first of these that applies.

| Reason | When |
|-|-|
| `worker W got no samples from antenna A`, or `worker W had no slot for antenna A` | A worker that holds the pair reported so. |
| `no worker had room` | A worker that heard of the whole roll reported so. |
| `not reported` | No report arrived, or none did from some worker on the roll. |
| `the roll call was incomplete` | Otherwise, workers that heard different things each left it out. |

### Bad links

With `patience N`, a worker's link to an antenna turns *bad* after N intervals in a row in which its
pairs needed that feed, it had a slot for it, and no samples came. Its link to the collector does
after N in a row with no receipt. A link stays bad until samples or a receipt come over it, so a
worker keeps or asks for the feed over each bad link, unless its pairs need the slot. Its line ends
with the bad links that it named at the roll call, as in `bad links: antenna 0, collector`.

An antenna is *dead* if at least two workers have a bad link to it, and no worker got its samples in
the last interval. Each worker judges that among those that it heard of, and its division ignores
bad links to a dead antenna.

### Restarts

A restarted worker answers that interval's roll call with no pairs, feeds or bad links, and has no
right to its old pairs. The antennas are still sending its old feeds, and it doesn't know which
those are. So it asks every antenna to stop, and then subscribes and sums in the same interval.

Suppose that nothing is lost, and that a first division among all the workers covered every pair.
Then restarting all the crashed workers in one interval covers every pair again, and no survivor's
pair moves.

### Filling a plane

A finite plane is a set of points and lines in which any two points share one line. Workers that
*fill* one cover every pair in a first division, whatever spare workers are added, and wherever they
come in the script. There are two planes of each order q that's a prime or a power of one.

| Plane | Points | Lines | Points on each line |
|-|-|-|-|
| affine | q² | q² + q | q |
| projective | q² + q + 1 | q² + q + 1 | q + 1 |

Antenna A is at point A modulo the number of points. Filling takes a different worker for each line,
which is heard at the roll call. Its `feeds` must cover the antennas on that line, and its `pairs`
the pairs among them, rounded up, where a pair of two at the same point counts as 1/(q + 1). So
`workers 7 feeds 6 pairs 13` fills the projective plane of order 2 for 14 antennas.

If the points don't divide the antennas evenly, the lines differ, and src/planes.stet works out the
points on each. Limits that would do for the next multiple of the points are always enough.

### Limits that an operator must know

- **`no worker had room` doesn't always mean that more hardware is needed.** Room is what's left
  once the other pairs are placed, and a pair never leaves a fit worker to make room. This script
  leaves 16 lasting gaps, though every worker is sound, and it leaves none without its last line.

      antennas 64
      workers 13 feeds 22
      intervals 4
      lose roll-call to worker 3 in 1

- **Workers that heard different things make different divisions.** They can leave a pair as a gap,
  or work it out twice. Then one sum counts, and the other is dropped as a duplicate.
- **Without `patience`, only a lack of slots makes a worker unfit.** So a pair behind a failed link
  is a gap until the link is back, even if a spare worker is idle.
- **That an antenna is dead is a guess.** A working one that's cut off from all of its two or more
  subscribers looks dead, so its pairs stay gaps although a spare might reach it. A broken one with
  one subscriber doesn't look dead until a second link has turned bad, so its pairs can be moved for
  nothing.
- **A worker can be given a pair that it has no slot for,** since only the feeds that its pairs need
  count against its room. That pair is a gap until the slot is free or the pair is handed on.
- **A restarted worker waits rather than risk its feed limit.** Each antenna that hasn't confirmed
  the stop takes up a slot, even one that was never sending to it.
- **Restart crashed workers together.** Otherwise the first one back takes whatever pairs it can,
  and the rest may not fit the others. Even together, they may leave gaps if one of them crashed
  before the first roll call.
- **A spare can open gaps** among workers that fill no plane.

NOTES.md has the finer rules.

### What large runs cost

No script is refused for what it would cost. Memory grows with the pairs and the samples, and with
the workers times the pairs that have no room. A roll call's time grows with the cube of the
workers. These were measured on four cores.

| Antennas | Workers | Run | Time | Memory |
|-|-|-|-|-|
| 256 | 57, with 48 feeds | five intervals, two crashes | 2 s | 50 MB |
| 1,024 | 64, with 200 feeds | five intervals, two crashes | 45 s | 430 MB |
| 1,024 | 64, with 200 feeds | five intervals, two crashes and two restarts | 50 s | 430 MB |
| 1,024 | 64, with 200 feeds | five intervals, `patience 1`, four lasting faults | 55 s | 480 MB |
| 1,024 | 64, with 16 feeds | one interval, nearly all gaps | 15 s | 1.1 GB |
| 512 | 13, with 256 feeds and 10,063 pairs | two intervals, `patience 1`, 5% of samples lost | 1 s | 120 MB |
| 256 | 272, with 16 feeds | one interval, filling a plane | 10 s | 50 MB |
| 8 | 400, with 4 feeds | one interval | 1.5 s | 20 MB |
| 8 | 1,000, with 4 feeds | one interval | 25 s | 90 MB |

### Finding your way in the code

Start with src/worker.stet, which has the rules that each worker follows, and src/division.stet,
which has the claims on a division. src/planner.stet proposes places for the pairs, and
src/simulation.stet carries the messages. The tests in src/cases/ are examples of the whole command,
and those in src/drawn/ run random scripts with the helpers in src/harness/.
