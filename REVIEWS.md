# Reviews

## 2027-01-08, after restarts were added

Tried, on the built program:
- 26,000 random scripts of crashes, restarts, losses and patience, checked from `--trace` by a
  separate program for exact sums, one line for each pair, feed limits, full repair in a calm
  interval, and the same output until the first restart. All passed.
- 21,000 scripts with faults that never end, beside a sound spare worker. 43 kept a gap. Those that
  I read were cases 3 and 4 below.
- Finite planes of order 2 to 16, and 2,200 mixes of the smaller ones with spare workers.
- Odd text (a byte order mark, CRLF, tabs, bad UTF-8, extreme numbers), a folder and a full disk.
- Up to 2,048 antennas, 272 workers, 20,000 intervals or a million samples, each within 12 s. I
  didn't run the accepted maximums.

I saw no wrong sum, no pair counted twice, no limit exceeded and no panic. Below, `;` stands for a
new line.

### Bug: a finite plane with more than 133 workers leaves gaps
- Input: `antennas 169; workers 182 feeds 13`
- Right answer: 14,196 sums and no gaps. README.md says that if the workers can fill a finite plane,
  a first division covers every pair. These fill the affine plane of order 13, whose 182 lines of 13
  points I checked to cover every pair.
- The program printed `12452 sums, 1744 gaps`, each `no worker had room`. It needs `feeds 15`.
- Likewise, `antennas 183; workers 183 feeds 14` leaves 2,063 gaps, and
  `antennas 256; workers 272 feeds 16` leaves 5,603. Every plane up to order 11 is covered.

### For the owner to decide
README.md or NOTES.md allows each of these, but each leaves gaps for the rest of the run.

1. **Restarting every crashed worker doesn't always close the gaps.**
   `antennas 16; workers 4 feeds 10; intervals 4; crash worker 2 in 1; crash worker 3 in 1;
   restart worker 2 in 2; restart worker 3 in 2` leaves 5-15 and 13-15 as `no worker had room`.
   Without the crashes, the same workers cover everything, and no survivor's pair would have to move
   for them to do so again. With `antennas 64; workers 13 feeds 20`, restarting workers 1, 4 and 7
   in the same way leaves 32 gaps. An operator could conclude that more hardware is needed.
2. **One missed roll call at the start does lasting harm.**
   `antennas 64; workers 13 feeds 22; intervals 4; lose roll-call to worker 3 in 1` has 16 gaps of
   `no worker had room` in every later interval, though all the workers are sound and `feeds 20`
   is enough without the loss.
3. **A worker that hears no roll call can keep an orphan from an idle one, even with patience.**
   `antennas 4; workers 4 feeds 4 pairs 4; workers 1 feeds 4; intervals 9; patience 1;
   lose roll-call to worker 3 in 2..9; crash worker 0 in 4` leaves 1-3 as
   `the roll call was incomplete`, while worker 2 is idle.
4. **A working antenna can be taken for dead.**
   `antennas 3; workers 4 feeds 2; intervals 6; patience 1; lose samples from antenna 0 to worker 0;
   lose samples from antenna 0 to worker 1` leaves 0-1 and 0-2 as gaps, while worker 3 is idle and
   can reach antenna 0.
5. **After a restart, a broken antenna costs sound pairs, and a sound link is blamed.**
   `antennas 3; workers 3 feeds 2; intervals 6; patience 1; lose from antenna 2;
   crash worker 0 in 1; restart worker 0 in 2` never sums 0-1. It says
   `worker 0 got no samples from antenna 1` and `bad links: antenna 1`, though no message to or from
   antenna 1 is lost. Antenna 2 holds the slot, and nothing on worker 0's line says so. This follows
   from the open question in NOTES.md.

## 2027-01-08, a second look at the same code

Tried, on the built program, where the review above hadn't looked:
- Pair limits that have little to spare, with and without patience, on up to 512 antennas.
- Planes of order 2 to 4 whose groups of antennas differ in size, with spare workers. Also 4,000
  planes of equal groups with tight pair limits and spares, which were all covered.
- One more worker or one more feed, on 13 arrays of 6 to 64 antennas with 2 to 33 like workers.
  Neither ever turned a full cover into gaps.
- 12,000 random scripts whose faults all end. A separate program checked each worker's feeds and
  each gap's reason against `--trace`. Once the faults were over, pairs stopped moving, none was
  worked out twice, and without a crash there were no more gaps than before. But see case 2 below.
- 10,000 `lose` lines, a signal of a million extreme values, and a script cut at every byte, given
  twice, read through a link, or made of the program's own output. All were handled rightly.
- The accepted maximums of antennas, workers and samples. Each passed 6 GB within 10 s, where I
  stopped it. NOTES.md warns of that.

The bug in large planes is still open. There are two more.

### Bug: adding a spare worker opens gaps
- Input: `antennas 9; workers 1 feeds 5; workers 4 feeds 4; workers 2 feeds 3;
  workers 1 feeds 5 pairs 1`
- Right answer: 36 sums and no gaps, which is what the program prints without the last line. The
  first seven workers fill the plane of order 2, and README.md says that a first division then
  covers every pair, "whatever spare workers are added".
- The program printed `35 sums, 1 gap`, with `5-8 gap: no worker had room`, and the gap lasts.
- Likewise, `antennas 59; workers 7 feeds 15; workers 8 feeds 14; workers 6 feeds 13` has no gaps,
  and adding `workers 2 feeds 15 pairs 3` leaves 36 in every interval. I saw this only where the
  plane's workers have different feed limits, and the spare has a low limit on pairs.

### Bug: handing on takes minutes when the pair limits are tight
- Input: `antennas 512; workers 13 feeds 256 pairs 10063; intervals 2; patience 1;
  lose samples chance 5`. That limit is each worker's even share of the pairs, rounded up.
- Right answer: a run of seconds. It takes 0.4 s without `patience`, and 0.7 s with `pairs 11000` or
  no pair limit. README.md's table has 55 s for five intervals with patience, on four times the
  pairs and five times the workers, and doesn't mention this cost.
- The program took 4 minutes on four cores, nearly all of it for interval 2.
- With `chance 1` it takes 45 s. With `antennas 256; workers 31 feeds 128 pairs 1053` it takes 33 s,
  and as long again for a third interval.

### For the owner to decide
NOTES.md allows each of these, and the list above has none of them.

1. **Two full workers keep gaps that a swap would close.**
   `antennas 3; workers 3 feeds 2; intervals 6; patience 1; lose from antenna 1 to worker 0;
   lose from antenna 2 to worker 1` never sums 0-1 or 0-2, though each of those workers could sum
   the other's pair.
2. **A link that has healed can be called bad for the rest of the run.**
   `antennas 6; workers 6 feeds 3; intervals 100; patience 1; crash worker 1 in 2;
   lose samples from antenna 1 to worker 0 in 1` loses one message. In interval 100, worker 0 still
   says `bad links: antenna 1`, so an operator would look for a fault that's long gone. Some link
   stayed bad in 302 of the 12,000 scripts.
3. **One lost roll call at the start can put all the work on one worker for good.**
   `antennas 64; workers 13 feeds 64; intervals 3; lose roll-call in 1` leaves worker 0 with all
   2,016 pairs and 64 feeds, and twelve workers idle. Without the loss, nobody needs more than 20.
4. **A network fault can be reported as lack of room.**
   `antennas 3; workers 3 feeds 2; lose roll-call to worker 0; lose report from worker 1;
   lose report from worker 2` says `no worker had room` of 0-2 and 1-2. Workers 1 and 2 had summed
   them, and only their reports were lost.
