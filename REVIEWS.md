# Reviews

## 2027-01-08, after restarts were added

Tried, on the built program:
- 26,000 random scripts of crashes, restarts, losses and patience, checked from `--trace` by a
  separate program for exact sums, one line for each pair, feed limits, full repair in a calm
  interval, and the same output until the first restart. All passed.
- 21,000 scripts with faults that never end, beside a sound spare worker. 43 kept a gap. Those that
  I read were cases 3 and 4 below.
- Finite planes of order 2 to 16, and 2,200 mixes of the smaller ones with spare workers.
- Odd text (a byte order mark, CRLF, tabs, bad UTF-8, extreme numbers), a folder and a full disk.
- Up to 2,048 antennas, 272 workers, 20,000 intervals or a million samples, each within 12 s. I
  didn't run the accepted maximums.

I saw no wrong sum, no pair counted twice, no limit exceeded and no panic. Below, `;` stands for a
new line.

### Bug: a finite plane with more than 133 workers leaves gaps
- Input: `antennas 169; workers 182 feeds 13`
- Right answer: 14,196 sums and no gaps. README.md says that if the workers can fill a finite plane,
  a first division covers every pair. These fill the affine plane of order 13, whose 182 lines of 13
  points I checked to cover every pair.
- The program printed `12452 sums, 1744 gaps`, each `no worker had room`. It needs `feeds 15`.
- Likewise, `antennas 183; workers 183 feeds 14` leaves 2,063 gaps, and
  `antennas 256; workers 272 feeds 16` leaves 5,603. Every plane up to order 11 is covered.

### For the owner to decide
README.md or NOTES.md allows each of these, but each leaves gaps for the rest of the run.

1. **Restarting every crashed worker doesn't always close the gaps.**
   `antennas 16; workers 4 feeds 10; intervals 4; crash worker 2 in 1; crash worker 3 in 1;
   restart worker 2 in 2; restart worker 3 in 2` leaves 5-15 and 13-15 as `no worker had room`.
   Without the crashes, the same workers cover everything, and no survivor's pair would have to move
   for them to do so again. With `antennas 64; workers 13 feeds 20`, restarting workers 1, 4 and 7
   in the same way leaves 32 gaps. An operator could conclude that more hardware is needed.
2. **One missed roll call at the start does lasting harm.**
   `antennas 64; workers 13 feeds 22; intervals 4; lose roll-call to worker 3 in 1` has 16 gaps of
   `no worker had room` in every later interval, though all the workers are sound and `feeds 20`
   is enough without the loss.
3. **A worker that hears no roll call can keep an orphan from an idle one, even with patience.**
   `antennas 4; workers 4 feeds 4 pairs 4; workers 1 feeds 4; intervals 9; patience 1;
   lose roll-call to worker 3 in 2..9; crash worker 0 in 4` leaves 1-3 as
   `the roll call was incomplete`, while worker 2 is idle.
4. **A working antenna can be taken for dead.**
   `antennas 3; workers 4 feeds 2; intervals 6; patience 1; lose samples from antenna 0 to worker 0;
   lose samples from antenna 0 to worker 1` leaves 0-1 and 0-2 as gaps, while worker 3 is idle and
   can reach antenna 0.
5. **After a restart, a broken antenna costs sound pairs, and a sound link is blamed.**
   `antennas 3; workers 3 feeds 2; intervals 6; patience 1; lose from antenna 2;
   crash worker 0 in 1; restart worker 0 in 2` never sums 0-1. It says
   `worker 0 got no samples from antenna 1` and `bad links: antenna 1`, though no message to or from
   antenna 1 is lost. Antenna 2 holds the slot, and nothing on worker 0's line says so. This follows
   from the open question in NOTES.md.
