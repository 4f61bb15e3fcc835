# Worker 1 loses its link to the collector for a while, and hands its pair on to the spare.
antennas 3
workers 4 feeds 2
intervals 4
patience 2

lose from worker 1 to collector in 1..3
