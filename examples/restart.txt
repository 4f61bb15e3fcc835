# Two crashes leave 117 pairs that nobody has room for, until those workers are back.
antennas 64
workers 13 feeds 22
intervals 4

crash worker 1 in 1
crash worker 5 in 1
restart worker 1 in 3
restart worker 5 in 4
