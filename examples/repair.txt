antennas 3
workers 3 feeds 3
intervals 3
crash worker 1 in 2
