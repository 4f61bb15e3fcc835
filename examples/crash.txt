# Seven workers can cover seven antennas with three feeds each. These have one feed to spare.
antennas 7
workers 7 feeds 4
intervals 4

crash worker 2 in 2
lose samples from antenna 0 to worker 0 in 4
