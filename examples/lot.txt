# Four chips from one wafer.
chip W1.a
core 0: healthy
core 1: r3

chip W1.b
core 0: healthy
core 1: multipliers

chip W1.c
core 0: shifters r2
core 1: mul shifters

chip W1.d
core 0: r1-r19
