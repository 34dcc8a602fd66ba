# Neither core has two working registers.
core 0: r1-r19
core 1: multipliers r0-r19
