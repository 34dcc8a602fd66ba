# The dead parts of a four-core chip. The cores form a ring, so core 3 is next to core 0.
core 0: r2
core 1: multipliers r0 r1
core 2: shifters r16-r19
core 3: multipliers shifters r4-r15
