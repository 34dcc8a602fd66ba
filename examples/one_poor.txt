# Without swaps, this chip does better if core 3 is set aside.
core 0: healthy
core 1: healthy
core 2: healthy
core 3: multipliers shifters
