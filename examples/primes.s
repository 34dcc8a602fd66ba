# Counts the primes below 30,000 with a sieve, which needs no multiplier or shifter. There are 3245.
        mov r0, 0
        mov r1, 2
try:    load r2, r1
        cmp r2, 0
        jnz next
        add r0, r0, 1
        mov r3, r1
strike: store r1, r3
        add r3, r3, r1
        cmp r3, 30000
        jc strike
next:   add r1, r1, 1
        cmp r1, 30000
        jc try
        halt
