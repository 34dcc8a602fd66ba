# Adds up the decimal digits of 1 to 9,999, dividing by ten with mulh. The low 16 bits are 48928.
        mov r0, 0
        mov r1, 9999
number: mov r2, r1
digit:  mulh r3, r2, 0xcccd
        shr r3, r3, 3
        mul r4, r3, 10
        sub r4, r2, r4
        add r0, r0, r4
        or r2, r3, 0
        jnz digit
        sub r1, r1, 1
        jnz number
        halt
