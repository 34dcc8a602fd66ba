# The CRC-16/ARC of 10,000 bytes that count 0, 1, ... 255, 0, 1, ...
        mov r0, 0
        mov r1, 0
byte:   and r2, r1, 0xff
        xor r0, r0, r2
        mov r3, 8
bit:    shr r0, r0, 1
        jnc clear
        xor r0, r0, 0xa001
clear:  sub r3, r3, 1
        jnz bit
        add r1, r1, 1
        cmp r1, 10000
        jc byte
        halt
