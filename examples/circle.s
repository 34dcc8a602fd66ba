# Counts the points of a 200 by 200 grid that are inside a quarter circle: about 10,000 times pi.
        mov r0, 0
        mov r1, 0
row:    mov r2, 0
point:  mul r3, r1, r1
        mul r4, r2, r2
        add r3, r3, r4
        jc outside
        cmp r3, 40000
        adc r0, r0, 0
outside:
        add r2, r2, 1
        cmp r2, 200
        jc point
        add r1, r1, 1
        cmp r1, 200
        jc row
        halt
