; A step counter and a pulse meter. Each tick takes a sample of motion, every 16th also takes the
; pulse, and every 64th sends a packet. r1 counts ticks, r2 counts steps and r3 is the pulse.

tick:   call read_sensor
        call is_step
        add r2, r2, r4
        addi r1, r1, 1

        addi r5, r0, 15
        and r5, r1, r5
        bnz r5, rest
        call take_pulse

        addi r5, r0, 63
        and r5, r1, r5
        bnz r5, rest
        call send_packet

rest:   delay 1500              ; until the next tick
        jump tick

; Puts a reading in r4. Every caller shares this, whichever units it has awake.
read_sensor:
        delay 400               ; the converter settles
        in r4
        ret

; Sets r4 to 1 if the motion in r4, a byte for each axis, is strong enough to be a step.
is_step:
        addi r5, r0, 8
        shr r4, r4, r5
        vdot r4, r4, r4
        shr r4, r4, r5
        addi r5, r0, 400
        less r4, r5, r4
        ret

; Sets r3 to a weighted mean of eight readings.
take_pulse:
        addi r6, r0, 8
gather: call read_sensor
        addi r5, r0, 127
        and r4, r4, r5
        store r4, r6, 0
        addi r6, r6, -1
        bnz r6, gather

        addi r6, r0, 8
        addi r3, r0, 0
weigh:  load r4, r6, 0
        mul r4, r4, r6          ; these are too close together for a sleep between them
        add r3, r3, r4
        addi r6, r6, -1
        bnz r6, weigh

        addi r5, r0, 36
        div r3, r3, r5
        ret

; Sends the steps, the pulse and their checksum.
send_packet:
        delay 900               ; the radio starts
        out r2
        out r3
        addi r5, r0, 0
        crc r4, r5, r2
        crc r4, r4, r3
        out r4
        ret
