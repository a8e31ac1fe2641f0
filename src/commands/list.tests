import server/scenarios { CommandResult, run_command }
import ../main { complaint, grid_sum, make_image, with_tool }

test "list shows what asm wrote" with scenarios {
  with_tool(() => {
    make_image("top: in r1 / bz r1, top / halt", "spin.img")
    expect run_command("list spin.img").stdout == """
      L0:
        in r1                        ; 0
        bz r1, L0                    ; 1
        halt                         ; 2

      """
  })
}

test "list shows the distance to each unit's next use" with scenarios {
  with_tool(() => {
    expect run_command("list square.img --distances").stdout.lines()[..5] == [
      "  in r1                        ; 0  multiplier 1",
      "  mul r2, r1, r1               ; 1  multiplier 0",
      "  delay 1000                   ; 2  multiplier 1000",
      "  mul r2, r2, r1               ; 3  multiplier 0",
      "  out r2                       ; 4",
    ]
  })
}

fn listed_distances(source: Str) -> Text {
  make_image(source)
  listed = run_command("list a.img --distances")
  expect listed.exit_code == 0
  listed.stdout
}

test "list shows a distance inside a routine that never uses the unit" with scenarios {
  with_tool(() => {
    expect listed_distances("call wait / mul r1, r1, r1 / halt / wait: delay 10 / ret") == """
        call L3                      ; 0  multiplier 14
        mul r1, r1, r1               ; 1  multiplier 0
        halt                         ; 2
      L3:
        delay 10                     ; 3  multiplier 12
        ret                          ; 4  multiplier 2

      """
  })
}

test "list follows the returns of nested and recursive calls" with scenarios {
  with_tool(() => {
    source = "call outer / delay 7 / crc r1, r1, r1 / halt"
      + " / outer: call inner / bz r1, stop / ret / stop: halt"
      + " / inner: in r1 / bz r1, done / call inner / delay 30 / done: ret"
    expect listed_distances(source) == """
        call L4                      ; 0  checksum 20
        delay 7                      ; 1  checksum 7
        crc r1, r1, r1               ; 2  checksum 0
        halt                         ; 3
      L4:
        call L8                      ; 4  checksum 18
        bz r1, L7                    ; 5  checksum 11
        ret                          ; 6  checksum 9
      L7:
        halt                         ; 7
      L8:
        in r1                        ; 8  checksum 16
        bz r1, L12                   ; 9  checksum 15
        call L8                      ; 10  checksum 50
        delay 30                     ; 11  checksum 43
      L12:
        ret                          ; 12  checksum 13

      """
  })
}

test "list goes by each unit's nearest caller, while gate suits each caller" with scenarios {
  with_tool(() => {
    source = "call wait / delay 20 / div r1, r1, r1 / call wait / delay 6 / mul r1, r1, r1"
      + " / halt / wait: delay 400 / ret"
    expect listed_distances(source) == """
        call L7                      ; 0  multiplier 846  divider 424
        delay 20                     ; 1  multiplier 442  divider 20
        div r1, r1, r1               ; 2  multiplier 422  divider 0
        call L7                      ; 3  multiplier 410
        delay 6                      ; 4  multiplier 6
        mul r1, r1, r1               ; 5  multiplier 0
        halt                         ; 6
      L7:
        delay 400                    ; 7  multiplier 408  divider 422
        ret                          ; 8  multiplier 8  divider 22

      """

    expect run_command("gate a.img -c costs.txt -o g.img").stdout == """
      Added 2 sleeps and 2 wakes: 16 bytes, or 44.44% more code.
      In a trial run, the firmware halted after 11 instructions.

      unit          break-even  sleeps  asleep       saved
      multiplier     68 cycles       1  98.71%     2.02 nJ
      divider       112 cycles       2  95.90%     1.23 nJ
      vector        113 cycles       1  99.88%     4.51 nJ
      checksum      136 cycles       1  99.88%   726.80 pJ
      added cycles                              -164.80 pJ

      Time:    4 cycles more (0.47%), with 0 stalled
      Energy:  34.98 nJ before and 26.66 nJ after, which saves 8.32 nJ (23.79%)

      """
    expect run_command("list g.img").stdout == """
        sleep multiplier+divider+vector+checksum ; 0
        call L11                     ; 1
        wake divider                 ; 2
        delay 20                     ; 3
        div r1, r1, r1               ; 4
        sleep divider                ; 5
        call L11                     ; 6
        wake multiplier              ; 7
        delay 6                      ; 8
        mul r1, r1, r1               ; 9
        halt                         ; 10
      L11:
        delay 400                    ; 11
        ret                          ; 12

      """
  })
}

test "list --count-loops gives each loop's passes, and refuses code that loses its way"
    with scenarios {
  with_tool(() => {
    make_image("addi r1, r0, 1000 / top: addi r1, r1, -1 / bnz r1, top / halt")
    listing = """
        addi r1, r0, 1000            ; 0
      L1:
        addi r1, r1, -1              ; 1
        bnz r1, L1                   ; 2  passes 1000
        halt                         ; 3

      """
    expect run_command("list a.img --count-loops") == CommandResult { stdout: listing }
    expect run_command("list a.img --distances").stdout == listing.replace("  passes 1000", "")

    make_image("in r1")
    expect run_command("list a.img --count-loops")
      == complaint(1, "a.img: a path runs past the last instruction")
  })
}

test "list counts nested loops for each unit that they leave idle" with scenarios {
  with_tool(() => {
    make_image(grid_sum)
    expect run_command("list a.img --distances --count-loops").stdout == """
        addi r2, r0, 20              ; 0  vector 9163  checksum 453
        addi r4, r0, 0               ; 1  vector 9162  checksum 452
      L2:
        addi r3, r0, 50              ; 2  vector 459  checksum 451
      L3:
        call L13                     ; 3  vector 17  checksum 9
        addi r3, r3, -1              ; 4  vector 11  checksum 3
        bnz r3, L3                   ; 5  passes 50  vector 10  checksum 2
        crc r4, r4, r5               ; 6  vector 8  checksum 0
        addi r2, r2, -1              ; 7  vector 4  checksum 454
        bnz r2, L2                   ; 8  passes 20  vector 3  checksum 453
        out r4                       ; 9  vector 1
        vadd r1, r4, r4              ; 10  vector 0
        delay 510                    ; 11
        halt                         ; 12
      L13:
        load r5, r3, 0               ; 13  vector 15  checksum 7
        ret                          ; 14  vector 13  checksum 5

      """
  })
}

test "list doesn't count a loop that's changed, left, entered or set to 0" with scenarios {
  with_tool(() => {
    make_image(
      "addi r1, r0, 100 / changed: call reset / addi r1, r1, -1 / bnz r1, changed"
        + " / addi r2, r0, 100 / left: bz r9, done / addi r2, r2, -1 / bnz r2, left"
        + " / done: bz r9, entered / addi r3, r0, 100 / entered: addi r3, r3, -1 / bnz r3, entered"
        + " / addi r4, r0, 0 / zero: addi r4, r4, -1 / bnz r4, zero"
        + " / call wait / mul r6, r6, r6 / halt"
        + " / reset: call deeper / ret / deeper: addi r1, r0, 1 / ret"
        + " / wait: addi r5, r0, 32767 / poll: in r9 / bz r9, skip / delay 40"
        + " / skip: addi r5, r5, -1 / bnz r5, poll / ret"
    )
    expect run_command("list a.img --distances --count-loops").stdout == """
        addi r1, r0, 100             ; 0  multiplier 196632
      L1:
        call L18                     ; 1  multiplier 196631
        addi r1, r1, -1              ; 2  multiplier 196622
        bnz r1, L1                   ; 3  multiplier 196621
        addi r2, r0, 100             ; 4  multiplier 196619
      L5:
        bz r9, L8                    ; 5  multiplier 196618
        addi r2, r2, -1              ; 6  multiplier 196619
        bnz r2, L5                   ; 7  multiplier 196618
      L8:
        bz r9, L10                   ; 8  multiplier 196616
        addi r3, r0, 100             ; 9  multiplier 196615
      L10:
        addi r3, r3, -1              ; 10  multiplier 196614
        bnz r3, L10                  ; 11  multiplier 196613
        addi r4, r0, 0               ; 12  multiplier 196611
      L13:
        addi r4, r4, -1              ; 13  multiplier 196610
        bnz r4, L13                  ; 14  multiplier 196609
        call L22                     ; 15  multiplier 196607
        mul r6, r6, r6               ; 16  multiplier 0
        halt                         ; 17
      L18:
        call L20                     ; 18  multiplier 196629
        ret                          ; 19  multiplier 196624
      L20:
        addi r1, r0, 1               ; 20  multiplier 196627
        ret                          ; 21  multiplier 196626
      L22:
        addi r5, r0, 32767           ; 22  multiplier 196605
      L23:
        in r9                        ; 23  multiplier 8
        bz r9, L26                   ; 24  multiplier 7
        delay 40                     ; 25  multiplier 45
      L26:
        addi r5, r5, -1              ; 26  multiplier 5
        bnz r5, L23                  ; 27  passes 32767  multiplier 4
        ret                          ; 28  multiplier 2

      """
  })
}
