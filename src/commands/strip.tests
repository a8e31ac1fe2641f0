import server/scenarios { CommandResult, run_command }
import ../main { complaint, make_image, shared_handler, square, with_tool }

test "strip removes the sleeps and wakes" with scenarios {
  with_tool(() => {
    make_image(
      square.replace("delay 1000", "sleep vector / delay 1000 / wake vector"),
      "napping.img",
    )
    expect run_command("strip napping.img -o plain.img") == CommandResult {}
    expect run_command("list plain.img") == run_command("list square.img")
  })
}

test "a gated image can't be gated again or stripped in place, and strips to the same bytes"
    with scenarios {
  with_tool(() => {
    make_image(shared_handler)
    expect run_command("gate a.img -c costs.txt -o g.img").exit_code == 0
    gated = scenarios.read_file_bytes("g.img")
    expect run_command("gate g.img -c costs.txt -o h.img")
      == complaint(1, "g.img: there's already a sleep or a wake at address 3, so strip it first")
    expect scenarios.read_file_bytes("h.img") is none
    expect run_command("strip g.img -o g.img")
      == complaint(3, "g.img: the output would replace an input")
    expect scenarios.read_file_bytes("g.img") == gated

    expect run_command("strip g.img -o s.img") == CommandResult {}
    expect scenarios.read_file_bytes("s.img") == scenarios.read_file_bytes("a.img")
    listing = """
        addi r1, r0, 7               ; 0
        mul r2, r1, r1               ; 1
        call L9                      ; 2
        mul r3, r2, r2               ; 3
        out r3                       ; 4
        delay 1000                   ; 5
        call L12                     ; 6
        delay 1000                   ; 7
        halt                         ; 8
      L9:
        bz r1, L15                   ; 9
        delay 100000                 ; 10
        ret                          ; 11
      L12:
        bz r1, L15                   ; 12
        out r2                       ; 13
        ret                          ; 14
      L15:
        halt                         ; 15

      """
    expect run_command("list s.img") == CommandResult { stdout: listing }
  })
}
