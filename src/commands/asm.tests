import server/scenarios { check_all_or_nothing, read_file, run_command, write_file }
import ../main { complaint, square, with_tool }

test "asm refuses a branch to a label that isn't there" with scenarios {
  with_tool(() => {
    write_file("bad.s", "in r1\nbz r1, nowhere\nhalt\n")
    expect run_command("asm bad.s -o bad.img")
      == complaint(1, `bad.s: line 2: expected an instruction's label, but found "nowhere"`)
    expect scenarios.read_file_bytes("bad.img") is none
  })
}

test "an output can't replace an input" with scenarios {
  with_tool(() => {
    expect run_command("asm square.s -o ./square.s")
      == complaint(3, "./square.s: the output would replace an input")
    expect read_file("square.s") == square
  })
}

test "whatever fails, an image is the old one or the new one" with scenarios {
  with_tool(() => {
    write_file("other.s", "halt")
    check_all_or_nothing("asm other.s -o square.img", reads: ["list square.img"])
  })
}
