import server/scenarios { CommandResult, run_command, write_file }
import ../main { complaint, make_image, square, with_tool }

test "run prints the output, and then the time and energy" with scenarios {
  with_tool(() => {
    make_image("addi r1, r0, 3 / mul r1, r1, r1 / out r1 / halt", "nine.img")
    expect run_command("run nine.img -c costs") == CommandResult {
      stdout: "9\n",
      stderr: "The firmware halted after 4 instructions, 5 cycles and 500 fJ.\n",
    }

    expect run_command("run square.img -c costs --seed 2").stdout
      != run_command("run square.img -c costs").stdout
  })
}

test "run reports a fault and a bad table" with scenarios {
  with_tool(() => {
    make_image("sleep divider / rem r1, r1, r1", "bad.img")
    expect run_command("run bad.img -c costs")
      == complaint(1, "bad.img: the firmware used the divider unit before it was ready, at 1")
    write_file("square.s", "{square}\n")
    expect run_command("run square.img -c square.s")
      == complaint(1, "square.s: line 1: expected core and one number, or a unit and three")
  })
}
