import server/scenarios { run_command }
import ../main { complaint, make_image, with_tool }

test "check names the instruction that breaks a rule" with scenarios {
  with_tool(() => {
    expect run_command("check square.img -c costs").stdout.starts_with("On every path")
    make_image("sleep vector / delay 999 / wake vector / vadd r1, r1, r1 / halt", "late.img")
    expect run_command("check late.img -c costs")
      == complaint(1, "late.img: at address 2, the vector unit is woken too late for its next use")
  })
}
