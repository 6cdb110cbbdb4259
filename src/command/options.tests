// Command lines that are refused.
import server/scenarios { run_command }
import ./machine { flag, on_machine, write_sketch }

test "a wrong grid, or one with --atlas, exits with 2" with scenarios {
  on_machine(() => {
    write_sketch("flag.pgm", flag)
    result = run_command("--grid {each("0x2", "2", "2x", "1.5x2", "2x2 --atlas")} flag.pgm")
    expect result.exit_code == 2 and result.stdout == ""
  })
}

test "a wrong command line exits with 2" with scenarios {
  on_machine(() => {
    write_sketch("flag.pgm", flag)
    result = run_command(each("", "-b 0 flag.pgm", "-b x flag.pgm", "-f xml flag.pgm", "- -"))
    expect result.exit_code == 2 and result.stdout == ""
  })
}

test "standard input can't be named twice" with scenarios {
  on_machine(() => {
    result = run_command("- -", input: "P5 1 1 255\nx")
    expect result.exit_code == 2 and result.stdout == ""
    expect result.stderr.contains("standard input can only be read once")
  })
}
