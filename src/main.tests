// These tests run the real main on a simulated machine.
import server/scenarios { CommandResult, run_command, write_file }

test "lists the runs of each row" with scenarios {
  scenarios.run(main, autostart: false, () => {
    write_file("dot.pgm", concat(["P5 3 2 255\n", [0, 0, 9, 255, 255, 0]]))
    expect run_command("dot.pgm")
      == CommandResult { stdout: "row 0: 2 clear, 1 translucent\nrow 1: 2 solid, 1 clear\n" }
  })
}
