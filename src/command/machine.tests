// The tests in this folder run the real main on a simulated machine.
import server/scenarios { write_file }
import ../main
import ../samples { pgm_of, sketch }

// The machine starts with no files, so each test writes those that it needs.
pub fn on_machine(scene: fn()) { scenarios.run(main.main, autostart: false, scene) }

pub fn write_sketch(name: Str, rows: [Str]) { write_file(name, pgm_of(sketch(rows))) }

// A solid pole and a translucent cloth.
pub const flag = [".#+++", ".#...", ".#..."]

pub const flag_text = """
  flag.pgm: 5x3
    solid 1x3 at 1,0
    blend 3x1 at 2,0
    saves 9 of 15 pixels (60.0%), draws 3 solid and 3 blended

  """

// A PGM that lacks its last pixel.
pub const cut_pgm = "P5 2 2 255\nabc"
