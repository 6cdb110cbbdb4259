import ./plan { plan }
import ./samples { sketch }

test "a file's name can't forge a line of output" {
  name = "a\n  solid 9x9 at 0,0"
  expect as_text(name, Scan(sketch(["."])), []).lines().size == 2
  expect as_json(name, Scan(sketch(["."])), []).lines().size == 1
}

test "a frame's name can't forge a line of output" {
  frame = Frame { name: "a\n  solid 9x9 at 0,0", left: 0, top: 0, width: 1, height: 1 }
  expect as_text("sheet", Scan(sketch(["."])), [], frame).lines().size == 2
  expect as_json("sheet", Scan(sketch(["."])), [], frame).lines().size == 1
}

test "a frame is reported at its place on the sheet" {
  scan = Scan(sketch([".##"]))
  frame = Frame { name: "hat", left: 8, top: 4, width: 3, height: 1, is_rotated: true, offset_x: 9 }
  var runs = Output()
  add_runs(edit runs, "sheet", scan, frame)
  expect runs.rest == "sheet#hat: 3x1 at 8,4\n  row 4: 1 clear, 2 solid\n"
  expect as_text("sheet", scan, plan(scan, 1), frame) == """
    sheet#hat: 3x1 at 8,4
      solid 2x1 at 9,4
      saves 1 of 3 pixels (33.3%), draws 2 solid and 0 blended

    """
  expect as_json("sheet", scan, plan(scan, 1), frame)
    == `{"file":"sheet","frame":"hat","x":8,"y":4,"width":3,"height":1,"rectangles":[`
      + `{"x":9,"y":4,"width":2,"height":1,"solid":true,"draw":{"x":9,"y":0,"width":1,"height":2}}],`
      + `"pixels":{"solid":2,"blended":0,"saved":1}}`
      + "\n"
}
