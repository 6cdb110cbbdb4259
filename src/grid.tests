import ./picture { Picture }
import ./samples { painting, sketch }

fn refusal(grid: Grid, picture: Picture) -> GridError? {
  _ = grid.frames(Scan(picture)) catch e { return e }
  none
}

test "a grid is two whole numbers from 1 up" {
  expect Grid.read("32x048") == Grid { width: 32, height: 48 }
  wrong = ["", "x", "4", "4x", "x2", "0x2", "4x0", "-4x2", "+4x2", "4.5x2", "4X2", "4x2x1", "4 x2"]
  for text in wrong { expect Grid.read(text) is none }
}

test "frames are named in reading order, and what's left over is no frame" {
  frames = Grid { width: 2, height: 3 }.frames(Scan(sketch(List<Str>.filled(7, "......."))))
  expect frames.map(frame => "{frame.name} at {frame.left},{frame.top}")
    == ["0 at 0,0", "1 at 2,0", "2 at 4,0", "3 at 0,3", "4 at 2,3", "5 at 4,3"]
  expect frames.all(frame => frame.width == 2 and frame.height == 3)
}

test "a picture with no whole frame is refused, however large the grid is" {
  text = each("3x1", "1x2", "2147483648x1", "1x99999999999999999999999")
  grid = Grid.read(text) else panic("it's a grid")
  expect grid.frames(Scan(sketch([each("..", "##")]))) fails :no_whole_frame
}

test "the first visible pixel that's left over is given, in reading order" {
  grid = Grid { width: 3, height: 2 }
  expect grid.frames(Scan(sketch(["###.+", "...#.", "#...."]))) fails :left_over(4, 0)
  expect grid.frames(Scan(sketch(["###..", ".....", ".#..#"]))) fails :left_over(1, 2)
  expect grid.frames(Scan(sketch(["###..", ".....", "....+"]))) fails :left_over(4, 2)
}

test "a sheet is refused just when a search of its pixels finds one left over" (seed: u32) {
  picture = painting(seed)
  grid = Grid { width: 1 + Int(seed) % picture.width, height: 1 + Int(seed) % picture.height }
  (right, bottom) =
    (picture.width - picture.width % grid.width, picture.height - picture.height % grid.height)
  for at, alpha in picture.alpha {
    (x, y) = (at % picture.width, at / picture.width)
    if alpha > 0 and (x >= right or y >= bottom) {
      expect refusal(grid, picture) == :left_over(x, y)
      return
    }
  }

  expect grid.frames(Scan(picture)).size * grid.width * grid.height == right * bottom
}
