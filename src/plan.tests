import ./plain/cost as plain_costs { cost_of }
import ./plain/plan { plain_plan }
import ./png
import ./samples { Collage, expect_valid_cover, painting, plain_cost, ribbon, sketch }

// Draws the plan with a letter for each rectangle, which is a capital if the rectangle is solid.
fn planned(rows: [Str], budget: Budget) -> List<Text> {
  picture = sketch(rows)
  rectangles = plan(Scan(picture), budget)
  expect_valid_cover(picture, budget, rectangles)
  var marks = List.filled(picture.height, List.filled(picture.width, u8('.')))
  for index, rectangle in rectangles {
    letter = u8(index) + if rectangle.is_solid { 'A' } else { 'a' }
    for y in rectangle.area.top..rectangle.area.bottom {
      marks[y][rectangle.area.left..rectangle.area.right].fill(letter)
    }
  }

  marks.map(row => row.utf8_lossy())
}

test "the budget goes first to the split that saves most" {
  flag = ["#+++++", "#++++.", "#.....", "#....."]
  expect planned(flag, 1) == ["aaaaaa", "aaaaaa", "aaaaaa", "aaaaaa"]
  expect planned(flag, 2) == ["Abbbbb", "Abbbbb", "A.....", "A....."]
  expect planned(flag, 3) == ["Abbbbb", "Acccc.", "A.....", "A....."]
}

test "rectangles that would save nothing aren't used" {
  expect planned([".##", ".##"], 9) == [".AA", ".AA"]
  expect planned(["++", "++"], Int.max_value()) == ["aa", "aa"]
  expect planned(["."], 9) == ["."]
}

test "every plan keeps the rules" (collage: Collage, extra: u8) {
  picture = collage.picture()
  expect_valid_cover(picture, Int(extra) + 1, plan(Scan(picture), Int(extra) + 1))
}

test "every picture of 3 by 3 pixels keeps the rules" {
  for number in 0..3.pow(9) {
    marks = number.to_radix(3, 9).replace("0", ".").replace("1", "+").replace("2", "#")
    _ = planned([marks[..3], marks[3..6], marks[6..]], number % 7 + 1)
  }
}

test "with a budget of two, no cut is cheaper" (collage: Collage) {
  picture = collage.picture()
  all = Area { left: 0, top: 0, right: picture.width, bottom: picture.height }
  var costs = List<Int>()
  for x in 0..picture.width {
    halves = [Area { ..all, right: x }, Area { ..all, left: x }]
    costs.push(halves.sum(half => plain_cost(picture, half)))
  }

  for y in 0..picture.height {
    halves = [Area { ..all, bottom: y }, Area { ..all, top: y }]
    costs.push(halves.sum(half => plain_cost(picture, half)))
  }

  expect plan(Scan(picture), 2).sum(cost_of) == costs.min()
}

test "a solid middle is freed from its soft edge, but only if the budget has room" {
  panel = ["+++++", "+###+", "+###+", "+++++"]
  expect planned(panel, 5) == ["aaaaa", "bCCCd", "bCCCd", "eeeee"]
  expect planned(panel, 4) == ["aaaaa", "aaaaa", "aaaaa", "aaaaa"]
}

test "a ring's hole isn't drawn" {
  expect planned(["++++", "+..+", "+..+", "++++"], 4) == ["aaaa", "b..c", "b..c", "dddd"]
}

test "with budget to spare, nothing clear is drawn and nothing solid is blended" (
  collage: Collage,
) {
  picture = collage.picture()
  least = picture.alpha.sum(alpha => if alpha == 0 { 0 } else if alpha == 255 { 1 } else { 2 })
  expect plan(Scan(picture), picture.alpha.size).sum(cost_of) == least
}

test "generated pictures get the plain planner's rectangles" (seed: u32, extra: u8) {
  picture = painting(seed)
  expect plan(Scan(picture), Int(extra) + 1) == plain_plan(picture, Int(extra) + 1)
}

// Blocks are listed in 16 bits up to 32,767 pixels, and packed into 16 bits without a sign.
test "pictures at the limits of 16 bits get the plain planner's rectangles" (
  seed: u32,
  is_upright: Bool,
) {
  set_time_limit(120s)
  length = each(32_767, 32_768, 65_536, 65_600)
  var picture = ribbon(seed, length, is_upright)

  // The limit is on where the visible pixels end, so the last one has to be visible.
  picture.alpha[picture.alpha.size - 1] |= 1
  expect plan(Scan(picture), 8) == plain_plan(picture, 8)
}

const sprites = embed "sprites/"

test "real sprites get the plain planner's rectangles" {
  (picture, budget) = (png.decode(sprites[each(0..sprites.size)].1), each(8, 32))
  expect plan(Scan(picture), budget) == plain_plan(picture, budget)
}
