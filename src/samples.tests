// Pictures for the tests of every module.
import ./picture { Picture }

// Draws a picture from rows of text, in which '.' is clear, '#' is solid and '+' is translucent.
pub fn sketch(rows: [Str]) -> Picture {
  alpha = rows.join("").bytes.map(mark => match mark {
    '.' => u8(0)
    '#' => u8(255)
    '+' => u8(128)
    else => panic("a sketch has only '.', '#' and '+'")
  })

  Picture { width: rows[0].size, height: rows.size, alpha }
}

// The bytes on both sides of each boundary between opacities, and of the sign bit.
pub table Shade | alpha: u8 {
  clear         | 0
  faint         | 1
  under_half    | 127
  over_half     | 128
  nearly_solid  | 254
  solid         | 255
}
