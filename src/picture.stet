// A picture's opacity bytes, and what each of them means for drawing.

// PNG's own limit on a width or a height.
pub const max_side = 0x7fff_ffff

pub type Side = Int where 1 <= it <= max_side

// A position between two columns or two rows. The picture's left and top edges are at 0.
pub type Edge = Int where 0 <= it <= max_side

pub type Opacity = clear | translucent | solid

pub table opacity_of(alpha: u8) -> Opacity {
  0    => :clear
  255  => :solid
  else => :translucent
}

claim every alpha: u8 {
  (opacity_of(alpha) == :clear) == (alpha == 0) and (opacity_of(alpha) == :solid) == (alpha == 255)
}

// `alpha` has a byte for each pixel, row by row from the top left.
pub data Picture { width: Side, height: Side, alpha: List<u8> } where alpha.size == width * height

// Everything outside the picture counts as clear.
pub spec fn Picture.opacity_at(self, x: Int, y: Int) -> Opacity {
  if 0 <= x < @width and 0 <= y < @height { opacity_of(@alpha[y * @width + x]) } else { :clear }
}
