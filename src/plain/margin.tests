// A plain model of the margin, which paints a square around one visible pixel at a time.
import ../picture { Picture }

pub fn plain_margin(picture: Picture, margin: Int) -> Picture {
  var alpha = copy picture.alpha
  for at, source in picture.alpha {
    if source == 0 { continue }
    (x, y) = (at % picture.width, at / picture.width)
    for near_y in max(y - margin, 0)..min(y + margin + 1, picture.height) {
      for near_x in max(x - margin, 0)..min(x + margin + 1, picture.width) {
        near = near_y * picture.width + near_x
        if alpha[near] == 0 { alpha[near] = 1 }
      }
    }
  }

  Picture { ..picture, alpha }
}
