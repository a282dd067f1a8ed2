// Works out the part of the canvas that a close-up shows.
import ./tile { Tile, pixels_across, pixels_down, whole_canvas }

pub const most_zoom = 4

// The canvas is 8 by 5 in squares of this side. A frame has the same shape, in smaller squares.
const whole_side = pixels_across / 8

pub fn frame_for(box: Tile) -> Tile {
  require whole_canvas.holds(box)

  // It cuts nothing off, and it's a part of the picture with the picture's own shape.
  claim result.holds(box) and whole_canvas.holds(result)
  claim result.width() * pixels_down == result.height() * pixels_across

  // The box fills 80% to 95% of it the tighter way, unless that takes a zoom over 4 or under 1.
  claim 4 * result.width() >= pixels_across
  claim 4 * result.width() == pixels_across
    or 100 * box.width() >= 80 * result.width()
    or 100 * box.height() >= 80 * result.height()
  claim result == whole_canvas
    or (100 * box.width() <= 95 * result.width() and 100 * box.height() <= 95 * result.height())

  // One side has more room than the other only if the other is at the picture's edge.
  claim if box.left - result.left > result.right - box.right + 1 { result.right == pixels_across }
  claim if result.right - box.right > box.left - result.left + 1 { result.left == 0 }
  claim if box.top - result.top > result.bottom - box.bottom + 1 { result.bottom == pixels_down }
  claim if result.bottom - box.bottom > box.top - result.top + 1 { result.top == 0 }

  // The box is to fill seven eighths of the frame.
  wanted = max(box.width() / 7, box.height() * 8 / 35)
  side = wanted.clamp(whole_side / most_zoom, whole_side)
  (width, height) = (8 * side, 5 * side)
  left = ((box.left + box.right - width) / 2).clamp(0, pixels_across - width)
  top = ((box.top + box.bottom - height) / 2).clamp(0, pixels_down - height)
  Tile { left, top, right: left + width, bottom: top + height }
}
