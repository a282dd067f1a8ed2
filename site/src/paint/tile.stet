import shading { Vec2, vec2 }
import ../world/bounds { Bounds }
import ../world/camera

// The canvas has more pixels than the picture has units, so that it bears being zoomed.
pub const pixels_across = camera.width * 3 / 2
pub const pixels_down = camera.height * 3 / 2
const pixels_per_unit: F32 = F32(pixels_across) / camera.width

// A rectangle of the canvas's pixels. It stops short of `right` and `bottom`.
pub data Tile { left: Int, top: Int, right: Int, bottom: Int }

pub const whole_canvas = Tile { left: 0, top: 0, right: pixels_across, bottom: pixels_down }

pub fn Tile.width(self) -> Int { @right - @left }

pub fn Tile.height(self) -> Int { @bottom - @top }

pub fn Tile.area(self) -> Int { @width() * (@bottom - @top) }

// Where a pixel comes in a list of the tile's rows.
pub fn Tile.index(self, x: Int, y: Int) -> Int { (y - @top) * @width() + x - @left }

pub fn Tile.grown(self, margin: Int) -> Tile {
  Tile {
    left: @left - margin,
    top: @top - margin,
    right: @right + margin,
    bottom: @bottom + margin,
  }
}

pub fn Tile.holds(self, other: Tile) -> Bool {
  @left <= other.left and @top <= other.top and other.right <= @right and other.bottom <= @bottom
}

pub fn Tile.joined(self, other: Tile) -> Tile {
  Tile {
    left: min(@left, other.left),
    top: min(@top, other.top),
    right: max(@right, other.right),
    bottom: max(@bottom, other.bottom),
  }
}

// The pixels of this tile that a part of the picture touches.
pub fn Tile.within(self, bounds: Bounds) -> Tile {
  (low, high) = (bounds.low * pixels_per_unit, bounds.high * pixels_per_unit + vec2(1, 1))
  Tile {
    left: low.x.to_int_clamped(@left, @right),
    top: low.y.to_int_clamped(@top, @bottom),
    right: high.x.to_int_clamped(@left, @right),
    bottom: high.y.to_int_clamped(@top, @bottom),
  }
}

// The point of the picture that's `offset` pixels from the middle of a pixel.
pub fn point_of(x: Int, y: Int, offset: Vec2 = vec2(0, 0)) -> Vec2 {
  (vec2(F32(x) + 0.5, F32(y) + 0.5) + offset) * (1 / pixels_per_unit)
}

// Cuts the tile into upright strips, which can be painted side by side.
pub fn Tile.strips(self, count: Size) -> List<Tile> {
  List.filled_by(count, i => {
    Tile { ..self, left: @left + @width() * i / count, right: @left + @width() * (i + 1) / count }
  })
}
