// A construction line starts at a shadow's tip and passes through the top of its figure. That's
// the path of a ray of light, so however the ground rolls, an honest line goes on to the sun.
import shading { Vec2, abs, vec2 }
import ../world/bounds { Bounds }
import ../world/camera
import ../world/shadow { Caster }
import ./camp { Camp }

const edge_margin: F32 = 36
const least_circle_radius: F32 = 8

// Between the sun and the circle at a line's end. The circle's own thickness takes up 2 of these
// units.
const circle_gap: F32 = 6

// These are points of the picture.
pub data Construction { foot: Vec2, peak: Vec2, tip: Vec2, sun: Vec2 }

pub fn Construction.new(camp: Camp, caster: Caster) -> Construction {
  Construction {
    foot: camera.project(caster.figure.foot.point),
    peak: camera.project(caster.figure.peak()),
    tip: camera.project(caster.tip(camp.terrain).point),
    sun: camera.sun_position(camp.sun),
  }
}

pub data Circle { center: Vec2, radius: F32 }

// A line ends in a circle as large as the sun, unless it misses so narrowly that the two would
// touch. Then the circle shrinks, and the line runs on past the sun until the smallest has room.
pub fn Construction.end_circle(self) -> Circle {
  var center = @end()
  if @miss() <= camera.sun_radius { return Circle { center, radius: camera.sun_radius } }
  while @room_at(center) < least_circle_radius { center += @heading() }
  Circle { center, radius: min(camera.sun_radius, @room_at(center)) }
}

fn Construction.room_at(self, point: Vec2) -> F32 {
  (point - @sun).length() - camera.sun_radius - circle_gap
}

// Where the line has got to, once it has gone as far as the sun or come to the picture's edge.
pub fn Construction.end(self) -> Vec2 {
  inside = Bounds { low: vec2(0, 0), high: vec2(camera.width, camera.height) }.grown(-edge_margin)
  var length = (@sun - @tip).length()
  while length > 0 and not inside.has(@tip + @heading() * length) { length -= 1 }
  @tip + @heading() * length
}

// How far the line passes from the middle of the sun.
pub fn Construction.miss(self) -> F32 { abs(@heading().cross(@sun - @tip)) }

// How far the tip lies from the sun's own ray over the figure.
pub fn Construction.stray(self) -> F32 {
  abs((@peak - @sun).normalize_or_zero().cross(@tip - @sun))
}

fn Construction.heading(self) -> Vec2 { (@peak - @tip).normalize_or_zero() }
