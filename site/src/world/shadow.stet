// Every shadow is cast here, in the one way. Nothing in this file knows of lies.
import shading { Vec2, Vec3, vec2, vec3 }
import ./bounds { Bounds }
import ./camera
import ./figure { Figure }
import ./shapes { Ray }
import ./silhouette { Silhouette }
import ./sun { Sun }
import ./terrain { Spot, Terrain }

// All that a shadow depends on, apart from the ground.
pub data Caster { figure: Figure, sun: Sun }

// Where the shadow of the figure's peak falls. `ends_at_tip` says whether the shadow stops there.
pub fn Caster.tip(self, terrain: Terrain) -> Spot { terrain.landing(@figure.peak(), @sun) }

const spine_steps = 16

// Spots along the shadow, from the figure's foot to the tip.
pub fn Caster.spine(self, terrain: Terrain) -> List<Spot> {
  (foot, tip) = (@figure.foot.point.xy(), @tip(terrain).point.xy())
  List.filled_by(spine_steps + 1, i => terrain.spot(foot.mix(tip, F32(i) / spine_steps)))
}

// A part of the picture that holds the whole shadow. The margin allows for the hills between the
// spots where the corners land.
pub fn Caster.extent(self, terrain: Terrain) -> Bounds {
  corners = @figure.parts().flat_map(part => part.corners())
  spots = corners.map(corner => terrain.landing(corner, @sun)) + @spine(terrain)
  Bounds.around(spots.map(spot => camera.project(spot.point))).grown(12)
}

// A part of the picture that holds both shadows, and so all that differs between them.
pub fn Caster.extent_with(self, other: Caster, terrain: Terrain) -> Bounds {
  @extent(terrain).joined(other.extent(terrain))
}

pub type Shadow { to_sun: Vec3, across: Vec3, up: Vec3, outline: Silhouette }

pub fn Shadow.new(caster: Caster) -> Shadow {
  to_sun = caster.sun.direction()
  across = Vec3.of(caster.sun.heading().perpendicular(), 0)
  up = to_sun.cross(across)
  outline = Silhouette(caster.figure, point => vec2(point.dot(across), point.dot(up)))
  Shadow { to_sun, across, up, outline }
}

// Whether the figure stands between a point and the sun, even if a hill does too.
pub fn Shadow.covers(self, point: Vec3) -> Bool {
  at = @seen_from_sun(point)
  @outline.bounds.has(at) and @outline.surface(at, Ray { from: point, along: @to_sun }) is not none
}

fn Shadow.seen_from_sun(self, point: Vec3) -> Vec2 { vec2(point.dot(@across), point.dot(@up)) }

// In meters. No shadow is longer, or reaches farther to either side of its foot or its tip.
const most_length = 100
const most_spread = 6

// Whether all of the ground that lies behind the figure faces its sun. If any doesn't, the shadow
// goes through a hill and comes out on the other side.
pub fn Caster.falls_once(self, terrain: Terrain) -> Bool {
  (shadow, heading) = (Shadow(self), @sun.heading())

  // The ground is tried along lines half a meter apart, and the margin takes in one on each side.
  hidden = shadow.outline.bounds.grown(0.5)
  for line in -2 * most_spread..=2 * most_spread {
    start = @figure.foot.point.xy() + heading.perpendicular() * (F32(line) / 2)
    for behind in 0..most_length {
      spot = terrain.spot(start - heading * F32(behind))
      if hidden.has(shadow.seen_from_sun(spot.point)) and spot.sunlight(shadow.to_sun) <= 0 {
        return false
      }
    }
  }

  true
}

// Whether no part of the shadow lies half a meter past its tip. Where the ground falls away to one
// side, a hood or a hump can cast a longer shadow than the peak does.
pub fn Caster.ends_at_tip(self, terrain: Terrain) -> Bool {
  (shadow, heading) = (Shadow(self), @sun.heading())
  past_tip = @tip(terrain).point.xy() - heading * 0.5
  for step in -20 * most_spread..=20 * most_spread {
    spot = terrain.spot(past_tip + heading.perpendicular() * (F32(step) / 20))
    if shadow.covers(spot.point) { return false }
  }

  true
}
