// Every shadow is cast here, in the one way. Nothing in this file knows of lies.
import shading { Vec2, Vec3, vec2, vec3 }
import ./bounds { Bounds }
import ./camera
import ./figure { Figure }
import ./shapes { Ray }
import ./silhouette { Silhouette }
import ./sun { Sun }
import ./terrain { Spot, Terrain }

// All that a shadow depends on, apart from the ground.
pub data Caster { figure: Figure, sun: Sun }

pub fn Caster.tip(self, terrain: Terrain) -> Spot { terrain.landing(@figure.peak(), @sun) }

const spine_steps = 16

// Spots along the shadow, from the figure's foot to the tip.
pub fn Caster.spine(self, terrain: Terrain) -> List<Spot> {
  (foot, tip) = (@figure.foot.point.xy(), @tip(terrain).point.xy())
  List.filled_by(spine_steps + 1, i => terrain.spot(foot.mix(tip, F32(i) / spine_steps)))
}

// A part of the picture that holds the whole shadow. The margin allows for the hills between the
// spots where the corners land.
pub fn Caster.extent(self, terrain: Terrain) -> Bounds {
  corners = @figure.parts().flat_map(part => part.corners())
  spots = corners.map(corner => terrain.landing(corner, @sun)) + @spine(terrain)
  Bounds.around(spots.map(spot => camera.project(spot.point))).grown(12)
}

pub type Shadow { to_sun: Vec3, across: Vec3, up: Vec3, outline: Silhouette }

pub fn Shadow.new(caster: Caster) -> Shadow {
  to_sun = caster.sun.direction()
  across = Vec3.of(caster.sun.heading().perpendicular(), 0)
  up = to_sun.cross(across)
  outline = Silhouette(caster.figure, point => vec2(point.dot(across), point.dot(up)))
  Shadow { to_sun, across, up, outline }
}

// Whether the figure stands between a point and the sun.
pub fn Shadow.covers(self, point: Vec3) -> Bool {
  at = vec2(point.dot(@across), point.dot(@up))
  @outline.bounds.has(at) and @outline.surface(at, Ray { from: point, along: @to_sun }) is not none
}
