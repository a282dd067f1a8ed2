// A plot is the room that a figure and its shadow take up, on the ground and in the picture.
import shading { Vec2, vec2 }
import ../world/bounds { Bounds }
import ../world/camera
import ../world/profile { is_in_sight }
import ../world/shadow { Caster }
import ../world/silhouette { Body }
import ../world/sun { Sun }
import ../world/terrain { Spot, Terrain }

const stage = Bounds { low: vec2(50, 300), high: vec2(camera.width - 50, camera.height - 60) }
const meters_between_shadows: F32 = 5

// On ground that gets less sunlight than this, a shadow is too faint to rely on.
pub const least_sunlight: F32 = 0.55

// A shadow that's seen almost edge on is only a hair, with no outline to judge.
const least_breadth: F32 = 1.5
const least_mean_breadth: F32 = 4.5

// `breadths` says how wide a meter of the shadow is drawn, at each step along its spine.
pub type Plot { caster: Caster, body: Bounds, spine: List<Spot>, tip: Spot, breadths: List<F32> }

pub fn Plot.new(caster: Caster, terrain: Terrain) -> Plot {
  (body, spine) = (Body(caster.figure), caster.spine(terrain))
  Plot {
    caster,
    body: body.bounds().grown(8).joined(body.label()),
    breadths: List.filled_by(spine.size - 1, i => breadth(terrain, spine[i], spine[i + 1])),
    spine,
    tip: caster.tip(terrain),
  }
}

// It's negative where the ground faces away from the eye.
fn breadth(terrain: Terrain, from: Spot, to: Spot) -> F32 {
  across = (from.point - to.point).xy().normalize_or_zero().perpendicular()
  beside = terrain.spot(from.point.xy() + across)
  (drawn_at(to) - drawn_at(from)).normalize_or_zero().cross(drawn_at(beside) - drawn_at(from))
}

// Whether the figure and its shadow can be made out, from its foot to a tip that's really its end.
pub fn Plot.is_legible(self, terrain: Terrain, sun: Sun) -> Bool {
  stage.has(@body.low)
    and stage.has(@body.high)
    and @spine.all(spot => stage.has(drawn_at(spot)))
    and @breadths.all(width => width >= least_breadth)
    and @breadths.sum() >= least_mean_breadth * F32(@breadths.size)
    and @tip.sunlight(sun.direction()) >= least_sunlight
    and is_in_sight(terrain, @spine[0])
    and is_in_sight(terrain, @tip)
    and @caster.ends_at_tip(terrain)
}

pub fn Plot.is_clear_of(self, other: Plot) -> Bool {
  not (@body.overlaps(other.body) or @hides(other) or other.hides(self) or @crowds(other))
}

fn Plot.hides(self, other: Plot) -> Bool { other.spine.any(spot => @body.has(drawn_at(spot))) }

fn Plot.crowds(self, other: Plot) -> Bool {
  @spine.any(a => other.spine.any(b => (a.point - b.point).length() < meters_between_shadows))
}

fn drawn_at(spot: Spot) -> Vec2 { camera.project(spot.point) }
