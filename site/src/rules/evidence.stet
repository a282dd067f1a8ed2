// Measures how much of a lie, or of a shadow, the player can really see.
import shading { Vec2, vec2 }
import ../paint/shade { Shade }
import ../paint/tile { point_of, whole_canvas }
import ../world/bounds { Bounds }
import ../world/camera
import ../world/profile { Profile, ground_at }
import ../world/shadow { Caster, Shadow }
import ../world/silhouette { Body }
import ../world/sun { Sun }
import ../world/terrain { Spot }
import ./camp { Camp }
import ./construction { Construction }
import ./plot { least_sunlight }

// A shadow is plain at a pixel where it hides this much of the sun, once it's been blurred.
const least_plain_shade: F32 = 0.45

// In units of the picture.
const most_tip_gap: F32 = 10

// The area of the picture, in square units, that looks different when one figure casts `told` in
// place of its honest shadow. Ground counts if it's in the picture, can show a shadow, and isn't in
// another. Every unit is tried, since a coarser grid overcounts the slivers that a subtle outline
// makes.
pub fn visible_change(camp: Camp, liar: Size, told: Caster) -> Int {
  honest = camp.honest_casters()
  shadows = honest.map(caster => Shadow(caster))
  bodies = camp.figures.map(figure => Body(figure))
  false_shadow = Shadow(told)
  region = told.extent_with(honest[liar], camp.terrain)
  (left, right) = cells(region.low.x, region.high.x, camera.width)
  (top, bottom) = cells(region.low.y, region.high.y, camera.height)
  var area = 0
  for column in left..right {
    profile = Profile(camp.terrain, middle_of(column))
    for row in top..bottom {
      point = vec2(middle_of(column), middle_of(row))
      spot = profile.at(point.y) else continue
      if false_shadow.covers(spot.point) == shadows[liar].covers(spot.point) { continue }
      if is_shaded_by_another(shadows, liar, spot) { continue }
      if can_show_a_shadow(spot, point, camp.sun, bodies) { area += 1 }
    }
  }

  area
}

// Whether a shadow is plain at some pixel close to where its line starts. Over a ridge, a mast's or
// a horn's can thin to a hair long before that. It runs as Wasm.
export fn has_plain_tip(camp: Camp, caster: Caster) -> Bool {
  tip = Construction(camp, caster).tip
  near = whole_canvas.within(Bounds.around([tip]).grown(most_tip_gap))
  shade = Shade(camp.terrain, [caster], near)
  bodies = camp.figures.map(figure => Body(figure))
  for y in near.top..near.bottom {
    for x in near.left..near.right {
      point = point_of(x, y)
      if (point - tip).length() > most_tip_gap or shade.at(x, y) < least_plain_shade { continue }
      spot = ground_at(camp.terrain, point) else continue
      if can_show_a_shadow(spot, point, camp.sun, bodies) { return true }
    }
  }

  false
}

// Whether the ground at a point of the picture is well lit, and behind no figure or label. The spot
// comes from a Profile, which leaves out any that's behind a hill.
fn can_show_a_shadow(spot: Spot, point: Vec2, sun: Sun, bodies: [Body]) -> Bool {
  spot.sunlight(sun.direction()) >= least_sunlight
    and not bodies.any(body => body.label().has(point) or body.surface(point) is not none)
}

fn is_shaded_by_another(shadows: [Shadow], liar: Size, spot: Spot) -> Bool {
  for i, shadow in shadows {
    if i != liar and shadow.covers(spot.point) { return true }
  }

  false
}

// The range of square units between two coordinates, leaving out any beyond the picture's edges.
fn cells(low: F32, high: F32, limit: Size) -> (Int, Int) {
  (low.to_int_clamped(0, limit), (high + 1).to_int_clamped(0, limit))
}

fn middle_of(cell: Int) -> F32 { F32(cell) + 0.5 }
