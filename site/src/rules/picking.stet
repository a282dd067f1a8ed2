// Works out which figure the player means by a click.
import shading { Vec2 }
import ../world/camera
import ../world/figure { Figure }
import ../world/profile { ground_at }
import ../world/shadow { Caster, Shadow }
import ../world/silhouette { Body }
import ../world/terrain { Spot, Terrain }

// A mast's shadow is too thin to hit exactly, so a click this near to one will do.
const reach: F32 = 45

pub fn shadow_at(terrain: Terrain, casters: [Caster], point: Vec2) -> Size? {
  claim if result is some(i) { i < casters.size }

  spot = try ground_at(terrain, point)
  if shadow_over(casters, spot) is some(i) { return i }
  var nearest: Size? = none, least = reach
  for i, caster in casters {
    for place in caster.spine(terrain) {
      distance = (camera.project(place.point) - point).length()
      if distance < least { (nearest, least) = (some(i), distance) }
    }
  }

  nearest
}

// The shadow that's seen at a point close to a figure, unless the figure itself is in the way.
pub fn shadow_beside(figure: Figure, terrain: Terrain, casters: [Caster], point: Vec2) -> Size? {
  claim if result is some(i) { i < casters.size }

  if Body(figure).surface(point) is not none { return none }
  shadow_over(casters, try ground_at(terrain, point))
}

fn shadow_over(casters: [Caster], spot: Spot) -> Size? {
  casters.find_where(caster => Shadow(caster).covers(spot.point))
}
