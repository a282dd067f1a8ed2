// Works out which figure the player means by a click on the ground.
import shading { Vec2 }
import ../world/camera
import ../world/profile { ground_at }
import ../world/shadow { Caster, Shadow }
import ../world/terrain { Terrain }

// A mast's shadow is too thin to hit exactly, so a click this near to one will do.
const reach: F32 = 45

pub fn shadow_at(terrain: Terrain, casters: [Caster], point: Vec2) -> Size? {
  claim if result is some(i) { i < casters.size }

  spot = try ground_at(terrain, point)
  if casters.find_where(caster => Shadow(caster).covers(spot.point)) is some(i) { return i }
  var nearest: Size? = none, least = reach
  for i, caster in casters {
    for place in caster.spine(terrain) {
      distance = (camera.project(place.point) - point).length()
      if distance < least { (nearest, least) = (some(i), distance) }
    }
  }

  nearest
}
