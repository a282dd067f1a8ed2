// Every figure is lit by the true sun, so only its shadow can give the liar away.
import shading { Rgb, Vec2, abs, rgb, saturate, vec2, vec3 }
import ../world/camera
import ../world/profile { Profile }
import ../world/shadow { Caster, Shadow }
import ../world/silhouette { Body, Surface }
import ../world/terrain { Terrain }
import ./light { Light, sunshine }
import ./tile { Tile, point_of }

const sample_offsets: [Vec2] = [
  vec2(-0.125, -0.375), vec2(0.375, -0.125), vec2(0.125, 0.375), vec2(-0.375, 0.125),
]

pub fn paint_figure(
  edit colors: [Rgb],
  painted: Tile,
  light: Light,
  terrain: Terrain,
  honest: Caster,
) {
  (body, own_shadow) = (Body(honest.figure), Shadow(honest))
  region = painted.within(body.bounds())
  for x in region.left..region.right {
    profile = Profile(terrain, point_of(x, 0).x)
    for y in region.top..region.bottom {
      ground_depth = profile.at(point_of(x, y).y)?.point.y else F32.infinity()
      behind = colors[painted.index(x, y)]
      var total = rgb(0, 0, 0)
      for offset in sample_offsets {
        point = point_of(x, y, offset: offset)
        total += match body.surface(point) {
          some(surface) if surface.hit.distance < ground_depth =>
            surface_color(light, own_shadow, point, surface)
          else => behind
        }
      }

      colors[painted.index(x, y)] = total / F32(sample_offsets.size)
    }
  }
}

// Whether a figure has any share in a pixel.
pub fn is_painted_at(body: Body, x: Int, y: Int) -> Bool {
  sample_offsets.any(offset => body.surface(point_of(x, y, offset: offset)) is not none)
}

fn surface_color(light: Light, own_shadow: Shadow, point: Vec2, surface: Surface) -> Rgb {
  (normal, material) = (surface.hit.normal, surface.material)
  place = camera.eye + camera.sight_through(point) * surface.hit.distance
  facing = normal.dot(light.to_sun)
  direct: F32 = if own_shadow.covers(place + normal * 0.05) {
    0
  } else {
    saturate(facing + 0.15) * 2.2
  }

  through = material.sheer * (0.3 + 0.7 * abs(facing))

  // The eye sees the side that's turned from the sun, which would be black without some fill.
  fill = rgb(0.42, 0.25, 0.15) * saturate(0.6 + normal.dot(vec3(light.to_sun.x, -0.3, 0.5)))
  material.color * (light.land.skylight + fill + sunshine * (direct + through + material.glow))
}
