// Everything beyond the ground: mountains, clouds, stars, a moon and the sun.
import shading { Rgb, Vec2, Vec3, exp, noise, random, rgb, saturate, smoothstep, sqrt, vec2, vec3 }
import ../world/camera { horizon, sun_radius }
import ./light { Light }

// The tallest and farthest range comes first. None is tall enough to reach the sun.
const range_heights: [F32] = [125, 82, 40]
const moon_radius: F32 = 58

// One column of the sky. `ridges` has the row at which each range of mountains begins.
pub type Sky { light: Light, ridges: List<F32> }

pub fn Sky.new(light: Light, column: F32) -> Sky {
  // The sun's place is different in each camp, so it serves as the skyline's seed.
  ridges = range_heights.map(height => {
    horizon + 34 - (height + 30) * ruggedness(vec2(column / 230, height + light.sun_position.x))
  })

  Sky { light, ridges }
}

fn ruggedness(at: Vec2) -> F32 {
  mesa = smoothstep(0.35, 0.75, noise(at) * 0.8 + noise(at * 3.1) * 0.2)
  0.12 + 0.6 * mesa + 0.2 * noise(at * 2.3) + 0.06 * noise(at * 9) + 0.02 * noise(at * 31)
}

pub fn Sky.color(self, point: Vec2) -> Rgb {
  haze = @light.haze(point.x)
  var color = open_sky(@light, point)
  for i, ridge in @ridges {
    mist = smoothstep(horizon + 36, horizon - range_heights[i] * 0.7, point.y)
    rock = haze.mix(@light.land.skylight * 0.8, mist * (0.5 + 0.13 * F32(i)))
    color = color.mix(rock, saturate(point.y - ridge))
  }

  color
}

fn open_sky(light: Light, point: Vec2) -> Rgb {
  lowness = saturate(point.y / horizon)
  distance = (point - light.sun_position).length()
  air = light.land.zenith.mix(light.haze(point.x), lowness * lowness)
  glow = rgb(0.9, 0.3, 0.1) * exp(-distance / 190) + rgb(0.7, 0.55, 0.25) * exp(-distance / 48)
  night = smoothstep(260, 800, distance) * (1 - lowness)
  clear = air + glow + (moonlight(light, point) else (rgb(1, 0.9, 1) * (starlight(point) * night)))
  clouded =
    clear.mix(light.haze(point.x) * 0.8 + glow, cloud(point + light.sun_position * 9) * lowness)
  clouded.mix(rgb(1, 0.97, 0.85), saturate(sun_radius - distance))
}

fn cloud(point: Vec2) -> F32 {
  at = vec2(point.x / 330, (point.y + point.x / 30) / 21)
  smoothstep(0.52, 0.85, noise(at) * 0.7 + noise(at * 3.3) * 0.3) * 0.8
}

// Each square of a grid has one star, and most of them are too faint to see.
fn starlight(point: Vec2) -> F32 {
  cell = (point / 22).map(x => x.floor())
  seed = (cell.x * 3 + cell.y * 900).to_int_clamped(0, 99_999)
  star = cell * 22 + vec2(2 + 18 * random(seed), 2 + 18 * random(seed + 1))
  saturate(1.3 - (point - star).length()) * smoothstep(0.6, 1.1, random(seed + 2))
}

// The moon hangs across the sky from the sun, with its crescent toward it.
fn moonlight(light: Light, point: Vec2) -> Rgb? {
  side: F32 = if light.sun_position.x > camera.width / 2 { 1 } else { -1 }
  offset = (point - vec2(light.sun_position.x - side * 700, 105)) / moon_radius
  if offset.length() >= 1 { return none }
  normal = Vec3.of(offset, sqrt(1 - offset.length_squared()))
  crescent = smoothstep(0, 0.55, normal.dot(vec3(side * 0.85, -0.05, -0.5)))
  bands = 0.6 + 0.5 * noise(vec2(offset.x * 1.5, offset.y * 7 + offset.x * 2))
  rgb(0.8, 0.6, 0.55)
    * ((0.02 + crescent * 0.7) * bands * saturate((1 - offset.length()) * moon_radius))
}
