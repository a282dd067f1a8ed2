import shading { Rgb, abs, fract, noise, sin, smoothstep, vec2 }
import ../world/profile { farthest }
import ../world/terrain { Spot }
import ./light { Light, sunshine }

const meters_between_strata: F32 = 0.42

// `shade` is how much of the sun is hidden, and is all that this knows of any shadow.
pub fn ground_color(light: Light, spot: Spot, haze: Rgb, shade: F32) -> Rgb {
  depth = spot.point.y
  sunlight = max(0, spot.sunlight(light.to_sun) + ripples(spot) * smoothstep(130, 25, depth))
  lit = soil(light, spot) * (light.land.skylight + sunshine * (sunlight * (1 - shade)))
  remoteness = 1 - depth / farthest
  lit.mix(haze, smoothstep(0.1, 1, 1 - remoteness * remoteness * remoteness))
}

// The soil lies in level layers, which show the shape of the hills as a map's contours do.
fn soil(light: Light, spot: Spot) -> Rgb {
  at = spot.point.xy()
  layer = spot.point.z / meters_between_strata + 0.1 * noise(at * 0.6)
  seam = smoothstep(0.12, 0.02, abs(fract(layer) - 0.5)) * smoothstep(220, 60, spot.point.y)
  hollow = smoothstep(1.2, -1.4, spot.point.z)
  grain = 0.95 + 0.1 * noise(at * 9)
  light.land.soil.mix(light.land.stripe, hollow) * (grain - 0.12 * seam)
}

fn ripples(spot: Spot) -> F32 {
  at = spot.point.xy()
  drift = noise(at * 0.3)
  sin(at.dot(vec2(5, 8)) + drift * 11) * drift * 0.13
}
