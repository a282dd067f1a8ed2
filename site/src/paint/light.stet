import shading { Rgb, Vec2, Vec3, rgb }
import ../world/camera
import ../world/sun { Sun }
import ./land { Land }

pub const sunshine: Rgb = rgb(0.8, 0.53, 0.25)

// What the sky, the ground and the figures are all lit by.
pub data Light { land: Land, to_sun: Vec3, sun_position: Vec2 }

pub fn Light.new(land: Land, sun: Sun) -> Light {
  Light { land, to_sun: sun.direction(), sun_position: camera.sun_position(sun) }
}

// The color of the air at the horizon, which turns gold beneath the sun.
pub fn Light.haze(self, column: F32) -> Rgb {
  offset = (column - @sun_position.x) / 420
  @land.haze.mix(rgb(1, 0.56, 0.24), 0.9 / (1 + offset * offset))
}
