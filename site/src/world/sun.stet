import shading { Vec2, Vec3, cos, sin, vec2 }

// A sun is kept in whole numbers, so that two of them are plainly the same or different.
// - `bearing` is in tenths of a degree to the right of straight ahead.
// - `reach` is how many centimeters of shadow a one-meter stick casts on level ground.
pub data Sun { bearing: Int, reach: Int }

// The level direction in which the sun stands.
pub fn Sun.heading(self) -> Vec2 {
  angle = (F32(@bearing) / 10).to_radians()
  vec2(sin(angle), cos(angle))
}

// How far a ray climbs for each meter that it goes toward the sun.
pub fn Sun.slope(self) -> F32 { 100 / F32(@reach) }

pub fn Sun.direction(self) -> Vec3 { Vec3.of(@heading(), @slope()).normalize_or_zero() }
