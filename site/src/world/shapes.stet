// The few shapes that everything in a camp is made of, and where a ray meets them.
import shading { Vec3, abs, sign, sqrt, vec3 }

// Each shape fits the cube from -1 to 1. A cone and a hoop lie along z, and a cone's radius goes
// from 1 to `top`. A wedge is the half of the cube where x + z is negative.
pub type Shape = ball | box | wedge | cone(top: F32) | hoop

pub data Ray { from: Vec3, along: Vec3 }
pub data Hit { distance: F32, normal: Vec3 }

const hoop_hole: F32 = 0.8

pub fn Ray.at(self, distance: F32) -> Vec3 { @from + @along * distance }

// Where the ray's whole line first enters the shape, which may be behind the ray's start.
pub fn Shape.entry(self, ray: Ray) -> Hit? {
  match self {
    :ball => enter_ball(ray)
    :box => enter_faces(ray, box_faces)
    :wedge => enter_faces(ray, wedge_faces)
    :cone(top) => enter_wall(ray, top) else enter_cap(ray, top, hole: 0)
    :hoop => enter_wall(ray, 1) else enter_cap(ray, 1, hole: hoop_hole)
  }
}

fn enter_ball(ray: Ray) -> Hit? {
  (from, along) = (ray.from, ray.along)
  distance = try falling_root(along.dot(along), from.dot(along), from.dot(from) - 1)
  Hit { distance, normal: ray.at(distance) }
}

// A face is its outward normal, and how far along that it lies.
const box_faces: [(Vec3, F32)] = [
  (vec3(1, 0, 0), 1), (vec3(0, 1, 0), 1), (vec3(0, 0, 1), 1),
  (vec3(-1, 0, 0), 1), (vec3(0, -1, 0), 1), (vec3(0, 0, -1), 1),
]

const wedge_faces: [(Vec3, F32)] = [
  (vec3(1, 0, 1), 0), (vec3(0, 1, 0), 1),
  (vec3(-1, 0, 0), 1), (vec3(0, -1, 0), 1), (vec3(0, 0, -1), 1),
]

fn enter_faces(ray: Ray, faces: [(Vec3, F32)]) -> Hit? {
  var entry = Hit { distance: -F32.infinity(), normal: vec3(0, 0, 1) }, exit = F32.infinity()
  for (normal, offset) in faces {
    (gap, speed) = (offset - ray.from.dot(normal), ray.along.dot(normal))
    if speed == 0 and gap < 0 { return none }
    if speed > 0 { exit = min(exit, gap / speed) }
    if speed < 0 and gap / speed > entry.distance { entry = Hit { distance: gap / speed, normal } }
  }

  if entry.distance <= exit { entry } else { none }
}

fn enter_wall(ray: Ray, top: F32) -> Hit? {
  (from, along, taper) = (ray.from.xy(), ray.along.xy(), (top - 1) / 2)
  (radius, growth) = (1 + taper * (ray.from.z + 1), taper * ray.along.z)
  distance = try falling_root(
    along.dot(along) - growth * growth,
    from.dot(along) - radius * growth,
    from.dot(from) - radius * radius,
  )
  point = ray.at(distance)
  if abs(point.z) > 1 { return none }
  Hit { distance, normal: Vec3.of(point.xy(), -taper * (radius + growth * distance)) }
}

fn enter_cap(ray: Ray, top: F32, hole: F32) -> Hit? {
  if ray.along.z == 0 { return none }
  end = -sign(ray.along.z)
  distance = (end - ray.from.z) / ray.along.z
  radius: F32 = if end > 0 { top } else { 1 }
  if not (hole <= ray.at(distance).xy().length() <= radius) { return none }
  Hit { distance, normal: vec3(0, 0, end) }
}

// The t at which a·t² + 2·half_b·t + c passes from positive to negative.
fn falling_root(a: F32, half_b: F32, c: F32) -> F32? {
  discriminant = half_b * half_b - a * c
  if discriminant < 0 or a == 0 { return none }
  (-half_b - sqrt(discriminant)) / a
}
