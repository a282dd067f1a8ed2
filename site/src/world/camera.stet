// The world is in meters, with x to the right, y away from the viewer and z up. The picture has
// units of its own, with y down. The camera looks level, so an upright mast is drawn upright.
import shading { Vec2, Vec3, vec2, vec3 }
import ./sun { Sun }

pub const width = 1600
pub const height = 1000
pub const horizon: F32 = 310
pub const eye: Vec3 = vec3(0, 0, 19)
pub const sun_radius: F32 = 22
const focal_length: F32 = 1000

pub fn project(point: Vec3) -> Vec2 { vanishing_point(point - eye) }

pub fn sun_position(sun: Sun) -> Vec2 { vanishing_point(sun.direction()) }

// The direction from the eye through a point of the picture, scaled to go one meter deeper.
pub fn sight_through(point: Vec2) -> Vec3 {
  vec3((point.x - width / 2) / focal_length, 1, (horizon - point.y) / focal_length)
}

fn vanishing_point(direction: Vec3) -> Vec2 {
  scale = focal_length / direction.y
  vec2(width / 2 + direction.x * scale, horizon - direction.z * scale)
}
