import random
import ./chance { between }

// How far a ray goes along y, from ten meters in front of the origin, before it meets the part.
fn depth(part: Part, x: F32, z: F32) -> Text? {
  hit = try Solid(part).hit(Ray { from: vec3(x, -10, z), along: vec3(0, 1, 0) })
  F64(hit.distance).to_fixed(2)
}

const origin: Vec3 = vec3(0, 0, 0)
const spike: Part = rod(origin, vec3(0, 0, 4), 2, :iron, taper: 0)
const flag: Part = sheet(origin, vec3(4, 0, 0), vec3(0, 0, 2), :canvas)

expect depth(ball(origin, vec3(5, 5, 1), :iron), 3, 0) == "6.00"
expect depth(ball(origin, vec3(5, 5, 1), :iron), 3, 0.9) is none
expect depth(box(origin, vec3(1, 2, 3), :iron), 0.9, 2.9) == "8.00"
expect depth(box(origin, vec3(1, 2, 3), :iron), 1.1, 0) is none
expect depth(box(vec3(0, -20, 0), vec3(1, 1, 1), :iron), 0, 0) is none
expect depth(spike, 0, 3) == "9.50" and depth(spike, 0, 5) is none
expect depth(flag, 2, 0.9) == "9.98" and depth(flag, 2, 1.1) is none
expect depth(hoop(origin, 1, :iron), 0.9, 0) == "9.93"
expect depth(hoop(origin, 1, :iron), 0.7, 0) is none

test "a ray at a solid's middle meets a face that's turned toward it" (seed: u16) {
  var rng = random.new(seed)
  from = vec3(between(edit rng, -20, 20), between(edit rng, 5, 20), between(edit rng, -90, 90))
  for part in [spike, ball(origin, vec3(1, 2, 3), :iron), box(origin, vec3(1, 2, 3), :iron)] {
    ray = Ray { from, along: part.frame.origin - from }
    hit = Solid(part).hit(ray) else panic("the ray missed")
    expect 0 < hit.distance < 1 and hit.normal.dot(ray.along) < 0
  }
}
