import random
import shading { vec3 }
import ./camera
import ./profile { ground_at }

const low_sun = Sun { bearing: 250, reach: 500 }

fn hills(seed: Int) -> Terrain {
  var rng = random.new(seed)
  Terrain.rolling(edit rng, low_sun)
}

test "on level ground, a shadow is as long as the sun's reach and points away from it" {
  tip = Terrain.level().landing(vec3(0, 50, 2), Sun { bearing: 300, reach: 500 }).point
  expect (tip - vec3(-5, 41.34, 0)).length() < 0.01
}

test "no hill hides the sun" (seed: u16, x: i8, y: u8) {
  expect hills(seed).spot(vec2(F32(x), F32(y))).sunlight(low_sun.direction()) > 0
}

test "a spot's slope is how fast the ground rises there" (seed: u16, x: i8, y: u8) {
  (terrain, at) = (hills(seed), vec2(F32(x), F32(y)))
  for step in [vec2(0.05, 0), vec2(0, 0.05)] {
    rise = terrain.spot(at + step).point.z - terrain.spot(at - step).point.z
    expect (rise - 2 * terrain.spot(at).slope.dot(step)).abs() < 0.0002
  }
}

test "on any hills, a point, its shadow and the sun line up in the picture" (seed: u16, x: i8) {
  top = hills(seed).spot(vec2(F32(x) / 4, 80)).point + vec3(0, 0, 5)
  tip = camera.project(hills(seed).landing(top, low_sun).point)
  along = (camera.project(top) - tip).normalize_or_zero()
  expect along.cross(camera.sun_position(low_sun) - tip).abs() < 0.5
}

test "the ground that's seen at a point is drawn at that point" (seed: u16, x: u8, y: u8) {
  point = vec2(F32(x) * 1600 / 255, 450 + F32(y) * 550 / 255)
  seen = ground_at(hills(seed), point) else panic("there's a hole in the ground")
  expect (camera.project(seen.point) - point).length() < 0.1
  expect (hills(seed).spot(seen.point.xy()).point.z - seen.point.z).abs() < 0.1
}

expect ground_at(hills(1), vec2(800, 300)) is none
