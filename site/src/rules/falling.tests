// Checks where the shadows of accepted scenes fall, by trying all of the ground in the picture.
import shading { Vec3 }
import ../world/profile { Profile }
import ../world/shadow { Caster, Shadow }
import ../world/terrain { Terrain }
import ./camp { Camp }
import ./finding { scene_of }
import ./lie { Fault, Lie }
import ./plan { Plan, lie_size }
import ./scene { Scene }

fn ground_in_view(terrain: Terrain) -> List<Vec3> {
  var ground = List<Vec3>()
  for column in 0..1600 by 4 {
    profile = Profile(terrain, F32(column))
    for row in 450..1000 by 4 {
      if profile.at(F32(row)) is some(spot) { ground.push(spot.point) }
    }
  }

  ground
}

fn shaded(ground: [Vec3], caster: Caster) -> List<Vec3> {
  shadow = Shadow(caster)
  points = ground.filter(point => shadow.covers(point))
  expect not points.is_empty()
  points
}

// Follows the light back from a point toward the figure. The ground in view is only found to
// within a few centimeters.
fn is_behind_a_hill(terrain: Terrain, caster: Caster, point: Vec3) -> Bool {
  meters = (point - caster.figure.foot.point).length().to_int_clamped(0, 100)
  for meter in 1..meters - 3 {
    passed = point + caster.sun.direction() * F32(meter)
    if passed.z < terrain.spot(passed.xy()).point.z - 0.03 { return true }
  }

  false
}

fn goes_through_a_hill(ground: [Vec3], scene: Scene) -> Bool {
  told = scene.false_caster()
  shaded(ground, told).any(point => is_behind_a_hill(scene.camp.terrain, told, point))
}

test "a shadow that's too long doesn't come out again beyond the hill where it ends" {
  (seed, stop, level) = each((521, 4, 0), (949, 3, 0), (906, 1, 1), (977, 1, 0))
  scene = scene_of(Plan(seed, stop, level))
  expect not goes_through_a_hill(ground_in_view(scene.camp.terrain), scene)
}

// The boldest lies of one kind, told by each of a camp's figures that's allowed to.
fn bold_scenes(camp: Camp, fault: Fault) -> List<Scene> {
  var scenes = List<Scene>()
  for liar in 0..camp.figures.size {
    for sign in [-1, 1] {
      lie = Lie { fault, amount: sign * lie_size(fault, 0) }
      if Scene.accept(camp, liar, lie) is some(scene) { scenes.push(scene) }
    }
  }

  scenes
}

test "a false shadow lies only on ground that its light would have reached" {
  set_time_limit(120s)
  camp = scene_of(Plan(each(0..40), 0, 0)).camp
  (ground, scenes) =
    (ground_in_view(camp.terrain), Fault.all.flat_map(fault => bold_scenes(camp, fault)))
  expect not scenes.is_empty()
  for scene in scenes { expect not goes_through_a_hill(ground, scene) }
}

// How many meters a shadow runs on past the point from which its construction line is drawn.
fn overrun(ground: [Vec3], terrain: Terrain, caster: Caster) -> F32 {
  tip = caster.tip(terrain).point
  beyond = shaded(ground, caster).map(point => (tip - point).xy().dot(caster.sun.heading()))
  beyond.max() else panic("a shadow falls somewhere")
}

// In the first, an honest wagon's hood outran its pole. In the second, a false hood did.
test "a wagon's shadow ends where its line begins, though the ground falls away beside it" {
  (seed, stop, level) = each((24, 3, 3), (543, 6, 3))
  scene = scene_of(Plan(seed, stop, level))
  ground = ground_in_view(scene.camp.terrain)
  for caster in scene.casters() { expect overrun(ground, scene.camp.terrain, caster) < 1 }
}

test "no shadow, true or false, runs on past the point where its line begins" {
  set_time_limit(120s)
  camp = scene_of(Plan(each(0..40), 0, 0)).camp
  ground = ground_in_view(camp.terrain)
  scenes = Fault.all.flat_map(fault => bold_scenes(camp, fault))
  for caster in camp.honest_casters() + scenes.map(scene => scene.false_caster()) {
    expect overrun(ground, camp.terrain, caster) < 1
  }
}
