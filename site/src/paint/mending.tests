import ../rules/finding { scene_of }
import ../rules/plan { Plan }
import ../world/camera

test "mending goes from the scene as it was shown to a camp with no lie in it" {
  scene = scene_of(Plan(each(1..4), each(0..3), 0))
  expect casters_at(scene, 0) == scene.casters()
  expect casters_at(scene, last_step) == scene.camp.honest_casters()
}

test "the true outline reaches the true tip, and not the false one" {
  scene = scene_of(Plan(1, 0, 0))
  step = each(0, last_step)
  tip = camera.project(casters_at(scene, step)[scene.liar].tip(scene.camp.terrain).point)
  expect true_outline(scene).any(point => (point - tip).length() < 4) == (step == last_step)
}

// The first liar's shadow is turned by 34°, so each step takes back 4.25°.
test "the shadow moves at an even pace" {
  scene = scene_of(Plan(1, 0, 0))
  turns = List.filled_by(9, step => {
    (casters_at(scene, step)[scene.liar].sun.bearing - scene.camp.sun.bearing).abs()
  })

  expect turns == [340, 298, 255, 213, 170, 128, 85, 43, 0]
}
