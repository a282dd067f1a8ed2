import ../rules/plan { Plan }
import ../world/camera

test "mending goes from the scene as it was shown to a camp with no lie in it" {
  scene = Plan(each(1..4), each(0..3), 0).scene() else panic("no scene was found")
  expect casters_at(scene, 0) == scene.casters()
  expect casters_at(scene, last_step) == scene.camp.honest_casters()
}

test "the true outline reaches the true tip, and not the false one" {
  scene = Plan(1, 0, 0).scene() else panic("no scene was found")
  step = each(0, last_step)
  tip = camera.project(casters_at(scene, step)[scene.liar].tip(scene.camp.terrain).point)
  expect true_outline(scene).any(point => (point - tip).length() < 4) == (step == last_step)
}
