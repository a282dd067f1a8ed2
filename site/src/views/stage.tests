import test_tabs { css, wait }
import ../playing { click_at, first_scene, fresh_journey, resume }

with test_tabs

test "a click on a shadow picks its figure, whether or not the view is zoomed" {
  set_time_limit(120s)
  (tab, scene) = (resume(fresh_journey), first_scene())
  tips = scene.casters().map(caster => camera.project(caster.tip(scene.camp.terrain).point))
  for i, tip in reverse tips {
    click_at(tab, tip)
    expect tab.texts(css(".marker[aria-pressed=true]")) == ["{i + 1}"]
  }

  tab.click("Zoom in")
  wait(1s)
  bases = scene.casters().map(caster => camera.project(caster.spine(scene.camp.terrain)[6].point))
  central = bases.find_last_where(at => 420 < at.x < 1180 and at.y < 740) else panic("none shows")
  click_at(tab, bases[central])
  expect central > 0 and tab.texts(css(".marker[aria-pressed=true]")) == ["{central + 1}"]
}
