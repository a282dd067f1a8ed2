// Checks the pixels that the player really sees, in the last and most crowded camps of a journey.
import test_tabs { BrowserTab, css, wait }
import ../paint/land { Land }
import ../paint/pixels { painted }
import ../paint/shade { Shade }
import ../paint/tile { Tile, pixels_across, whole_canvas }
import ../playing { accuse, late_plan, resume_late, travel_on }
import ../rules/camp { Camp }
import ../rules/finding { scene_of }
import ../world/shadow { Caster }

with test_tabs

// Pixels all round a shadow's edge, some of which any lie would change.
fn edge_of(camp: Camp, caster: Caster) -> List<Tile> {
  region = whole_canvas.within(caster.extent(camp.terrain))
  shade = Shade(camp.terrain, [caster], region)
  var edge = List<Tile>()
  for top in region.top..region.bottom {
    for left in region.left..region.right {
      if 0.3 < shade.at(left, top) < 0.7 {
        edge.push(Tile { left, top, right: left + 1, bottom: top + 1 })
      }
    }
  }

  List.filled_by(24, i => edge[(2 * i + 1) * edge.size / 48])
}

fn colors_at(tab: BrowserTab, pixels: [Tile]) -> List<u32> {
  scale = tab.bounding_box(css("canvas")).width / pixels_across
  pixels.map(pixel => {
    (x, y) = (F64(pixel.left) + 0.5, F64(pixel.top) + 0.5)
    color = tab.color_at(css("canvas"), x * scale, y * scale)
    u32(color.r | (color.g << 8) | (color.b << 16) | (color.a << 24))
  })
}

// Expects the canvas to show these shadows, and returns the numbers of those that aren't honest.
fn liars_shown(tab: BrowserTab, camp: Camp, casters: [Caster], land: Land) -> List<Int> {
  var liars = List<Int>()
  for i, honest in camp.honest_casters() {
    var edge = edge_of(camp, honest)
    if casters[i] != honest { edge.append(edge_of(camp, casters[i])) }
    seen = colors_at(tab, edge)
    expect seen == edge.flat_map(pixel => painted(camp, casters, pixel, land: land))
    truthful = edge.flat_map(pixel => painted(camp, camp.honest_casters(), pixel, land: land))
    if seen != truthful { liars.push(i + 1) }
  }

  liars
}

test "the canvas has one false shadow during the hunt, and none once the truth is shown" {
  set_time_limit(180s)
  (stop, liar, land) = each((9, 1, Land.salt_flats), (10, 2, :amber_steppe), (11, 7, :violet_heath))
  (tab, scene) = (resume_late(stop), scene_of(late_plan(stop)))

  // Neither waiting nor the key for the truth gives the lie away.
  tab.press("t")
  wait(10s)
  expect liars_shown(tab, scene.camp, scene.casters(), land) == [liar]
  accuse(tab, liar)
  expect tab.texts(css(".turn h3")) == ["Caught"]
  tab.click("The truth")
  wait(2s)
  expect liars_shown(tab, scene.camp, scene.camp.honest_casters(), land) == []
}

test "a camp that was painted ahead has its one false shadow, though the last was left mended" {
  set_time_limit(180s)
  (tab, scene) = (resume_late(9), scene_of(late_plan(10)))
  accuse(tab, 1)
  tab.click("The truth")
  wait(2s)
  travel_on(tab)
  wait(10s)
  expect liars_shown(tab, scene.camp, scene.casters(), :amber_steppe) == [2]
}
