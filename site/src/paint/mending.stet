// After a verdict, the false shadow can be moved in steps to where it belongs.
import shading { Vec2 }
import ../rules/scene { Scene }
import ../world/bounds { Bounds }
import ../world/figure { Figure }
import ../world/shadow { Caster }
import ./shade { Shade }
import ./tile { Tile, point_of, whole_canvas }

// Step 0 is the lie, and the last step is the truth.
pub const last_step = 8
pub type Step = Int where 0 <= it <= last_step

pub fn casters_at(scene: Scene, step: Step) -> List<Caster> {
  // The honest shadows stay put at every step.
  claim result.size == scene.camp.figures.size
  claim every i, figure in scene.camp.figures {
    if i != scene.liar { identical(result[i], Caster { figure, sun: scene.camp.sun }) }
  }

  // The false one starts as it was hunted, ends honest, and never strays from between the two.
  claim if step == 0 { identical(result, scene.casters()) }
  claim if step == last_step { identical(result, scene.camp.honest_casters()) }
  claim is_on_the_way(result[scene.liar], scene.false_caster(), scene.true_caster())

  var casters = scene.casters()
  truth = scene.true_caster()
  edit told = casters[scene.liar]
  told.sun.bearing = partway(told.sun.bearing, truth.sun.bearing, step)
  told.sun.reach = partway(told.sun.reach, truth.sun.reach, step)
  told.figure.feature_size = partway(told.figure.feature_size, truth.figure.feature_size, step)
  casters
}

fn partway(from: Int, to: Int, step: Step) -> Int { from + (to - from) * step / last_step }

spec fn is_on_the_way(now: Caster, lie: Caster, truth: Caster) -> Bool {
  is_between(now.sun.bearing, lie.sun.bearing, truth.sun.bearing)
    and is_between(now.sun.reach, lie.sun.reach, truth.sun.reach)
    and is_between(now.figure.feature_size, lie.figure.feature_size, truth.figure.feature_size)
    and identical(now.figure, Figure { ..truth.figure, feature_size: now.figure.feature_size })
}

spec fn is_between(value: Int, a: Int, b: Int) -> Bool { min(a, b) <= value <= max(a, b) }

// The pixels that the shadow passes over on its way.
pub fn swept_tile(scene: Scene) -> Tile {
  extents = List.filled_by(
    last_step + 1,
    step => casters_at(scene, step)[scene.liar].extent(scene.camp.terrain),
  )
  whole_canvas.within(Bounds.around(extents.flat_map(extent => [extent.low, extent.high])))
}

// Points along the edge of the shadow that the liar should have cast.
pub fn true_outline(scene: Scene) -> List<Vec2> {
  truth = scene.true_caster()
  region = whole_canvas.within(truth.extent(scene.camp.terrain))
  shade = Shade(scene.camp.terrain, [truth], region)
  var points = List<Vec2>()
  for y in region.top..region.bottom {
    for x in region.left..region.right {
      if 0.2 < shade.at(x, y) < 0.6 { points.push(point_of(x, y)) }
    }
  }

  points
}
