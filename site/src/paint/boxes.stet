// A box is the part of the canvas that a figure takes up, with its number and its shadow.
import ../rules/scene { Scene }
import ../world/figure { Figure }
import ../world/shadow { Caster }
import ../world/silhouette { Body }
import ../world/terrain { Terrain }
import ./figures { is_painted_at }
import ./shade { Shade }
import ./tile { Tile, whole_canvas }

// `hunted` has a box for each figure, and `reviewed` is the liar's once the verdict is given.
pub data Boxes { hunted: List<Tile>, reviewed: Tile }

pub fn Boxes.new(scene: Scene) -> Boxes {
  // In a hunt, every box comes from just what's drawn. Room for the liar's true shadow would give
  // it away.
  claim result.hunted.size == scene.camp.figures.size
  claim every i, figure in scene.camp.figures {
    result.hunted[i] == box_of(scene.camp.terrain, figure, scene.casters()[i])
  }

  // In a review, neither of the liar's shadows is left out.
  claim result.reviewed.holds(result.hunted[scene.liar])
  claim result.reviewed.holds(
    box_of(scene.camp.terrain, scene.camp.figures[scene.liar], scene.true_caster())
  )

  (camp, liar, casters) = (scene.camp, scene.liar, scene.casters())
  hunted = List.filled_by(casters.size, i => box_of(camp.terrain, camp.figures[i], casters[i]))
  truth = box_of(camp.terrain, camp.figures[liar], scene.true_caster())
  Boxes { reviewed: hunted[liar].joined(truth), hunted }
}

// A false outline's caster has another figure than the one that's drawn. Bounds and extents are too
// loose to center on, so this tries each pixel as the painter does. It runs as Wasm.
export fn box_of(terrain: Terrain, figure: Figure, caster: Caster) -> Tile {
  body = Body(figure)
  region = whole_canvas.within(body.bounds().joined(caster.extent(terrain)))
  shade = Shade(terrain, [caster], region)
  var box = whole_canvas.within(body.number())
  for y in region.top..region.bottom {
    for x in region.left..region.right {
      pixel = Tile { left: x, top: y, right: x + 1, bottom: y + 1 }
      if box.holds(pixel) { continue }
      if shade.at(x, y) > 0 or is_painted_at(body, x, y) { box = box.joined(pixel) }
    }
  }

  box
}
