// Finds the ground that a lie changed, so that a verdict can mark it. It runs as Wasm.
import ../rules/camp { Camp }
import ../world/shadow { Caster }
import ../world/silhouette { Body }
import ./figures { is_painted_at }
import ./shade { Shade }
import ./tile { Tile, point_of, whole_canvas }

// The blur carries a quarter of a change to the next pixel. This leaves that out, and keeps
// slivers.
const least_change: F32 = 0.3

// The pixels of ground that change when one figure casts `told` in place of its honest shadow. Each
// tile is part of one row. The masks are the painter's own, so ground that's behind a hill or in
// another shadow doesn't differ.
export fn changed_ground(camp: Camp, liar: Size, told: Caster) -> List<Tile> {
  honest = camp.honest_casters()
  var shown = copy honest
  shown[liar] = told
  region = whole_canvas.within(told.extent_with(honest[liar], camp.terrain))
  (lie, truth) = (Shade(camp.terrain, shown, region), Shade(camp.terrain, honest, region))
  bodies = camp.figures.map(figure => Body(figure))
  var rows = List<Tile>()
  for y in region.top..region.bottom {
    for x in region.left..region.right {
      if (lie.at(x, y) - truth.at(x, y)).abs() < least_change { continue }
      if bodies.any(body => body.label().has(point_of(x, y)) or is_painted_at(body, x, y)) {
        continue
      }

      if rows.last() is some(last) and last.top == y and last.right == x {
        rows[rows.size - 1].right += 1
      } else {
        rows.push(Tile { left: x, top: y, right: x + 1, bottom: y + 1 })
      }
    }
  }

  rows
}
