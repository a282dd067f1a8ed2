// All of the shadows are merged into one mask, and only then softened. By the time that a shadow
// gets its softness or its color, nothing records whose it was.
import shading { vec2 }
import ../world/profile { Profile }
import ../world/shadow { Caster, Shadow }
import ../world/terrain { Terrain }
import ./tile { Tile, point_of }

// A distant shadow can be thinner than a pixel, so each pixel is tried at several heights.
const sample_offsets: [F32] = [-0.375, -0.125, 0.125, 0.375]
const blur: [F32] = [0.25, 0.5, 0.25]

// Each pixel has a bit for each of its samples that's in shadow.
pub type Shade { area: Tile, samples: List<u8> }

pub fn Shade.new(terrain: Terrain, casters: [Caster], painted: Tile) -> Shade {
  area = painted.grown(1)
  var shade = Shade { area, samples: List.filled(area.area(), u8(0)) }
  for caster in casters { shade.add(terrain, caster) }
  shade
}

fn Shade.add(edit self, terrain: Terrain, caster: Caster) {
  (shadow, region) = (Shadow(caster), @area.within(caster.extent(terrain)))
  for x in region.left..region.right {
    profile = Profile(terrain, point_of(x, 0).x)
    for y in region.top..region.bottom {
      for bit, offset in sample_offsets {
        spot = profile.at(point_of(x, y, offset: vec2(0, offset)).y) else continue
        if shadow.covers(spot.point) { @samples[@area.index(x, y)] |= 1 << bit }
      }
    }
  }
}

// How much of the sun is hidden at a pixel, from 0 to 1.
pub fn Shade.at(self, x: Int, y: Int) -> F32 {
  var total: F32 = 0
  for j, down in blur {
    start = @area.index(x - 1, y + j - 1)
    for i, across in blur {
      total += down * across * F32(@samples[start + i].count_ones())
    }
  }

  total / F32(sample_offsets.size)
}
