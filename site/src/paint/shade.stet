// All of the shadows are merged into one mask, and only then softened. By the time that a shadow
// gets its softness or its color, nothing records whose it was.
import shading { vec2 }
import ../world/profile { Profile }
import ../world/shadow { Caster, Shadow }
import ../world/terrain { Terrain }
import ./tile { Tile, point_of }

// A distant shadow can be thinner than a pixel, so each pixel is tried at several heights.
const sample_offsets: [F32] = [-0.375, -0.125, 0.125, 0.375]
const blur: [F32] = [0.25, 0.5, 0.25]

// Each pixel has a bit for each of its samples that's in shadow.
pub type Shade { area: Tile, samples: List<u8> }
  claim @samples.size == @area.area()

pub fn Shade.new(terrain: Terrain, casters: [Caster], painted: Tile) -> Shade {
  // A sample is dark just when some shadow falls on it, whichever that is and however many do.
  // That goes for the spare bits too, since `at` counts them all.
  claim result.area == painted.grown(1)
  claim every x in result.area.left..result.area.right {
    every y in result.area.top..result.area.bottom {
      every bit in 0..8 {
        has_bit(result.samples[result.area.index(x, y)], bit)
          == casters.any(caster => has_bit(cast_on(terrain, caster, result.area, x, y), bit))
      }
    }
  }

  area = painted.grown(1)
  var shade = Shade { area, samples: List.filled(area.area(), u8(0)) }
  for done, caster in casters {
    invariant every x in area.left..area.right {
      every y in area.top..area.bottom {
        every bit in 0..8 {
          has_bit(shade.samples[area.index(x, y)], bit)
            == casters[..done].any(it => has_bit(cast_on(terrain, it, area, x, y), bit))
        }
      }
    }

    shade.add(terrain, caster)
  }

  shade
}

fn Shade.add(edit self, terrain: Terrain, caster: Caster) {
  claim @area == old @area
  claim every x in @area.left..@area.right {
    every y in @area.top..@area.bottom {
      @samples[@area.index(x, y)]
        == old @samples[@area.index(x, y)] | cast_on(terrain, caster, @area, x, y)
    }
  }

  (shadow, region) = (Shadow(caster), @area.within(caster.extent(terrain)))
  for x in region.left..region.right {
    invariant @is_added_up_to(old self, terrain, caster, x, region.top)

    profile = Profile(terrain, point_of(x, 0).x)
    for y in region.top..region.bottom {
      invariant @is_added_up_to(old self, terrain, caster, x, y)

      @samples[@area.index(x, y)] |= covered_samples(shadow, profile, x, y)
    }
  }
}

fn covered_samples(shadow: Shadow, profile: Profile, x: Int, y: Int) -> u8 {
  var bits: u8 = 0
  for bit, offset in sample_offsets {
    spot = profile.at(point_of(x, y, offset: vec2(0, offset)).y) else continue
    if shadow.covers(spot.point) { bits |= 1 << bit }
  }

  bits
}

// The samples of a pixel that one shadow covers, as if there were no other.
spec fn cast_on(terrain: Terrain, caster: Caster, area: Tile, x: Int, y: Int) -> u8 {
  region = area.within(caster.extent(terrain))
  if region.left <= x < region.right and region.top <= y < region.bottom {
    covered_samples(Shadow(caster), Profile(terrain, point_of(x, 0).x), x, y)
  } else {
    0
  }
}

spec fn Shade.is_added_up_to(
  self,
  before: Shade,
  terrain: Terrain,
  caster: Caster,
  column: Int,
  row: Int,
) -> Bool {
  @area == before.area and every x in @area.left..@area.right {
    every y in @area.top..@area.bottom {
      is_done = x < column or (x == column and y < row)
      added = if is_done { cast_on(terrain, caster, @area, x, y) } else { 0 }
      @samples[@area.index(x, y)] == before.samples[@area.index(x, y)] | added
    }
  }
}

spec fn has_bit(bits: u8, bit: Int) -> Bool { (bits >> bit) & 1 == 1 }

// How much of the sun is hidden at a pixel, from 0 to 1.
pub fn Shade.at(self, x: Int, y: Int) -> F32 {
  var total: F32 = 0
  for j, down in blur {
    start = @area.index(x - 1, y + j - 1)
    for i, across in blur {
      total += down * across * F32(@samples[start + i].count_ones())
    }
  }

  total / F32(sample_offsets.size)
}
