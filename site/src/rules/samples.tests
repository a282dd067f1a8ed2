// Small camps on level ground, whose shadows can be worked out by hand.
import shading { vec2 }
import ../world/figure { Figure, Kind }
import ../world/sun { Sun }
import ../world/terrain { Terrain }
import ./camp { Camp }

pub const sun_ahead = Sun { bearing: 0, reach: 500 }

pub fn figure_at(kind: Kind, x: F32, y: F32) -> Figure {
  Figure { kind, foot: Terrain.level().spot(vec2(x, y)), facing: vec2(1, 0) }
}

pub fn level_camp(figures: [Figure]) -> Camp {
  Camp { sun: sun_ahead, terrain: Terrain.level(), figures }
}
