// A camp is the honest world: one sun, one terrain, and the figures that stand on it.
import random { Rng }
import shading { direction, vec2 }
import ../world/camera
import ../world/chance { between, either_sign }
import ../world/figure { Figure, Kind }
import ../world/shadow { Caster }
import ../world/sun { Sun }
import ../world/terrain { Terrain }
import ./plot { Plot }

const tries_for_each_figure = 250

// The figures are in order from the left of the picture to the right. A lie has its stated size
// only if the sun is low enough for rounding not to matter, and the figures are true to their
// models.
pub data Camp { sun: Sun, terrain: Terrain, figures: List<Figure> }
  where sun.reach >= 400 and figures.all(figure => figure.feature_size == 100)

// Returns none if the ground that it chose has no room for so many figures. The search is heavy, so
// it runs as Wasm.
export fn pitch(seed: u64, count: Size) -> Camp? {
  claim if result is some(camp) { camp.figures.size == count }

  var rng = random.new(seed)
  sun = Sun { bearing: either_sign(edit rng) * rng.between(40, 240), reach: rng.between(450, 510) }
  var camp = Camp { sun, terrain: Terrain.rolling(edit rng, sun), figures: [] }
  var plots = List<Plot>()
  kinds = rng.sample(Kind.all, Kind.all.size)
  for i in 0..count {
    (figure, plot) = try camp.find_place(edit rng, kinds[i % kinds.size], plots)
    camp.figures.push(figure)
    plots.push(plot)
  }

  camp.figures.sort_by(figure => figure.foot.point.x / figure.foot.point.y)
  camp
}

pub fn Camp.honest_casters(self) -> List<Caster> {
  @figures.map(figure => Caster { figure, sun: @sun })
}

fn Camp.find_place(self, edit rng: Rng, kind: Kind, taken: [Plot]) -> (Figure, Plot)? {
  for _ in 0..tries_for_each_figure {
    figure = @propose_figure(edit rng, kind)
    plot = Plot(Caster { figure, sun: @sun }, @terrain)
    if taken.all(other => plot.is_clear_of(other)) and plot.is_legible(@terrain, @sun) {
      return (figure, plot)
    }
  }

  none
}

// A figure stands roughly side on to both the sun and the eye, so its shadow resembles it.
fn Camp.propose_figure(self, edit rng: Rng, kind: Kind) -> Figure {
  sight = camera.sight_through(vec2(between(edit rng, 100, 1500), between(edit rng, 535, 760)))
  foot = @terrain.spot(sight.xy() * (camera.eye.z / -sight.z))
  away = (foot.point.xy().normalize_or_zero() + @sun.heading() + vec2(0, 1)).normalize_or_zero()
  side_on = away.perpendicular() * F32(either_sign(edit rng))
  facing = side_on.rotate(direction(between(edit rng, -0.25, 0.25)))
  Figure { kind, foot, facing, scale: between(edit rng, 0.82, 1.05) }
}
