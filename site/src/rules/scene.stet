// A scene is a camp with one lie in it. The brief's rules are stated here.
import random { Rng }
import ../world/camera
import ../world/shadow { Caster }
import ./camp { Camp, pitch }
import ./construction { Construction }
import ./evidence { has_plain_tip, visible_change }
import ./lie { Lie }
import ./plot { Plot }

// In square units of a picture that's 1600 by 1000.
pub const least_visible_change = 400

// A false line has to clear the sun's disc, and a false tip has to be plainly off its sunline.
const least_miss: F32 = camera.sun_radius + 4
const least_stray: F32 = 9

pub const most_camps_tried = 300

// Only this file can make a Scene, so none exists whose lie can't be seen. The claims repeat 400, 4
// and 9 on purpose. If they used the constants above, a slip in one would weaken its claim too.
pub type Scene { pub readonly camp: Camp, pub readonly liar: Size, pub readonly lie: Lie }
  claim @liar < @camp.figures.size
  claim visible_change(@camp, @liar, false_caster(@camp, @liar, @lie)) >= 400

  // The line through a false direction's or length's tip misses the sun's disc, by more than the 2
  // units that it's drawn to each side.
  claim if @lie.fault != :outline {
    Construction(@camp, false_caster(@camp, @liar, @lie)).miss() > camera.sun_radius + 4
  }

  // A sunline that's spent on such a lie passes plainly wide of its tip.
  claim if @lie.fault != :outline {
    Construction(@camp, false_caster(@camp, @liar, @lie)).stray() > 9
  }

  // Every shadow can be seen to reach its line, by one measure. That takes in the liar's true one,
  // which a review shows.
  claim every figure in @camp.figures { has_plain_tip(@camp, Caster { figure, sun: @camp.sun }) }
  claim has_plain_tip(@camp, false_caster(@camp, @liar, @lie))

pub fn Scene.accept(camp: Camp, liar: Size, lie: Lie) -> Scene? {
  claim if result is some(scene) {
    identical(scene.camp, camp) and scene.liar == liar and scene.lie == lie
  }

  if liar >= camp.figures.size { return none }
  told = false_caster(camp, liar, lie)
  if not is_exposed_by_its_line(camp, told, lie) or not blends_in(camp, liar, told) { return none }
  if visible_change(camp, liar, told) < least_visible_change { return none }
  if not camp.honest_casters().all(honest => has_plain_tip(camp, honest)) { return none }
  if not has_plain_tip(camp, told) { return none }
  Scene { camp, liar, lie }
}

// Pitches camps until one of them has a figure that can tell this lie.
pub fn Scene.generate(
  edit rng: Rng,
  figure_count: Size,
  lie: Lie,
  tries: Size = most_camps_tried,
) -> Scene? {
  claim if result is some(scene) { scene.lie == lie and scene.camp.figures.size == figure_count }

  for _ in 0..tries {
    camp = pitch(rng.next(), figure_count) else continue
    for liar in rng.sample(List<Size>.filled_by(figure_count, i => i), figure_count) {
      if Scene.accept(camp, liar, lie) is some(scene) { return scene }
    }
  }

  none
}

// What each figure's shadow is cast from.
pub fn Scene.casters(self) -> List<Caster> {
  // Exactly one shadow is false, and every other comes from its own figure and the camp's sun.
  claim result.size == @camp.figures.size
  claim every i in 0..result.size {
    identical(result[i], Caster { figure: @camp.figures[i], sun: @camp.sun }) == (i != @liar)
  }

  // The false one is the one that was found to be visible.
  claim identical(result[@liar], false_caster(@camp, @liar, @lie))

  // It's false in the way, and by the amount, that the player will be told. A length is rounded to
  // a centimeter for each meter of height, which is less than a quarter of a percent.
  claim match @lie.fault {
    :direction => result[@liar].sun.bearing - @camp.sun.bearing == 10 * @lie.amount
    :length => (100 * result[@liar].sun.reach - (100 + @lie.amount) * @camp.sun.reach).abs() * 4
      < @camp.sun.reach
    :outline => result[@liar].figure.feature_size == 100 + @lie.amount
  }

  var casters = @camp.honest_casters()
  casters[@liar] = false_caster(@camp, @liar, @lie)
  casters
}

// The liar has two shadows: the false one that it casts, and the true one that it should.
pub fn Scene.false_caster(self) -> Caster {
  claim identical(result, @casters()[@liar])

  false_caster(@camp, @liar, @lie)
}

pub fn Scene.true_caster(self) -> Caster {
  claim identical(result, @camp.honest_casters()[@liar])

  Caster { figure: @camp.figures[@liar], sun: @camp.sun }
}

fn false_caster(camp: Camp, liar: Size, lie: Lie) -> Caster {
  require liar < camp.figures.size

  lie.falsify(Caster { figure: camp.figures[liar], sun: camp.sun })
}

// Right under the sun, a shadow of any length lines up with it, and the lines would prove nothing.
fn is_exposed_by_its_line(camp: Camp, told: Caster, lie: Lie) -> Bool {
  line = Construction(camp, told)
  lie.fault == :outline or (line.miss() > least_miss and line.stray() > least_stray)
}

// A false shadow is laid out as strictly as the others, or its untidiness would give it away. The
// hills were made for the camp's sun, so they may be too steep for a lie's.
fn blends_in(camp: Camp, liar: Size, told: Caster) -> Bool {
  plot = Plot(told, camp.terrain)
  for i, other in camp.honest_casters() {
    if i != liar and not plot.is_clear_of(Plot(other, camp.terrain)) { return false }
  }

  plot.is_legible(camp.terrain, camp.sun) and told.falls_once(camp.terrain)
}
