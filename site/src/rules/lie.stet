// The three ways in which a shadow can disagree with the sun.
import json { Json }
import ../world/figure { Figure }
import ../world/shadow { Caster }

pub type Fault = direction | length | outline
pub Fault is Json

// An amount is in degrees for a direction, and in percent for a length or an outline.
pub type Amount = Int where it != 0 and -90 <= it <= 90

pub data Lie { fault: Fault, amount: Amount }
pub Lie is Json

pub fn Lie.size(self) -> Int { @amount.abs() }

// A false shadow is the true shadow of another sun or another figure, so it drapes over the hills
// as convincingly as the rest.
pub fn Lie.falsify(self, honest: Caster) -> Caster {
  claim (result.sun.bearing != honest.sun.bearing) == (@fault == :direction)
  claim (result.sun.reach != honest.sun.reach) == (@fault == :length)
  claim (result.figure.feature_size != honest.figure.feature_size) == (@fault == :outline)
  claim identical(result.figure, Figure {
    ..honest.figure,
    feature_size: result.figure.feature_size,
  })

  var told = copy honest
  match @fault {
    :direction => told.sun.bearing += @amount * 10
    :length => told.sun.reach = changed(honest.sun.reach, @amount)
    :outline => told.figure.feature_size = changed(honest.figure.feature_size, @amount)
  }

  told
}

// The change is at least one unit, so rounding can't turn a lie into the truth.
fn changed(value: Int, percent: Amount) -> Int {
  change = max(1, value * percent.abs() / 100)
  if percent > 0 { value + change } else { value - change }
}
