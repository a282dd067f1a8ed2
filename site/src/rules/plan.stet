// A plan says what one camp is to hold. The same plan always gives the same scene.
import random
import ../world/chance { either_sign }
import ./lie { Fault, Lie }
import ./scene { Scene, most_camps_tried }

pub const hardest_level = 8
pub type Level = Int where 0 <= it <= hardest_level

// A bold lie needs room, and a subtle one is harder to find in a crowd.
const figure_counts: [Size] = [6, 6, 7, 7, 7, 8, 8, 8, 9]
const fewest_figures = 3

// `stop` counts a journey's or a watch's camps from 0.
pub data Plan { seed: Int, stop: Size, figure_count: Size, lie: Lie }

pub fn Plan.new(seed: Int, stop: Size, level: Level) -> Plan {
  Plan.of_kind(fault_at(seed, stop), seed, stop, level)
}

pub fn Plan.of_kind(fault: Fault, seed: Int, stop: Size, level: Level) -> Plan {
  var rng = random.stream(seed, 3 * stop)
  lie = Lie { fault, amount: either_sign(edit rng) * lie_size(fault, level) }
  Plan { seed, stop, figure_count: figure_counts[level], lie }
}

// Searching again would only give the same camps, so if none of them will do, the search goes on
// with one figure fewer.
pub fn Plan.scene(self, tries: Size = most_camps_tried) -> Scene? {
  claim if result is some(scene) {
    scene.lie == @lie and fewest_figures <= scene.camp.figures.size <= @figure_count
  }

  var rng = random.stream(@seed, 3 * @stop + 1)
  for count in reverse fewest_figures..=@figure_count {
    if Scene.generate(edit rng, count, @lie, tries: tries) is some(scene) { return scene }
  }

  none
}

pub fn lie_size(fault: Fault, level: Level) -> Int {
  match fault {
    :direction => [34, 28, 23, 19, 15, 12, 9, 7, 5][level]
    :length => [60, 55, 50, 45, 40, 35, 30, 25, 20][level]
    :outline => [75, 70, 65, 60, 54, 48, 42, 36, 30][level]
  }
}

// A catch never makes a kind of lie bolder, or leaves it as it was, until the scale ends.
claim every fault: Fault {
  every level in 1..=hardest_level { 0 < lie_size(fault, level) < lie_size(fault, level - 1) }
}

// Each run of three camps has one lie of each kind. A journey opens with a false direction, which
// is the easiest to understand.
fn fault_at(seed: Int, stop: Size) -> Fault {
  var rng = random.stream(seed, 3 * (stop / 3) + 2)
  var faults = rng.sample(Fault.all, 3)
  if stop < 3 { faults.sort_by(fault => fault != :direction) }
  faults[stop % 3]
}
