import crc { crc32 }
import ./finding { scene_of }

test "twelve camps have four lies of each kind, and open with a direction" (seed: u32) {
  faults = List.filled_by(12, stop => Plan(seed, stop, 0).lie.fault)
  expect faults[0] == :direction
  for fault in Fault.all { expect faults.count(other => other == fault) == 4 }
}

test "each level's lies are smaller than the last's" {
  (fault, level) = (each(Fault.all), each(1..=hardest_level))
  expect 0 < lie_size(fault, level) < lie_size(fault, level - 1)
}

test "a scene is found for the boldest and the subtlest lies, at every stop" {
  set_time_limit(120s)
  plan = Plan(each(0..6), each(0..12), each(0, hardest_level))
  expect plan.scene()?.camp.figures.size == plan.figure_count
}

// A journey searches 300 camps, so there's a wide margin if a scene turns up in the first 30.
test "every lie that a journey can serve is soon found among the full number of figures" {
  set_time_limit(120s)
  (fault, level) = (each(Fault.all), each(0..=hardest_level))
  lie = Lie { fault, amount: each(-1, 1) * lie_size(fault, level) }
  scene = Plan { ..Plan(0, level, level), lie }.scene(tries: 30)
  expect scene?.camp.figures.size == [6, 6, 7, 7, 7, 8, 8, 8, 9][level]
}

test "a plan that finds no scene goes on with fewer figures, and gives up if none will do" {
  crowded = Plan { ..Plan(1, 0, 0), figure_count: 14 }
  expect crowded.scene(tries: 1) is some(scene) and scene.camp.figures.size < 14
  expect crowded.scene(tries: 1) == crowded.scene(tries: 1)
  unseen = Plan { ..Plan(1, 0, 0), lie: Lie { fault: :length, amount: 1 } }
  expect unseen.scene(tries: 2) is none
}

test "a plan gives the same scene each time, and the next stop gives another" {
  expect Plan(7, 3, 2).scene() == Plan(7, 3, 2).scene()
  expect Plan(7, 3, 2).scene()?.camp != Plan(7, 4, 2).scene()?.camp
}

// A saved journey holds only its seed and its verdicts, so its camps have to come out the same.
// Each row has the number of figures, the liar and its kind, the lie, and the sun.
test "a journey serves the camps, liars and lies that it always has, at every level" {
  set_time_limit(120s)
  stop = each(0..9)
  scene = scene_of(Plan(424242, stop, stop))
  (camp, liar, lie) = (scene.camp, scene.liar, scene.lie)
  cast = "{camp.figures.size} {liar + 1} {camp.figures[liar].kind.name}"
  expect "{cast} {lie.fault.name} {lie.amount} {camp.sun.bearing} {camp.sun.reach}"
    == [
      "6 4 banner_mast direction -34 -118 453",
      "6 3 banner_mast outline 70 126 483",
      "7 3 covered_wagon length 50 119 478",
      "7 2 covered_wagon direction -19 -213 505",
      "7 2 sail_wagon length 40 208 481",
      "8 7 wind_mast outline 48 43 498",
      "8 1 strider direction -9 160 493",
      "8 3 house_wagon length 25 209 454",
      "9 3 strider outline 30 90 458",
    ][stop]
}

// All that a scene's picture depends on, apart from its lie.
fn description(scene: Scene) -> Text {
  camp = scene.camp
  waves = camp.terrain.waves.map(wave => "{wave.amplitude} {wave.phase} {wave.meander}")
  figures = camp.figures.map(
    it => "{it.kind.name} {it.foot.point.x} {it.foot.point.y} {it.facing.x} {it.scale}"
  )
  "{scene.liar} {camp.sun.bearing} {camp.sun.reach} {waves.join(" ")} {figures.join(" ")}"
}

// Sums up a hundred camps, which run through the stops and the levels.
fn checksum_of(hundred: Int) -> u32 {
  var checksum: u32 = 0
  for seed in 100 * hundred..100 * (hundred + 1) {
    scene = scene_of(Plan(seed, seed % 12, seed / 12 % 9))
    checksum =
      crc32(checksum, "{scene.camp.figures.size} {scene.lie.fault.name} {scene.lie.amount}")
    checksum = crc32(checksum, description(scene))
  }

  checksum
}

// These pin the camps that saved journeys and watches have, so if they stop matching, that's
// usually a bug. Renew them only for a change that's meant to alter camps, and say in its commit
// how many it alters. This prints the new ones:
//
//     stet eval site/src/rules/plan.stet 'checksum_of(each(0..10))'
const checksums: [u32] = [
  27296523, 891546033, 582675180, 3237928491, 1153766440,
  899050580, 3268240275, 883064134, 3387123643, 2763058728,
]

test "1,000 plans give just the camps that they always have" {
  set_time_limit(240s)
  hundred = each(0..10)
  expect checksum_of(hundred) == checksums[hundred]
}
