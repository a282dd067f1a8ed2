test "twelve camps have four lies of each kind, and open with a direction" (seed: u32) {
  faults = List.filled_by(12, stop => Plan(seed, stop, 0).lie.fault)
  expect faults[0] == :direction
  for fault in Fault.all { expect faults.count(other => other == fault) == 4 }
}

test "each level's lies are smaller than the last's" {
  (fault, level) = (each(Fault.all), each(1..=hardest_level))
  expect 0 < lie_size(fault, level) < lie_size(fault, level - 1)
}

test "a scene is found for the boldest and the subtlest lies, at every stop" {
  set_time_limit(120s)
  expect Plan(each(0..6), each(0..12), each(0, hardest_level)).scene() is not none
}

test "a plan gives the same scene each time, and the next stop gives another" {
  expect Plan(7, 3, 2).scene() == Plan(7, 3, 2).scene()
  expect Plan(7, 3, 2).scene()?.camp != Plan(7, 4, 2).scene()?.camp
}
