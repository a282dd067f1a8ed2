import json

// Plays on without finding any scenes, and stops in the last camp's review. C is a catch, E is a
// wrong accusation, and G is giving up.
pub fn played(take watch: Watch, moves: Str) -> Watch {
  for move in moves.chars {
    watch.travel_on()
    accused: Size? = match move {
      'C' => 0
      'E' => 1
      else => none
    }

    watch.record(Verdict { lie: watch.plan().lie, kind: :ox, liar: 0, accused })
  }

  watch
}

pub fn sizes(watch: Watch) -> List<Int> { watch.verdicts.map(verdict => verdict.lie.size()) }

test "the third escape ends a watch, whose lies have closed in on its result" {
  watch = played(Watch(:direction, 5, 0), "CCCCECGCE")
  expect sizes(watch) == [34, 28, 23, 19, 15, 19, 15, 19, 15]
  expect List.filled_by(9, stop => watch.plan_at(stop).figure_count) == [6, 6, 7, 7, 7, 7, 7, 7, 7]
  expect watch.is_over() and watch.result() == 19
}

test "a size that escaped as often as it was caught isn't the result" {
  watch = played(Watch(:direction, 5, 1), "CCCCEEE")
  expect sizes(watch) == [28, 23, 19, 15, 12, 15, 19] and watch.result() == 23
  expect played(Watch(:outline, 5, 0), "CEEE").result() is none
}

test "the second catch on the subtlest level ends a watch, though others came between" {
  watch = played(Watch(:length, 5, 0), "CCCCCCCCCECECC")
  expect sizes(watch) == [60, 55, 50, 45, 40, 35, 30, 25, 20, 20, 25, 20, 25, 20]
  expect watch.is_over() and watch.result() == 25
}

// A watch as README.md describes it, with a tally for each level.
data Model {
  level: Int,
  caught: List<Int> = List.filled(9, 0),
  escaped: List<Int> = List.filled(9, 0),
}

// Follows every way in which the watch could go on, and returns the most camps that any of them
// has.
fn follow(watch: Watch, model: Model) -> Int {
  scale = match watch.fault {
    :direction => [34, 28, 23, 19, 15, 12, 9, 7, 5]
    :length => [60, 55, 50, 45, 40, 35, 30, 25, 20]
    :outline => [75, 70, 65, 60, 54, 48, 42, 36, 30]
  }

  var onward = copy watch
  onward.travel_on()
  if model.escaped.sum() == 3 or model.caught[8] == 2 {
    var result: Int? = none
    for level in 0..9 {
      if model.caught[level] > model.escaped[level] { result = scale[level] }
    }

    expect onward.phase() == :finished and watch.next_plan() is none and watch.result() == result
    return watch.verdicts.size
  }

  plan = onward.plan()
  expect onward.phase() == :hunting and plan.lie.fault == watch.fault
  expect plan.lie.size() == scale[model.level]
  expect plan.figure_count == [6, 6, 7, 7, 7, 8, 8, 8, 9][model.level]
  var after_catch = Model { ..model, level: min(model.level + 1, 8) }
  var after_escape = Model { ..model, level: max(model.level - 1, 0) }
  after_catch.caught[model.level] += 1
  after_escape.escaped[model.level] += 1
  max(follow(played(watch, "C"), after_catch), follow(played(watch, "E"), after_escape))
}

test "every watch that can be played goes as a plain model does, and has at most fourteen camps" {
  (fault, start) = (each(Fault.all), each(0..=6))
  expect follow(Watch(fault, 5, start), Model { level: start }) == 14 - start
}

test "a watch's camp takes one verdict, and can't be skipped or swapped for another" {
  var watch = Watch(:length, 5, 3)
  first = Puzzle(watch.plan())
  watch.travel_on()
  watch.judge(Puzzle(Watch(:length, 6, 3).plan()), 0)
  expect watch == Watch(:length, 5, 3)

  watch.judge(first, none)
  watch.judge(first, first.scene.liar)
  watch.travel_on()
  watch.judge(first, first.scene.liar)
  expect watch.phase() == :hunting and sizes(watch) == [45] and watch.escapes() == 1
}

test "a watch's lies go both ways" {
  watch = played(Watch(each(Fault.all), 5, 0), "CCCCCCCCCC")
  expect watch.verdicts.any(it => it.lie.amount < 0) and watch.verdicts.any(it => it.lie.amount > 0)
}

expect json.try_decode<Watch>(`{"fault": "length", "seed": 1, "start": 2}`) == Watch(:length, 1, 2)
expect json.try_decode<Watch>(`{"fault": "length", "seed": 1, "start": 9}`) is none
