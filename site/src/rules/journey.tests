import json
import ./lie { Amount, Fault, Lie }
import ./plan { Level }
import ./verdict { largest_escaped, smallest_caught }

fn judged(fault: Fault, amount: Amount, accused: Size?) -> Verdict {
  Verdict { lie: Lie { fault, amount }, kind: :ox, liar: 2, accused }
}

const caught = judged(:direction, 10, 2)
const missed = judged(:direction, 20, 1)

expect level_after([missed, missed, caught]) == 1
expect level_after([caught, caught, caught, missed]) == 2
expect level_after(List.filled(11, caught) + [missed]) == 7
expect level_after([caught, caught, judged(:length, 55, none)]) == 1

test "a catch makes the next lie a level subtler, and a miss or giving up a level bolder" {
  (catches, accused) = (each(0..11), each<Size?>(2, 1, none))
  var journey = Journey(5)
  for verdict in List.filled(catches, caught) + [judged(:length, 40, accused)] {
    journey.record(verdict)
    journey.travel_on()
  }

  level: Level = if accused == 2 {
    [1, 2, 3, 4, 5, 6, 7, 8, 8, 8, 8][catches]
  } else {
    [0, 0, 1, 2, 3, 4, 5, 6, 7, 7, 7][catches]
  }

  expect journey.plan() == Plan(5, catches + 1, level)
}

test "the record goes by size, keeps the kinds apart, and counts giving up as an escape" {
  verdicts = [
    caught,
    missed,
    judged(:direction, -30, none),
    judged(:direction, -15, 2),
    judged(:length, 60, 0),
  ]
  expect largest_escaped(verdicts, :direction) == 30 and smallest_caught(verdicts, :direction) == 10
  expect largest_escaped(verdicts, :length) == 60 and smallest_caught(verdicts, :length) is none
  expect largest_escaped(verdicts, :outline) is none
}

test "a camp stays the same while it's reviewed, and the next is the one that was foretold" (
  catches: u16,
) {
  var journey = Journey(5)
  for stop in 0..12 {
    expect journey.phase() == :hunting and journey.stop() == stop and journey.verdict() is none
    hunted = journey.plan()
    journey.record(if (catches >> stop) % 2 == 1 { caught } else { missed })
    expect journey.plan() == hunted and journey.phase() == :reviewing
    foretold = journey.next_plan()
    journey.travel_on()
    expect if stop < 11 { foretold == journey.plan() } else { foretold is none }
  }

  expect journey.phase() == :finished
}

test "a verdict is taken once, and only on the camp that's in view" {
  var journey = Journey(1)
  first = Puzzle(journey.plan())
  journey.judge(Puzzle(Journey(2).plan()), 0)
  expect journey == Journey(1)

  journey.judge(first, 4)
  journey.judge(first, 0)
  journey.travel_on()
  journey.judge(first, 0)
  expect journey.phase() == :hunting and journey.verdicts.size == 1
  verdict = journey.verdicts[0]
  expect verdict.kind == :house_wagon and verdict.liar == 0 and verdict.accused == 4
  expect verdict.lie.fault == :direction and verdict.lie.size() == 34
}

test "a sunline isn't paid for twice, and the sixth is refused" {
  var journey = Journey(5)
  for _ in 0..2 { journey.draw_sunline(0) }
  expect journey.sunlines_left() == 4 and journey.has_sunline(0)
  journey.record(caught)
  journey.travel_on()
  expect not journey.has_sunline(0)
  for figure in 0..5 { journey.draw_sunline(figure) }
  expect journey.has_sunline(3) and not journey.has_sunline(4)
}

expect json.try_decode<Journey>(`{"seed": 1}`) == Journey(1)
expect json.try_decode<Journey>(`{"seed": 1, "is_reviewing": true}`) is none
