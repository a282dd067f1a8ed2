import random
import ../world/shadow { Shadow }

fn pitched(seed: Int, count: Size) -> Camp {
  var rng = random.new(seed)
  for _ in 0..50 {
    if pitch(rng.next(), count) is some(camp) { return camp }
  }

  panic("no camp had room")
}

test "a camp has every kind of figure, in order from left to right" {
  figures = pitched(each(0..4), 10).figures
  expect figures.size == 10 and Kind.all.all(kind => figures.any(figure => figure.kind == kind))
  columns = figures.map(figure => camera.project(figure.foot.point).x)
  for i in 1..columns.size { expect 0 < columns[i - 1] <= columns[i] < 1600 }
}

test "no figure stands in another's shadow" {
  camp = pitched(each(0..4), 10)
  for i, caster in camp.honest_casters() {
    shadow = Shadow(caster)
    for j, figure in camp.figures {
      expect i == j or not figure.parts().any(part => shadow.covers(part.frame.origin))
    }
  }
}

test "a camp that can't fit is refused" { expect pitch(1, 200) is none }
