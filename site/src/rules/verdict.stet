// What happened at each camp, and what that adds up to.
import json { Json }
import ../world/figure { Kind }
import ./lie { Fault, Lie }
import ./plan { Level, hardest_level }
import ./scene { Scene }

// `kind` is the liar's. `accused` is none if the player gave up.
pub data Verdict { lie: Lie, kind: Kind, liar: Size, accused: Size? }
pub Verdict is Json

pub fn Verdict.new(scene: Scene, accused: Size?) -> Verdict {
  Verdict { lie: scene.lie, kind: scene.camp.figures[scene.liar].kind, liar: scene.liar, accused }
}

pub fn Verdict.is_caught(self) -> Bool { @accused == @liar }

// A catch makes the next lie subtler and a miss makes it bolder, so the lies close in on the
// smallest that this player can see.
pub fn level_after(verdicts: [Verdict], start: Level = 0) -> Level {
  claim result == level_earned(start, verdicts)

  var level = start
  for done, verdict in verdicts {
    invariant level == level_earned(start, verdicts[..done])

    level = if verdict.is_caught() { min(level + 1, hardest_level) } else { max(level - 1, 0) }
  }

  level
}

// There are nine levels, and the boldest is 0. Each verdict moves the level by one, unless that
// would go off the scale, and giving up is an escape like any other.
pub spec fn level_earned(start: Level, verdicts: [Verdict]) -> Int {
  claim 0 <= result <= 8

  latest = verdicts.last() else return start
  before = level_earned(start, verdicts[..verdicts.size - 1])
  step = match latest.accused {
    some(accused) if accused == latest.liar => 1
    some(_) | none => -1
  }

  if 0 <= before + step <= 8 { before + step } else { before }
}

pub fn largest_escaped(verdicts: [Verdict], fault: Fault) -> Int? {
  claim every v in verdicts {
    if v.lie.fault == fault and v.accused != v.liar {
      result is some(size) and size >= v.lie.amount.abs()
    }
  }

  claim if result is some(size) {
    any v in verdicts {
      v.lie.fault == fault and v.accused != v.liar and v.lie.amount.abs() == size
    }
  }

  verdicts.filter(v => v.lie.fault == fault and not v.is_caught()).map(v => v.lie.size()).max()
}

pub fn smallest_caught(verdicts: [Verdict], fault: Fault) -> Int? {
  claim every v in verdicts {
    if v.lie.fault == fault and v.accused == v.liar {
      result is some(size) and size <= v.lie.amount.abs()
    }
  }

  claim if result is some(size) {
    any v in verdicts {
      v.lie.fault == fault and v.accused == v.liar and v.lie.amount.abs() == size
    }
  }

  verdicts.filter(v => v.lie.fault == fault and v.is_caught()).map(v => v.lie.size()).min()
}
