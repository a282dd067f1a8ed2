// A watch is a run of camps with one kind of lie, which finds how small a one the player can see.
import json { Json }
import ./course { Course, extends, is_fair_judging, is_fair_travel }
import ./lie { Fault }
import ./plan { Level, Plan, hardest_level, lie_size }
import ./puzzle { Puzzle }
import ./verdict { Verdict, level_after, level_earned }

pub const escapes_to_end = 3
pub const subtlest_catches_to_end = 2

pub type Watch {
  pub readonly fault: Fault,
  pub readonly seed: Int,
  pub readonly start: Level,
  pub readonly verdicts: List<Verdict> = [],
  is_reviewing: Bool = false,
}
  claim if @is_reviewing { @verdicts.size > 0 }

  // Nothing changes its kind, its camps or its start, or takes back a verdict.
  claim every method {
    (@fault, @seed, @start) == old (@fault, @seed, @start) and extends(@verdicts, old @verdicts)
  }

  // Once it's over, it takes no more verdicts, so its result stands.
  claim every method {
    if old @is_over() { @verdicts == old @verdicts }
  }

pub Watch is Json

pub fn Watch.new(fault: Fault, seed: Int, start: Level) -> Watch { Watch { fault, seed, start } }

pub fn Watch.escapes(self) -> Size { @verdicts.count(verdict => not verdict.is_caught()) }

pub fn Watch.subtlest_catches(self) -> Size { @catches_of(lie_size(@fault, hardest_level)) }

fn Watch.catches_of(self, size: Int) -> Size {
  @verdicts.count(verdict => verdict.lie.size() == size and verdict.is_caught())
}

fn Watch.escapes_of(self, size: Int) -> Size {
  @verdicts.count(verdict => verdict.lie.size() == size and not verdict.is_caught())
}

pub Watch is Course {
  fn verdicts(self) -> [Verdict] { @verdicts }
  fn is_reviewing(self) -> Bool { @is_reviewing }

  fn is_over(self) -> Bool {
    // It ends at its third escape or its second catch on the subtlest level, and in no other way.
    claim result
      == (@verdicts.count(v => v.accused != v.liar) >= 3
        or @verdicts.count(v => v.lie.amount.abs() == lie_size(@fault, 8) and v.accused == v.liar)
          >= 2)

    @escapes() >= escapes_to_end or @subtlest_catches() >= subtlest_catches_to_end
  }

  fn plan_at(self, stop: Size) -> Plan {
    Plan.of_kind(@fault, @seed, stop, level_after(@verdicts[..stop], start: @start))
  }
}

pub proof fn camps_follow_the_verdicts(watch: Watch) {
  // Its lie is of the watch's kind, and as subtle as the start and the earlier verdicts make it.
  spec (plan, earlier) = (watch.plan(), watch.verdicts[..watch.stop()])
  claim plan.lie.fault == watch.fault and plan.seed == watch.seed and plan.stop == watch.stop()
  claim plan.lie.amount.abs() == lie_size(watch.fault, level_earned(watch.start, earlier))
}

pub fn Watch.judge(edit self, puzzle: Puzzle, accused: Size?) {
  claim is_fair_judging(old self, self, puzzle, accused)

  if @awaits_verdict_on(puzzle) { @record(Verdict(puzzle.scene, accused)) }
}

// course.stet says why this is here, and isn't shared.
fn Watch.record(edit self, verdict: Verdict) {
  require @phase() == :hunting
  claim @verdicts == old @verdicts + [verdict]

  @verdicts.push(verdict)
  @is_reviewing = true
}

pub fn Watch.travel_on(edit self) {
  claim is_fair_travel(old self, self)

  @is_reviewing = false
}

// The smallest size that was caught more often than it escaped.
pub fn Watch.result(self) -> Int? {
  claim if result is some(size) { is_mostly_caught(@verdicts, size) }
  claim every v in @verdicts {
    if is_mostly_caught(@verdicts, v.lie.amount.abs()) {
      result is some(size) and size <= v.lie.amount.abs()
    }
  }

  // Nobody is credited with a lie that they never caught.
  claim if result is some(size) {
    any v in @verdicts { v.lie.amount.abs() == size and v.accused == v.liar }
  }

  sizes = @verdicts.map(verdict => verdict.lie.size())
  sizes.filter(size => @catches_of(size) > @escapes_of(size)).min()
}

spec fn is_mostly_caught(verdicts: [Verdict], size: Int) -> Bool {
  verdicts.count(v => v.lie.amount.abs() == size and v.accused == v.liar)
    > verdicts.count(v => v.lie.amount.abs() == size and v.accused != v.liar)
}
