// A watch is a run of camps with one kind of lie, which finds how small a one the player can see.
import json { Json }
import ./journey { Phase, extends }
import ./lie { Fault }
import ./plan { Level, Plan, hardest_level, lie_size }
import ./puzzle { Puzzle }
import ./verdict { Verdict, level_after, level_earned }

pub const escapes_to_end = 3
pub const subtlest_catches_to_end = 2

pub type Watch {
  pub readonly fault: Fault,
  pub readonly seed: Int,
  pub readonly start: Level,
  pub readonly verdicts: List<Verdict> = [],
  is_reviewing: Bool = false,
}
  claim if @is_reviewing { @verdicts.size > 0 }

  // Nothing changes its kind, its camps or its start, or takes back a verdict.
  claim every method {
    (@fault, @seed, @start) == old (@fault, @seed, @start) and extends(@verdicts, old @verdicts)
  }

  // Once it's over, it takes no more verdicts, so its result stands.
  claim every method {
    if old @is_over() { @verdicts == old @verdicts }
  }

pub Watch is Json

pub fn Watch.new(fault: Fault, seed: Int, start: Level) -> Watch { Watch { fault, seed, start } }

pub fn Watch.escapes(self) -> Size { @verdicts.count(verdict => not verdict.is_caught()) }

pub fn Watch.subtlest_catches(self) -> Size { @catches_of(lie_size(@fault, hardest_level)) }

fn Watch.catches_of(self, size: Int) -> Size {
  @verdicts.count(verdict => verdict.lie.size() == size and verdict.is_caught())
}

fn Watch.escapes_of(self, size: Int) -> Size {
  @verdicts.count(verdict => verdict.lie.size() == size and not verdict.is_caught())
}

// This is true from the last verdict on, while its camp is still being reviewed.
pub fn Watch.is_over(self) -> Bool {
  // It ends at its third escape or its second catch on the subtlest level, and in no other way.
  claim result
    == (@verdicts.count(v => v.accused != v.liar) >= 3
      or @verdicts.count(v => v.lie.amount.abs() == lie_size(@fault, 8) and v.accused == v.liar)
        >= 2)

  @escapes() >= escapes_to_end or @subtlest_catches() >= subtlest_catches_to_end
}

pub fn Watch.phase(self) -> Phase {
  if @is_reviewing { :reviewing } else if @is_over() { :finished } else { :hunting }
}

// The camp that's in view, counting from 0.
pub fn Watch.stop(self) -> Size {
  if @phase() == :hunting { @verdicts.size } else { @verdicts.size - 1 }
}

// The verdict on the camp that's in view, once there is one.
pub fn Watch.verdict(self) -> Verdict? { @verdicts.get(@stop()) }

pub fn Watch.plan(self) -> Plan {
  // Its lie is of the watch's kind, and as subtle as the start and the earlier verdicts make it.
  claim result.lie.fault == @fault and result.seed == @seed and result.stop == @stop()
  claim result.lie.amount.abs() == lie_size(@fault, level_earned(@start, @verdicts[..@stop()]))

  @plan_at(@stop())
}

pub fn Watch.next_plan(self) -> Plan? {
  if @is_reviewing and not @is_over() { @plan_at(@verdicts.size) } else { none }
}

fn Watch.plan_at(self, stop: Size) -> Plan {
  Plan.of_kind(@fault, @seed, stop, level_after(@verdicts[..stop], start: @start))
}

// With nobody accused, the player has given up.
pub fn Watch.judge(edit self, puzzle: Puzzle, accused: Size?) {
  // Nobody gets a second guess, and only the camp that's in view can be judged.
  spec is_due = old @phase() == :hunting and puzzle.plan == old @plan()
  claim if not is_due { identical(self, old self) }
  claim @stop() == old @stop() and @plan() == old @plan()

  // The verdict has that camp's own lie and liar, and whoever the player accused.
  claim if is_due {
    @phase() == :reviewing
      and @verdicts.size == old @verdicts.size + 1
      and @verdict() is some(verdict)
      and @plan().scene() is some(scene)
      and verdict.lie == scene.lie
      and verdict.liar == scene.liar
      and verdict.kind == scene.camp.figures[scene.liar].kind
      and verdict.accused == accused
  }

  if @phase() == :hunting and puzzle.plan == @plan() { @record(Verdict(puzzle.scene, accused)) }
}

fn Watch.record(edit self, verdict: Verdict) {
  require @phase() == :hunting
  claim @verdicts == old @verdicts + [verdict]

  @verdicts.push(verdict)
  @is_reviewing = true
}

pub fn Watch.travel_on(edit self) {
  // A camp can't be skipped.
  claim @verdicts == old @verdicts
  claim if old @phase() != :reviewing { identical(self, old self) }

  // It leads to the camp that was foretold, or once the watch is over to its result.
  claim if old @phase() == :reviewing {
    match old @next_plan() {
      some(next) => @phase() == :hunting and @stop() == old @stop() + 1 and @plan() == next
      none => @phase() == :finished and @is_over()
    }
  }

  @is_reviewing = false
}

// The smallest size that was caught more often than it escaped.
pub fn Watch.result(self) -> Int? {
  claim if result is some(size) { is_mostly_caught(@verdicts, size) }
  claim every v in @verdicts {
    if is_mostly_caught(@verdicts, v.lie.amount.abs()) {
      result is some(size) and size <= v.lie.amount.abs()
    }
  }

  // Nobody is credited with a lie that they never caught.
  claim if result is some(size) {
    any v in @verdicts { v.lie.amount.abs() == size and v.accused == v.liar }
  }

  sizes = @verdicts.map(verdict => verdict.lie.size())
  sizes.filter(size => @catches_of(size) > @escapes_of(size)).min()
}

spec fn is_mostly_caught(verdicts: [Verdict], size: Int) -> Bool {
  verdicts.count(v => v.lie.amount.abs() == size and v.accused == v.liar)
    > verdicts.count(v => v.lie.amount.abs() == size and v.accused != v.liar)
}
