// A journey is one session: twelve camps, with one accusation at each.
import json { Json }
import ./plan { Plan, lie_size }
import ./puzzle { Puzzle }
import ./verdict { Verdict, level_after, level_earned }

pub const camp_count = 12
pub const sunline_count = 5

pub type Phase = hunting | reviewing | finished

// A hint that was spent on one figure of one camp.
pub data Sunline { stop: Size, figure: Size }
pub Sunline is Json

pub type Journey {
  pub readonly seed: Int,
  pub readonly verdicts: List<Verdict> = [],
  pub readonly sunlines: List<Sunline> = [],
  is_reviewing: Bool = false,
}
  claim @verdicts.size <= camp_count and @sunlines.size <= sunline_count
  claim if @is_reviewing { @verdicts.size > 0 }

  // Nothing changes the seed, takes back a verdict or refunds a sunline.
  claim every method {
    @seed == old @seed and extends(@verdicts, old @verdicts) and extends(@sunlines, old @sunlines)
  }

pub spec fn extends<T: Equal>(now: [T], before: [T]) -> Bool {
  before.size <= now.size and now[..before.size] == before
}

pub Journey is Json

pub fn Journey.new(seed: Int) -> Journey { Journey { seed } }

pub fn Journey.phase(self) -> Phase {
  if @is_reviewing {
    :reviewing
  } else if @verdicts.size == camp_count {
    :finished
  } else {
    :hunting
  }
}

// The camp that's in view, counting from 0.
pub fn Journey.stop(self) -> Size {
  claim result < camp_count

  if @phase() == :hunting { @verdicts.size } else { @verdicts.size - 1 }
}

// The verdict on the camp that's in view, once there is one.
pub fn Journey.verdict(self) -> Verdict? { @verdicts.get(@stop()) }

pub fn Journey.plan(self) -> Plan {
  // Its lie is as subtle as the verdicts on all of the earlier camps have made it.
  claim result.lie.amount.abs() == lie_size(result.lie.fault, level_earned(0, @verdicts[..@stop()]))

  @plan_at(@stop())
}

// The next camp depends on this one's verdict, so it's known only once that's given.
pub fn Journey.next_plan(self) -> Plan? {
  if @is_reviewing and @verdicts.size < camp_count { @plan_at(@verdicts.size) } else { none }
}

fn Journey.plan_at(self, stop: Size) -> Plan { Plan(@seed, stop, level_after(@verdicts[..stop])) }

// With nobody accused, the player has given up.
pub fn Journey.judge(edit self, puzzle: Puzzle, accused: Size?) {
  // Nobody gets a second guess, and only the camp that's in view can be judged.
  spec is_due = old @phase() == :hunting and puzzle.plan == old @plan()
  claim if not is_due { identical(self, old self) }
  claim @stop() == old @stop() and @plan() == old @plan() and @sunlines == old @sunlines

  // The verdict has that camp's own lie and liar, and whoever the player accused.
  claim if is_due {
    @phase() == :reviewing
      and @verdicts.size == old @verdicts.size + 1
      and @verdict() is some(verdict)
      and @plan().scene() is some(scene)
      and verdict.lie == scene.lie
      and verdict.liar == scene.liar
      and verdict.kind == scene.camp.figures[scene.liar].kind
      and verdict.accused == accused
  }

  if @phase() != :hunting or puzzle.plan != @plan() { return }
  @record(Verdict(puzzle.scene, accused))
}

fn Journey.record(edit self, verdict: Verdict) {
  require @phase() == :hunting
  claim @verdicts == old @verdicts + [verdict]

  @verdicts.push(verdict)
  @is_reviewing = true
}

pub fn Journey.travel_on(edit self) {
  // A camp can't be skipped to keep a miss off the record.
  claim @verdicts == old @verdicts and @sunlines == old @sunlines
  claim if old @phase() != :reviewing { identical(self, old self) }

  // It leads to the camp that was foretold, or after the last one to the logbook.
  claim if old @phase() == :reviewing {
    match old @next_plan() {
      some(next) => @phase() == :hunting and @stop() == old @stop() + 1 and @plan() == next
      none => @phase() == :finished and @verdicts.size == camp_count
    }
  }

  @is_reviewing = false
}

pub fn Journey.sunlines_left(self) -> Size { sunline_count - @sunlines.size }

pub fn Journey.has_sunline(self, figure: Size) -> Bool {
  @sunlines.has(Sunline { stop: @stop(), figure })
}

pub fn Journey.can_draw_sunline(self, figure: Size) -> Bool {
  @phase() == :hunting and @sunlines_left() > 0 and not @has_sunline(figure)
}

pub fn Journey.draw_sunline(edit self, figure: Size) {
  // A sunline leaves the verdicts and the camp in view alone.
  claim identical(self, Journey { ..old self, sunlines: @sunlines })

  // One is spent just when the player is hunting, has some left, and hasn't drawn this one.
  spec drawn = Sunline { stop: old @stop(), figure }
  spec is_due = old @phase() == :hunting and old @sunlines.size < 5 and not old @sunlines.has(drawn)
  claim @sunlines == if is_due { old @sunlines + [drawn] } else { old @sunlines }

  if @can_draw_sunline(figure) { @sunlines.push(Sunline { stop: @stop(), figure }) }
}
