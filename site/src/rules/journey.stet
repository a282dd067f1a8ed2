// A journey is one session: twelve camps, with one accusation at each.
import json { Json }
import ./course { Course, extends, is_fair_judging, is_fair_travel }
import ./plan { Plan, lie_size }
import ./puzzle { Puzzle }
import ./verdict { Verdict, level_after, level_earned }

pub const camp_count = 12
pub const sunline_count = 5

// A hint that was spent on one figure of one camp.
pub data Sunline { stop: Size, figure: Size }
pub Sunline is Json

pub type Journey {
  pub readonly seed: Int,
  pub readonly verdicts: List<Verdict> = [],
  pub readonly sunlines: List<Sunline> = [],
  is_reviewing: Bool = false,
}
  claim @verdicts.size <= camp_count and @sunlines.size <= sunline_count
  claim if @is_reviewing { @verdicts.size > 0 }

  // Nothing changes the seed, takes back a verdict or refunds a sunline.
  claim every method {
    @seed == old @seed and extends(@verdicts, old @verdicts) and extends(@sunlines, old @sunlines)
  }

pub Journey is Json

pub fn Journey.new(seed: Int) -> Journey { Journey { seed } }

pub Journey is Course {
  fn verdicts(self) -> [Verdict] { @verdicts }
  fn is_reviewing(self) -> Bool { @is_reviewing }
  fn is_over(self) -> Bool { @verdicts.size == camp_count }
  fn plan_at(self, stop: Size) -> Plan { Plan(@seed, stop, level_after(@verdicts[..stop])) }
}

pub proof fn camps_follow_the_verdicts(journey: Journey) {
  // The camp that's in view is one of the twelve, and the logbook comes only after all of them.
  claim journey.stop() < camp_count
  claim if journey.phase() == :finished { journey.verdicts.size == camp_count }

  // Its lie is as subtle as the verdicts on all of the earlier camps have made it.
  spec (lie, earlier) = (journey.plan().lie, journey.verdicts[..journey.stop()])
  claim lie.amount.abs() == lie_size(lie.fault, level_earned(0, earlier))
}

pub fn Journey.judge(edit self, puzzle: Puzzle, accused: Size?) {
  claim is_fair_judging(old self, self, puzzle, accused)
  claim @sunlines == old @sunlines

  if @awaits_verdict_on(puzzle) { @record(Verdict(puzzle.scene, accused)) }
}

// course.stet says why this is here, and isn't shared.
fn Journey.record(edit self, verdict: Verdict) {
  require @phase() == :hunting
  claim @verdicts == old @verdicts + [verdict]

  @verdicts.push(verdict)
  @is_reviewing = true
}

pub fn Journey.travel_on(edit self) {
  claim is_fair_travel(old self, self)
  claim @sunlines == old @sunlines

  @is_reviewing = false
}

pub fn Journey.sunlines_left(self) -> Size { sunline_count - @sunlines.size }

pub fn Journey.has_sunline(self, figure: Size) -> Bool {
  @sunlines.has(Sunline { stop: @stop(), figure })
}

pub fn Journey.can_draw_sunline(self, figure: Size) -> Bool {
  @phase() == :hunting and @sunlines_left() > 0 and not @has_sunline(figure)
}

pub fn Journey.draw_sunline(edit self, figure: Size) {
  // A sunline leaves the verdicts and the camp in view alone.
  claim identical(self, Journey { ..old self, sunlines: @sunlines })

  // One is spent just when the player is hunting, has some left, and hasn't drawn this one.
  spec drawn = Sunline { stop: old @stop(), figure }
  spec is_due = old @phase() == :hunting and old @sunlines.size < 5 and not old @sunlines.has(drawn)
  claim @sunlines == if is_due { old @sunlines + [drawn] } else { old @sunlines }

  if @can_draw_sunline(figure) { @sunlines.push(Sunline { stop: @stop(), figure }) }
}
