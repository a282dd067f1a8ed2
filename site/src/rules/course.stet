// What a journey and a watch have in common: each camp is hunted, judged and reviewed in turn.
//
// Each of the two has its own `verdicts` and `is_reviewing`, since those are fields of its saved
// form. Only its own file may change them, or any code could forge a verdict or skip a review. So
// `judge`, `record` and `travel_on` stay in both files, and what they have to do is stated here.
import ./plan { Plan }
import ./puzzle { Puzzle }
import ./verdict { Verdict }

pub type Phase = hunting | reviewing | finished

// These members are all that the two have to supply. They differ only in the last two.
pub trait Course {
  verdicts(self) -> [Verdict]
  is_reviewing(self) -> Bool

  // This is true from the last verdict on, while its camp is still being reviewed.
  is_over(self) -> Bool

  // A camp's plan depends on the verdicts on all of the earlier ones.
  plan_at(self, stop: Size) -> Plan
}

pub fn Course.phase(self) -> Phase {
  if @is_reviewing() { :reviewing } else if @is_over() { :finished } else { :hunting }
}

// The camp that's in view, counting from 0.
pub fn Course.stop(self) -> Size {
  if @phase() == :hunting { @verdicts().size } else { @verdicts().size - 1 }
}

// The verdict on the camp that's in view, once there is one.
pub fn Course.verdict(self) -> Verdict? { @verdicts().get(@stop()) }

pub fn Course.plan(self) -> Plan { @plan_at(@stop()) }

// The next camp depends on this one's verdict, so it's known only once that's given.
pub fn Course.next_plan(self) -> Plan? {
  if @is_reviewing() and not @is_over() { @plan_at(@verdicts().size) } else { none }
}

pub fn Course.awaits_verdict_on(self, puzzle: Puzzle) -> Bool {
  @phase() == :hunting and puzzle.plan == @plan()
}

// What `judge` has to do. With nobody accused, the player has given up.
pub spec fn is_fair_judging<T: Course>(
  before: T,
  after: T,
  puzzle: Puzzle,
  accused: Size?,
) -> Bool {
  if after.stop() != before.stop() or after.plan() != before.plan() { return false }

  // Nobody gets a second guess, and only the camp that's in view can be judged.
  if before.phase() != :hunting or puzzle.plan != before.plan() { return identical(after, before) }

  // The verdict has that camp's own lie and liar, and whoever the player accused.
  after.phase() == :reviewing
    and after.verdicts().size == before.verdicts().size + 1
    and after.verdict() is some(verdict)
    and after.plan().scene() is some(scene)
    and verdict.lie == scene.lie
    and verdict.liar == scene.liar
    and verdict.kind == scene.camp.figures[scene.liar].kind
    and verdict.accused == accused
}

// What `travel_on` has to do.
pub spec fn is_fair_travel<T: Course>(before: T, after: T) -> Bool {
  // A camp can't be skipped to keep a miss off the record.
  if before.phase() != :reviewing { return identical(after, before) }

  // It leads to the camp that was foretold, or after the last one to the end.
  after.verdicts() == before.verdicts() and match before.next_plan() {
    some(next) =>
      after.phase() == :hunting and after.stop() == before.stop() + 1 and after.plan() == next
    none => after.phase() == :finished and after.is_over()
  }
}

pub spec fn extends<T: Equal>(now: [T], before: [T]) -> Bool {
  before.size <= now.size and now[..before.size] == before
}
