// A puzzle ties a scene to the plan that it was found for, so that a verdict on one camp can't be
// recorded against another.
import ./plan { Plan }
import ./scene { Scene }

pub type Puzzle { pub readonly plan: Plan, pub readonly scene: Scene }
  claim identical(@plan.scene(), some(@scene)) and @scene.lie == @plan.lie

pub fn Puzzle.new(plan: Plan) -> Puzzle {
  claim result.plan == plan

  // The same plan would only fail again, so that isn't left to be retried.
  Puzzle { plan, scene: plan.scene() else panic("no camp can hold this lie") }
}
