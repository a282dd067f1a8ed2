// Finds scenes, for the tests that need one.
import random
import ./lie { Lie }
import ./plan { Plan, hardest_level }
import ./scene { Scene }

pub fn scene_of(plan: Plan) -> Scene { found(plan.scene()) }

// A scene straight from the search, with any lie and any number of figures.
pub fn generated_scene(seed: Int, figure_count: Size, lie: Lie) -> Scene {
  var rng = random.new(seed)
  found(Scene.generate(edit rng, figure_count, lie))
}

fn found(scene: Scene?) -> Scene { scene else panic("no scene was found") }

// The plan that a journey has at this stop if every earlier lie was caught.
pub fn plan_after_catches(seed: Int, stop: Size) -> Plan {
  Plan(seed, stop, min(stop, hardest_level))
}

// Of the subtle outlines in 10,000 journeys, these are among those that changed the fewest pixels.
pub fn each_barely_visible_plan() -> Plan {
  (seed, stop) = each((5026, 7), (1557, 7), (4344, 11), (5180, 11))
  plan_after_catches(seed, stop)
}
