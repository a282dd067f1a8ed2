import random { Rng }

pub fn between(edit rng: Rng, low: F32, high: F32) -> F32 { low + (high - low) * F32(rng.float()) }

pub fn either_sign(edit rng: Rng) -> Int {
  if rng.chance(0.5) { 1 } else { -1 }
}
