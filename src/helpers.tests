// Values that the tests of several modules need.
import random
import ./axes { Axes, Axis }

pub const second = 100  // ticks

// `size` on one axis, and zero on the others.
pub fn only(axis: Axis, size: F64) -> Axes {
  Axes.from(other => if other == axis { size } else { 0.0 })
}

// Half of these are at an end of the range.
pub fn random_between(edit rng: random.Rng, low: F64, high: F64) -> F64 {
  match rng.below(4) {
    0 => low
    1 => high
    else => low + (high - low) * rng.float()
  }
}
