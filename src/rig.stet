// The deck on its six legs. Whatever it's asked to do, it keeps them within their limits.
import ./axes { Axes }
import ./geometry { leg_count }

// Time moves in ticks.
pub const tick_time = 10ms
pub const tick_seconds = tick_time.float_seconds()

// Lengths are whole micrometers here, so that the limits are exact.
const micrometers_per_meter = 1_000_000
pub const min_length = 2_200_000
pub const max_length = 3_400_000
pub const max_change_per_tick = 6_000  // 0.6 m/s

pub fn meters(micrometers: Int) -> F64 { F64(micrometers) / F64(micrometers_per_meter) }

pub type Legs = [Int; leg_count]

pub const centered_legs: Legs = [(min_length + max_length) / 2; leg_count]

pub type Rig { pub readonly pose: Axes = Axes {}, pub readonly legs: Legs = centered_legs }
  // No leg is shorter than 2.2 m or longer than 3.4 m.
  claim every leg in 0..leg_count { 2_200_000 <= @legs[leg] <= 3_400_000 }
  // The legs are the ones that the pose needs, so their limits are the deck's limits too.
  claim legs_match(@pose, @legs)

// Whether each leg is as long as the pose needs, to the nearest micrometer.
spec fn legs_match(pose: Axes, legs: Legs) -> Bool {
  every leg in 0..leg_count {
    (geometry.leg_length(pose, leg) * 1e6).round().to_int() == legs[leg]
  }
}

pub const centered = Rig {}

// No leg changes by more than 6 mm, which is 0.6 m/s over a tick.
pub spec fn is_within_one_tick(before: Legs, after: Legs) -> Bool {
  every leg in 0..leg_count { -6_000 <= after[leg] - before[leg] <= 6_000 }
}

// Returns none if some leg can't be as long or as short as the pose needs.
fn legs_for(pose: Axes) -> Legs? {
  claim if result is some(legs) {
    every leg in 0..leg_count { min_length <= legs[leg] <= max_length }
  }

  claim if result is some(legs) { legs_match(pose, legs) }

  var legs = centered_legs
  for leg, length in geometry.leg_lengths(pose) {
    invariant every done in 0..leg {
      (geometry.leg_length(pose, done) * 1e6).round().to_int() == legs[done]
    }

    legs[leg] = try (length * F64(micrometers_per_meter)).round().to_int(min_length, max_length)
  }

  legs
}

// Moves for one tick. If that would break a limit, the deck goes only part of the way, and never
// one leg alone, which would twist it. Returns the share of the velocity that it kept.
pub fn Rig.move(edit self, velocity: Axes) -> F64 {
  claim is_within_one_tick(old @legs, @legs)

  var share = 1.0
  for _ in 0..16 {
    pose = @pose + velocity * (share * tick_seconds)
    if legs_for(pose) is some(legs) and is_slow_enough(@legs, legs) {
      self = Rig { pose, legs }
      return share
    }

    share /= 2.0
  }

  0.0
}

fn is_slow_enough(before: Legs, after: Legs) -> Bool {
  every leg in 0..leg_count { (after[leg] - before[leg]).abs() <= max_change_per_tick }
}
