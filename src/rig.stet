// The deck on its six legs. Whatever it's asked to do, it keeps them within their limits.
import ./axes { Axes }
import ./geometry { Leg, leg_count }

// Time moves in ticks.
pub const tick_time = 10ms
pub const tick_seconds = tick_time.float_seconds()

// Lengths are whole micrometers here, so that the limits are exact.
const micrometers_per_meter = 1_000_000
pub const min_length = 2_200_000
pub const max_length = 3_400_000
pub const max_change_per_tick = 6_000  // 0.6 m/s

// The legs are only measured at each tick, so a whole turn within one would look like no move at
// all. This rules that out, and is far more than the legs could follow, in m/s or rad/s.
pub const max_deck_speed = 10.0

const smallest_share = 1.0 / 32_768.0  // If even this much of a move is too much, the deck stops.

pub fn meters(micrometers: Int) -> F64 { F64(micrometers) / F64(micrometers_per_meter) }

pub type Legs = [Int; leg_count]

pub const centered_legs: Legs = [(min_length + max_length) / 2; leg_count]

pub type Rig { pub readonly pose: Axes = Axes {}, pub readonly legs: Legs = centered_legs }
  // No leg is shorter than 2.2 m or longer than 3.4 m.
  claim every leg in 0..leg_count { 2_200_000 <= @legs[leg] <= 3_400_000 }
  // The legs are the ones that the pose needs, so their limits are the deck's limits too.
  claim legs_match(@pose, @legs)
  claim not @pose.has_nan()

// How long a leg has to be for the pose, to the nearest micrometer.
spec fn needed_length(pose: Axes, leg: Leg) -> Int? {
  (geometry.leg_length(pose, leg) * 1e6).round().to_int()
}

spec fn legs_match(pose: Axes, legs: Legs) -> Bool {
  every leg in 0..leg_count { needed_length(pose, leg) == legs[leg] }
}

pub const centered = Rig {}

// No leg changes by more than 6 mm, which is 0.6 m/s over a tick.
pub spec fn is_within_one_tick(before: Legs, after: Legs) -> Bool {
  every leg in 0..leg_count { -6_000 <= after[leg] - before[leg] <= 6_000 }
}

// Whether a whole tick at `velocity` would keep every leg within its limits.
pub spec fn Rig.has_room_for(self, velocity: Axes) -> Bool {
  velocity.is_within(10.0, 10.0) and every leg in 0..leg_count {
    needed_length(@pose + velocity * tick_seconds, leg) is some(length)
      and 2_200_000 <= length <= 3_400_000
      and -6_000 <= length - @legs[leg] <= 6_000
  }
}

// Returns none if some leg can't be as long or as short as the pose needs.
fn legs_for(pose: Axes) -> Legs? {
  claim if result is some(legs) {
    every leg in 0..leg_count { min_length <= legs[leg] <= max_length }
  }

  claim if result is some(legs) { legs_match(pose, legs) }
  claim if result is none {
    any leg in 0..leg_count {
      not (needed_length(pose, leg) is some(length) and min_length <= length <= max_length)
    }
  }

  var legs = centered_legs
  for leg, length in geometry.leg_lengths(pose) {
    invariant every done in 0..leg { needed_length(pose, done) == legs[done] }

    legs[leg] = try (length * F64(micrometers_per_meter)).round().to_int(min_length, max_length)
  }

  legs
}

// Moves for one tick. If that would break a limit, the deck goes only part of the way, and never
// one leg alone, which would twist it. Returns the share of the velocity that it kept.
pub fn Rig.move(edit self, velocity: Axes) -> F64 {
  claim is_within_one_tick(old @legs, @legs)

  // A move that's cut short stays on its line, and the result says how far along it the deck got.
  claim 0.0 <= result <= 1.0
  claim if result > 0.0 {
    identical(@pose, old @pose + velocity * result * tick_seconds)
  }

  claim if result == 0.0 { identical(self, old self) }
  claim if result > 0.0 { (velocity * result).is_within(10.0, 10.0) }

  // It's only cut short if it has to be.
  claim if (old self).has_room_for(velocity) { result == 1.0 }

  var share = 1.0
  while share >= smallest_share {
    // A smaller share is only tried once the whole move has failed.
    invariant share == 1.0 or not @has_room_for(velocity)

    // The first try is the whole velocity, bit for bit.
    prove if share == 1.0 { identical(share, 1.0) }
    prove identical(velocity * 1.0, velocity)
    if @after_tick(velocity * share) is some(moved) {
      self = moved
      return share
    }

    share /= 2.0
  }

  0.0
}

// Returns none if a whole tick at `velocity` would break a limit.
fn Rig.after_tick(self, velocity: Axes) -> Rig? {
  claim (result is not none) == @has_room_for(velocity)
  claim if result is some(moved) { identical(moved.pose, @pose + velocity * tick_seconds) }
  claim if result is some(moved) { is_within_one_tick(@legs, moved.legs) }

  if not velocity.is_at_most(max_deck_speed) { return none }
  prove (velocity * tick_seconds).is_within(1.0, 1.0)
  pose = @pose + velocity * tick_seconds
  legs = try legs_for(pose)
  if is_slow_enough(@legs, legs) { Rig { pose, legs } } else { none }
}

fn is_slow_enough(before: Legs, after: Legs) -> Bool {
  every leg in 0..leg_count { (after[leg] - before[leg]).abs() <= max_change_per_tick }
}
