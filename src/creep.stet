// Motion that's too gentle for the pilot to notice. It stops the deck after a jolt, brings it back
// to center, and tilts it.
//
// People notice a push from about 0.17 m/s², and a turn from about 2.6°/s. They don't notice a
// steady speed at all, and a turn that's slowing down only feels as if it's ending.
import ./axes { Axes, Axis }
import ./rig { max_deck_speed, tick_seconds }

data Limits { speed: F64, acceleration: F64 }

// These are for each axis, so all three together can push at 0.165 m/s².
const sliding = Limits { speed: 0.08, acceleration: 0.095 }

// That's 2.5°/s for the whole turn, and 4°/s² on each axis.
const turning = Limits { speed: 0.043, acceleration: 0.07 }

table limits(axis: Axis) -> Limits {
  :surge or :sway or :heave => sliding
  :roll or :pitch or :yaw   => turning
}

// An error in the velocity is corrected over about this many seconds.
const response_time = 0.1

// Returns the acceleration that takes the deck toward resting at `goal`.
pub fn acceleration(pose: Axes, velocity: Axes, goal: Axes) -> Axes {
  // It's never more than 0.095 m/s² or 0.07 rad/s², however far or fast the deck has gone.
  claim not (result.surge.abs() > 0.095 or result.sway.abs() > 0.095 or result.heave.abs() > 0.095)
  claim not (result.roll.abs() > 0.07 or result.pitch.abs() > 0.07 or result.yaw.abs() > 0.07)

  // And it's a number on every axis, if it was given numbers.
  claim if not pose.has_nan() and velocity.is_within(10.0, 10.0) and goal.is_within(10.0, 10.0) {
    result.is_within(0.095, 0.07)
  }

  wanted = (approach(pose, goal) - velocity) / response_time

  // A turn speeds up on all of its axes in step, or one could get ahead and make the whole too
  // fast. An axis that's braking is never held back, which `stopping_distance` counts on.
  share = share_within(turning.acceleration, wanted.angular().max_abs_component())
  in_step = Axes.of(wanted.linear(), wanted.angular() * share)
  Axes.from(axis => {
    is_braking = wanted.along(axis) * velocity.along(axis) < 0.0
    change = if is_braking { wanted.along(axis) } else { in_step.along(axis) }
    change.clamp(-limits(axis).acceleration, limits(axis).acceleration)
  })
}

// Returns the velocity to aim for. The pilot feels roll, pitch and yaw as one turn, so they share
// one top speed, and head straight for the goal.
fn approach(pose: Axes, goal: Axes) -> Axes {
  claim if not pose.has_nan() and goal.is_within(10.0, 10.0) { result.is_within(11.0, 11.0) }

  // It starts to slow down at twice its braking distance, so that it doesn't swing past. No real
  // pose reaches this clamp, which lets the proof rule out an infinity, and so a NaN below.
  eager = Axes.from(axis => {
    speed = (goal - pose).along(axis) * limits(axis).acceleration / limits(axis).speed
    speed.clamp(-max_deck_speed, max_deck_speed)
  })

  slide = eager.linear().map(speed => speed.clamp(-sliding.speed, sliding.speed))
  share = share_within(turning.speed, whole_turn(pose, eager))
  prove if not pose.has_nan() and goal.is_within(10.0, 10.0) { eager.is_within(10.0, 10.0) }
  Axes.of(slide, eager.angular() * share)
}

// The most that the cabin turns at this velocity, whichever way each axis goes. The last term is
// there because roll and yaw aren't at right angles on a pitched deck.
fn whole_turn(pose: Axes, velocity: Axes) -> F64 {
  overlap = (velocity.roll * velocity.yaw * pose.pitch.sin()).abs()
  (velocity.angular().length_squared() + 2.0 * overlap).sqrt()
}

// Returns the share of `size` that fits within `limit`.
fn share_within(limit: F64, size: F64) -> F64 {
  claim if 0.01 <= limit <= 1.0 { 0.0 <= result <= 1.0 }

  if size > limit { limit / size } else { 1.0 }
}

// The fastest that creeping itself moves the deck.
pub fn top_speed() -> Axes { Axes.from(axis => limits(axis).speed) }

// Returns how far the deck can still drift before creeping has stopped it, or a little more.
pub fn stopping_distance(velocity: Axes) -> Axes {
  Axes.from(axis => {
    speed = velocity.along(axis)
    speed * speed.abs() / (2.0 * limits(axis).acceleration) + speed * response_time
  })
}

// Returns the speed at which a tick's move and then `stopping_distance` add up to `distance`.
pub fn speed_to_stop_within(axis: Axis, distance: F64) -> F64 {
  delay = tick_seconds + response_time
  braking = 2.0 * distance.abs() / limits(axis).acceleration
  2.0 * distance / (delay + (delay * delay + braking).sqrt())
}
