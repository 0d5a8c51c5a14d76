// Motion that's too gentle for the pilot to notice. It stops the deck after a jolt, brings it back
// to center, and tilts it.
//
// People notice a push from about 0.17 m/s², and a turn from about 2.6°/s. They don't notice a
// steady speed at all, and a turn that's slowing down only feels as if it's ending.
import ./axes { Axes, Axis }

data Limits { speed: F64, acceleration: F64 }

table limits(axis: Axis) -> Limits {
  :surge or :sway or :heave => Limits { speed: 0.08, acceleration: 0.1 }
  :roll or :pitch or :yaw   => Limits { speed: 0.043, acceleration: 0.07 }  // 2.5°/s and 4°/s²
}

// An error in the velocity is corrected over about this many seconds.
const response_time = 0.1

// Returns the acceleration that takes the deck toward resting at `goal`.
pub fn acceleration(pose: Axes, velocity: Axes, goal: Axes) -> Axes {
  // It's never more than 0.1 m/s² or 0.07 rad/s², however far or fast the deck has gone.
  claim not (result.surge.abs() > 0.1 or result.sway.abs() > 0.1 or result.heave.abs() > 0.1)
  claim not (result.roll.abs() > 0.07 or result.pitch.abs() > 0.07 or result.yaw.abs() > 0.07)

  // And it's a number on every axis, if it was given numbers.
  claim if not pose.has_nan() and velocity.is_within(10.0, 10.0) and goal.is_within(10.0, 10.0) {
    result.is_within(0.1, 0.07)
  }

  Axes.from(axis => {
    limit = limits(axis)
    distance = goal.along(axis) - pose.along(axis)

    // It starts to slow down at twice its braking distance, so that it doesn't swing past.
    approach = (distance * limit.acceleration / limit.speed).clamp(-limit.speed, limit.speed)
    wanted = (approach - velocity.along(axis)) / response_time
    wanted.clamp(-limit.acceleration, limit.acceleration)
  })
}

// The fastest that creeping itself moves the deck.
pub fn top_speed() -> Axes { Axes.from(axis => limits(axis).speed) }

// Returns how far the deck can still drift before creeping has stopped it, or a little more.
pub fn stopping_distance(velocity: Axes) -> Axes {
  Axes.from(axis => {
    speed = velocity.along(axis)
    speed * speed.abs() / (2.0 * limits(axis).acceleration) + speed * response_time
  })
}
