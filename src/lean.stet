// Fades a turn out before it leaves the deck leaning, which the pilot would feel as a false push.
import ./axes { Axes, Axis }
import ./creep
import ./settings { Lean }

// In one tick, a turn may use only this share of the speed that's to spare, so that it fades out.
const allowance = 0.15

// On a tilted deck, a yaw has a little roll and pitch in it. These keep that little from stopping
// the whole turn. A turn may take this share of the speed at which the deck is coming back, which
// never turns it around.
const drag = 0.005

// And it may always add this many rad/s, since a deck that has crept level is never exactly so.
// Creeping takes that back long before it could show in a reply.
const trace = 1e-9

// Returns the share of `kick`'s roll, pitch and yaw that may be added to the deck's velocity.
// `offset` is the deck's pose, less the tilt that's wanted.
pub fn turn_share(lean: Lean, offset: Axes, velocity: Axes, kick: Axes) -> F64 {
  claim 0.0 <= result <= 1.0
  claim if lean is :off { result == 1.0 }

  :within(degrees) = lean else return 1.0
  min(
    share_on(:roll, degrees.to_radians(), offset, velocity, kick),
    share_on(:pitch, degrees.to_radians(), offset, velocity, kick),
  )
}

fn share_on(axis: Axis, limit: F64, offset: Axes, velocity: Axes, kick: Axes) -> F64 {
  claim 0.0 <= result <= 1.0

  // Everything is measured in the direction of the kick. Past the limit, the room is negative.
  (way, size) = (kick.along(axis).sign(), kick.along(axis).abs())
  (room, speed) = (limit - offset.along(axis) * way, velocity.along(axis) * way)
  spare = creep.speed_to_stop_within(axis, room) - speed
  allowed = max(max(spare * allowance, -speed * drag), trace)
  if size > allowed { allowed / size } else { 1.0 }
}
