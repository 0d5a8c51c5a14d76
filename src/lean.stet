// Fades a turn out before it leaves the deck leaning, which the pilot would feel as a false push.
import ./axes { Axes, Axis }
import ./creep
import ./rig { tick_seconds }
import ./settings { Lean }

pub type Share = F64 where 0.0 <= it <= 1.0

// In one tick, a turn may use only this share of the speed that's to spare, so that it fades out.
const allowance = 0.15

// On a tilted deck, a yaw has a little roll and pitch in it. These keep that little from stopping
// the whole turn. A turn may take this share of the speed at which the deck is coming back, which
// never turns it around.
const drag = 0.005

// And it may always add this many rad/s, since a deck that has crept level is never exactly so.
// Creeping takes that back long before it could show in a reply.
const trace = 1e-9

// While a turn is shaking, its share falls at once, but rises by only this much in a tick. One that
// followed each swing would give more of them one way than the other, and carry the deck along.
const recovery = tick_seconds / 2.0

// Returns the largest share that may follow the latest tick's.
pub fn ceiling(latest: Share, is_shaking: Bool) -> Share {
  if is_shaking { min(latest + recovery, 1.0) } else { 1.0 }
}

// Returns the share of `kick`'s roll, pitch and yaw that may be added to the deck's velocity.
// `offset` is the deck's pose, less the tilt that's wanted, and `most` comes from `ceiling`.
pub fn turn_share(lean: Lean, offset: Axes, velocity: Axes, kick: Axes, most: Share) -> F64 {
  claim 0.0 <= result <= 1.0
  claim if lean is :off { result == 1.0 }

  :within(degrees) = lean else return 1.0
  room = min(
    share_on(:roll, degrees.to_radians(), offset, velocity, kick),
    share_on(:pitch, degrees.to_radians(), offset, velocity, kick),
  )
  min(room, most)
}

fn share_on(axis: Axis, limit: F64, offset: Axes, velocity: Axes, kick: Axes) -> F64 {
  claim 0.0 <= result <= 1.0

  // Everything is measured in the direction of the kick. Past the limit, the room is negative.
  (way, size) = (kick.along(axis).sign(), kick.along(axis).abs())
  (room, speed) = (limit - offset.along(axis) * way, velocity.along(axis) * way)
  spare = creep.speed_to_stop_within(axis, room) - speed

  // What an earlier turn has added to the creep back may be taken away again.
  hurry = -speed - creep.top_speed().along(axis)
  allowed = max(max(spare * allowance, -speed * drag), max(hurry, trace))
  if size > allowed { allowed / size } else { 1.0 }
}
