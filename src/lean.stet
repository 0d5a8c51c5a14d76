// Fades a turn out before it leaves the deck leaning, which the pilot would feel as a false push.
import ./axes { Axes, Axis }
import ./creep
import ./rig { tick_seconds }
import ./settings { Lean }

// In one tick, a turn may use only this share of the speed that's to spare, so that it fades out.
const allowance = 0.15

// On a tilted deck, a yaw has a little roll and pitch in it. These keep that little from stopping
// the whole turn. A turn may take this share of the speed at which the deck is coming back, which
// never turns it around.
const drag = 0.005

// And it may always add this many rad/s, since a deck that has crept level is never exactly so.
// Creeping takes that back long before it could show in a reply.
const trace = 1e-9

// While a turn is shaking, its share falls at once, but rises by only this much in a tick. One that
// followed each swing would give more of them one way than the other, and carry the deck along.
const recovery = tick_seconds / 2.0

// The turn that a cue asks for in one tick, and the deck that would give it.
pub data Turn {
  kick: Axes,      // what the cue's jolt would add to the deck's velocity
  velocity: Axes,  // the deck's, without that
  offset: Axes,    // the deck's pose, less the tilt that's wanted
  is_shaking: Bool,
}

// What `lean` leaves of a tick's roll, pitch and yaw.
pub type TurnLimit { pub readonly share: F64 }
  // Here as elsewhere, a share is an F64 with a claim, since a `where` would only be guarded.
  claim 0.0 <= @share <= 1.0

pub const no_limit = TurnLimit { share: 1.0 }

// Returns the limit for the tick that follows this one's.
pub fn TurnLimit.next(self, lean: Lean, turn: Turn) -> TurnLimit {
  claim if lean is :off { result.share == 1.0 }

  :within(degrees) = lean else return no_limit
  limit = degrees.to_radians()
  room = min(turn.share_on(:roll, limit), turn.share_on(:pitch, limit))
  ceiling = if turn.is_shaking { @share + recovery } else { 1.0 }
  TurnLimit { share: min(room, ceiling) }
}

// Returns the share of the kick that keeps the deck within `limit` of its tilt on one axis.
fn Turn.share_on(self, axis: Axis, limit: F64) -> F64 {
  claim 0.0 <= result <= 1.0

  // Everything is measured in the direction of the kick. Past the limit, the room is negative.
  (way, size) = (@kick.along(axis).sign(), @kick.along(axis).abs())
  (room, speed) = (limit - @offset.along(axis) * way, @velocity.along(axis) * way)
  spare = creep.speed_to_stop_within(axis, room) - speed

  // What an earlier turn has added to the creep back may be taken away again.
  hurry = -speed - creep.top_speed().along(axis)
  allowed = max(max(spare * allowance, -speed * drag), max(hurry, trace))
  if size > allowed { allowed / size } else { 1.0 }
}
