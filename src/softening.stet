// Weakens cues as the legs near their limits. It looks ahead, so that creeping alone can always
// stop the deck in time, and the rig never has to stop it with a bump.
import vectors { Vec3 }
import ./axes { Axes, Axis }
import ./creep
import ./geometry { Leg, leg_count, leg_vector, per_leg }
import ./rig { meters, tick_seconds }

// The worst turn and the worst speed ahead are found from the legs' leverage now. The reserves
// cover how that may change.
const length_reserve = 0.05
const speed_reserve = 0.05

const shortest = meters(rig.min_length) + length_reserve
const longest = meters(rig.max_length) - length_reserve
const fastest = meters(rig.max_change_per_tick) / tick_seconds - speed_reserve

// No cue takes the deck farther than this. That leaves the legs room for the tilt that may have to
// follow a jolt, and keeps away from the steep angles at which their leverage changes fast.
const max_travel = Axes { surge: 0.45, sway: 0.45, heave: 0.6, roll: 0.33, pitch: 0.33, yaw: 0.3 }

// A cue may use only this share of the room that's left, so it fades out and is never cut off. A
// jolt spends room at every tick, while a tilt only books it ahead.
const jolt_allowance = 0.15
const tilt_allowance = 0.5

// The legs at one pose.
pub type Outlook { pose: Axes, leverage: [Axes; leg_count] }

pub fn Outlook.new(pose: Axes) -> Outlook { Outlook { pose, leverage: geometry.leverage(pose) } }

// Returns the share of `tilt` that the deck may creep toward.
pub fn Outlook.tilt_share(self, velocity: Axes, tilt: Axes) -> F64 {
  claim 0.0 <= result <= 1.0

  largest_share(tilt_allowance, share => @room(velocity, tilt * share))
}

// Returns the share of `kick` that may be added to the deck's velocity.
pub fn Outlook.jolt_share(self, velocity: Axes, tilt: Axes, kick: Axes) -> F64 {
  claim 0.0 <= result <= 1.0

  largest_share(jolt_allowance, share => @room(velocity + kick * share, tilt))
}

// How much is to spare at each limit. A row is a kind of limit, for the six legs or the six axes.
type Room = [[F64; 6]; 6]

// Returns the room that's left at the worst moment of moving for a tick at `velocity`, and then
// creeping to `tilt`, or to center if the requests stop. Each axis creeps at its own pace, so all
// of them are taken at their worst at once.
fn Outlook.room(self, velocity: Axes, tilt: Axes) -> Room {
  stop = @pose + velocity * tick_seconds + creep.stopping_distance(velocity)
  poses = Span.between(@pose, stop).including(tilt).including(Axes {})
  speeds = Span.between(-creep.top_speed(), creep.top_speed()).including(velocity)

  [
    per_leg(leg => longest - poses.longest_leg(leg, @leverage[leg])),
    per_leg(leg => poses.shortest_leg(leg, @leverage[leg]) - shortest),
    per_leg(leg => fastest - speeds.farthest(@leverage[leg]).dot(@leverage[leg])),
    per_leg(leg => fastest + speeds.farthest(-@leverage[leg]).dot(@leverage[leg])),
    (max_travel - poses.high).array(),
    (max_travel + poses.low).array(),
  ]
}

// Returns the largest share of a cue that uses no more than `allowance` of the room at any limit.
fn largest_share(allowance: F64, room_with: fn(F64) -> Room) -> F64 {
  claim 0.0 <= result <= 1.0

  without = room_with(0.0)
  if fits(without, room_with(1.0), allowance) { return 1.0 }

  var low = 0.0, high = 1.0
  for _ in 0..20 {
    invariant 0.0 <= low <= 1.0 and 0.0 <= high <= 1.0

    middle = (low + high) / 2.0
    if fits(without, room_with(middle), allowance) { low = middle } else { high = middle }
  }

  low
}

fn fits(before: Room, after: Room, allowance: F64) -> Bool {
  every row, limits in before {
    every column, room in limits { room - after[row][column] <= allowance * max(room, 0.0) }
  }
}

// A range on each axis.
data Span { low: Axes, high: Axes }

fn Span.between(a: Axes, b: Axes) -> Span { Span { low: a, high: a }.including(b) }

fn Span.including(self, point: Axes) -> Span {
  Span {
    low: Axes.from(axis => min(@low.along(axis), point.along(axis))),
    high: Axes.from(axis => max(@high.along(axis), point.along(axis))),
  }
}

// Returns the corner that most lengthens a leg with this leverage.
fn Span.farthest(self, lever: Axes) -> Axes {
  Axes.from(axis => if lever.along(axis) > 0.0 { @high.along(axis) } else { @low.along(axis) })
}

// Leverage picks the turn, but can't pick the slide, since a leg whose top slides past its foot
// gets shorter and then longer again.
fn Span.longest_leg(self, leg: Leg, lever: Axes) -> F64 {
  (low, high) = @leg_vectors(leg, @farthest(lever).angular())
  low.abs().max(high.abs()).length()
}

fn Span.shortest_leg(self, leg: Leg, lever: Axes) -> F64 {
  (low, high) = @leg_vectors(leg, @farthest(-lever).angular())
  Vec3.zero<F64>().max(low).min(high).length()
}

// Returns the range of the leg's vector, as the deck slides about this span at one attitude.
fn Span.leg_vectors(self, leg: Leg, angles: Vec3<F64>) -> (Vec3<F64>, Vec3<F64>) {
  centered = leg_vector(Axes.of(Vec3.zero(), angles), leg)
  (centered + @low.linear(), centered + @high.linear())
}
