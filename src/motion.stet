// Turns requested sensations into movement, one tick at a time.
import ./axes { Axes }
import ./creep
import ./lean { Turn, TurnLimit }
import ./pace { Timing }
import ./rig { Rig, is_within_one_tick, tick_seconds }
import ./sensation
import ./settings { Settings }
import ./softening { Outlook }
import ./washout { Washout }

pub type Motion {
  pub readonly rig: Rig = rig.centered,
  pub readonly velocity: Axes = Axes {},  // over the latest tick
  washout: Washout = Washout(),
  turn_limit: TurnLimit = lean.no_limit,  // of the latest tick
}
  // The velocity is always a number, so the deck can always creep home.
  claim @velocity.is_within(10.0, 10.0)

pub const at_rest = Motion {}

// What came of one tick.
pub data Delivery {
  request: Axes = Axes {},  // which is zeros in silence
  felt: Axes = Axes {},
  scale: F64 = 1.0,  // the share of the jolt that the legs had room for
}

pub fn Delivery.error(self) -> Axes { @request - @felt }

// Whether the deck is at center to the micrometer, and isn't just passing through.
pub fn Motion.is_at_rest(self) -> Bool {
  claim if result { @has_stopped_at_center() }

  // The legs alone don't say where the deck is, since more than one pose has the same lengths.
  is_centered = @rig.legs == rig.centered_legs and @rig.pose.is_at_most(1e-5)
  is_centered and @velocity.is_at_most(1e-5)
}

// The deck is within 0.01 mm of center and slower than 0.01 mm/s, and likewise in milliradians.
pub spec fn Motion.has_stopped_at_center(self) -> Bool {
  @rig.pose.is_within(1e-5, 1e-5) and @velocity.is_within(1e-5, 1e-5)
}

// Whether the legs have room for a tick of creeping to center, as softening is meant to ensure.
pub spec fn Motion.has_room_to_creep(self) -> Bool { @rig.has_room_for(@creeping_toward(Axes {})) }

// Whether one tick's change of velocity is within 0.1 m/s² and 0.07 rad/s² on each axis, apart from
// rounding, and its whole push is under the 0.17 m/s² that people notice.
pub spec fn is_gentle(before: Axes, after: Axes) -> Bool {
  (after - before).is_within(0.001_000_001, 0.000_700_001)
    and (after - before).linear().length_squared() < 0.0017 * 0.0017
}

// With no request, the deck only creeps toward center.
pub fn Motion.step(edit self, request: Axes?, settings: Settings, timing: Timing) -> Delivery {
  claim is_within_one_tick(old @rig.legs, @rig.legs)

  // The velocity is the one that the deck really moved at.
  claim @rig.pose == old @rig.pose + @velocity * tick_seconds

  // The error comes from that move, and not from the plan. Silence asks for zeros.
  claim identical(result.felt, sensation.felt(old @rig.pose, old @velocity, @velocity))
  claim identical(result.error(), (request else Axes {}) - result.felt)

  // The rig can weaken the plan further, but only as a whole, and `scale` counts both shares.
  claim {
    planned = (old self).plan(request, settings, timing)
    any kept: F64 {
      0.0 <= kept <= 1.0
        and identical(result.scale, planned.scale * kept)
        and identical(@velocity, if kept > 0.0 { planned.velocity * kept } else { Axes {} })
    }
  }

  claim if request is none and (old self).has_room_to_creep() {
    is_gentle(old @velocity, @velocity)
  }

  (pose, before) = (@rig.pose, @velocity)
  Plan { velocity, scale, turn_limit } = @plan(request, settings, timing)
  @turn_limit = turn_limit
  prove if request is none { is_gentle(before, velocity) }
  @washout.record(request else Axes {}, settings, timing)
  prove if request is none { velocity.is_within(11.0, 11.0) }
  prove if request is none { identical(velocity * 1.0, velocity) }
  kept = @rig.move(velocity)
  @velocity = if kept > 0.0 { velocity * kept } else { Axes {} }
  prove if request is none and (old self).has_room_to_creep() {
    identical(kept, 1.0) and identical(@velocity, velocity)
  }

  Delivery {
    request: request else Axes {},
    felt: sensation.felt(pose, before, @velocity),
    scale: scale * kept,
  }
}

// Takes up a request that has gone on without the deck, so that only its changes are jolts. Those
// fade in over a second, while the lasting push is learned again.
pub fn Motion.rejoin(edit self, request: Axes) {
  claim identical(@rig, old @rig) and identical(@velocity, old @velocity)
  claim @has_no_jolt_for(request)

  @washout.rejoin(request)
}

pub spec fn Motion.has_no_jolt_for(self, request: Axes) -> Bool {
  @washout.has_no_jolt_for(request)
}

// What `step` would do, for claims, which can't edit.
pub fn Motion.after_step(
  self,
  request: Axes?,
  settings: Settings,
  timing: Timing,
) -> (Motion, Delivery) {
  var next = self
  delivery = next.step(request, settings, timing)
  (next, delivery)
}

// The next tick's move, before the rig has checked it.
data Plan {
  velocity: Axes,
  scale: F64,  // the share of the jolt that the legs have room for
  turn_limit: TurnLimit,
}

fn Motion.plan(self, request: Axes?, settings: Settings, timing: Timing) -> Plan {
  claim 0.0 <= result.scale <= 1.0

  // No setting has a say in how the deck settles.
  claim if request is none { identical(result.velocity, @creeping_toward(Axes {})) }

  // A cue's jolt is weakened by one share for all six axes, and its tilt by another. Before that,
  // `lean` takes one share of roll, pitch and yaw, and none of the other three.
  claim if request is some(requested) {
    wanted = @washout.jolt(requested, @rig.pose, settings, timing)
    jolt = sensation.acceleration_for(@rig.pose, wanted)
    any tilt_share: F64, turn_share: F64 {
      creeping = @creeping_toward(@washout.tilt(requested, settings) * tilt_share)
      kick = (jolt * tick_seconds).with_turn_scaled(turn_share)
      0.0 <= tilt_share <= 1.0
        and 0.0 <= turn_share <= 1.0
        and (settings.lean is not :off or turn_share == 1.0)
        and identical(result.velocity, creeping + kick * result.scale)
    }
  }

  returning = @creeping_toward(Axes {})
  requested = request
    else return Plan { velocity: returning, scale: 1.0, turn_limit: lean.no_limit }

  // The deck creeps toward as much of the tilt as there's room for. That's measured as if it were
  // already braking. Otherwise a tilt and a jolt could each claim what the other had booked, and
  // push the deck out a little more at every tick.
  outlook = Outlook(@rig.pose)
  full_tilt = @washout.tilt(requested, settings)
  tilt = full_tilt * outlook.tilt_share(returning, full_tilt)
  creeping = @creeping_toward(tilt)

  // The jolt is a kick on top of that, whose turn `lean` may hold back.
  jolt = @washout.jolt(requested, @rig.pose, settings, timing)
  full_kick = sensation.acceleration_for(@rig.pose, jolt) * tick_seconds
  turn_limit = @turn_limit.next(settings.lean, Turn {
    kick: full_kick,
    velocity: creeping,
    offset: @rig.pose - full_tilt,
    is_shaking: @washout.is_turn_shaking(),
  })

  // Softening then weakens what's left, until the legs have room for it.
  kick = full_kick.with_turn_scaled(turn_limit.share)
  scale = outlook.jolt_share(creeping, tilt, kick)
  Plan { velocity: creeping + kick * scale, scale, turn_limit }
}

fn Motion.creeping_toward(self, goal: Axes) -> Axes {
  claim if goal.is_within(10.0, 10.0) { is_gentle(@velocity, result) }

  @velocity + creep.acceleration(@rig.pose, @velocity, goal) * tick_seconds
}
