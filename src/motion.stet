// Turns requested sensations into movement, one tick at a time.
import ./axes { Axes }
import ./creep
import ./rig { Rig, is_within_one_tick, tick_seconds }
import ./sensation
import ./washout { Washout }

pub type Motion {
  pub readonly rig: Rig = rig.centered,
  velocity: Axes = Axes {},
  washout: Washout = Washout(),
}

pub const at_rest = Motion {}

// What came of one tick.
pub data Delivery {
  error: Axes = Axes {},  // the sensation requested, less the one delivered
  scale: F64 = 1.0,       // the share of the jolt that the legs had room for
}

// With no request, the deck only creeps toward center.
pub fn Motion.step(edit self, request: Axes?) -> Delivery {
  claim is_within_one_tick(old @rig.legs, @rig.legs)

  (pose, before) = (@rig.pose, @velocity)
  requested = request else Axes {}
  jolt = if request is none { Axes {} } else { @washout.jolt(requested, pose) }
  tilt = @washout.tilt(requested)
  @washout.record(requested)

  acceleration = creep.acceleration(pose, before, tilt) + sensation.acceleration_for(pose, jolt)
  velocity = before + acceleration * tick_seconds
  scale = @rig.move(velocity)
  @velocity = velocity * scale
  Delivery { error: requested - sensation.felt(pose, before, @velocity), scale }
}
