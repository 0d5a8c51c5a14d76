// Decides when the platform may move: not with the bridge attached, and not on a cue that's stale
// or that the motion switch has turned off.
import ./axes { Axes }
import ./motion { Delivery, Motion, is_gentle }
import ./pace { Arrival, Pace, whole_tick }
import ./rig { centered_legs, is_within_one_tick }
import ./settings { Settings, Tuning }

pub const cue_lifetime = 25  // ticks

pub type State =
  | boarding                          // at rest, with the bridge attached
  | parked                            // at rest, and free to move
  | cueing(request: Axes, age: Size)  // playing a cue, which has had `age` ticks so far
  | settling                          // creeping back to center, since the cues have stopped

pub type Command = cue(Axes) | attach | detach | tune(Tuning)

pub type Refusal = bridge_attached | motion_off | still_moving

pub type Platform {
  pub readonly state: State = :boarding,
  pub readonly motion: Motion = motion.at_rest,
  pub readonly delivery: Delivery = Delivery {},  // of the latest tick
  pub readonly settings: Settings = Settings {},
  pace: Pace = Pace(),  // of the latest stream
}
  // With the bridge attached, the deck is at center, and every leg is at its center length.
  claim if @state is :boarding | :parked { @motion.rig.pose == Axes {} }
  claim if @state is :boarding | :parked { @motion.velocity == Axes {} }
  claim if @state is :boarding | :parked { @motion.rig.legs == centered_legs }
  // A deck that's level and still feels like nothing, and nothing is being asked of it.
  claim if @state is :boarding | :parked {
    @delivery == Delivery { request: Axes {}, felt: Axes {}, scale: 1.0 }
  }

  // A cue is never held for more than a quarter of a second.
  claim if @state is :cueing(_, age) { 0 <= age < 25 }

// It starts with the bridge attached, so that nothing moves until someone says that it's safe.
pub fn Platform.new() -> Platform { Platform {} }

// Returns the reason if the command is refused.
pub fn Platform.obey(edit self, command: Command, arrival: Arrival) -> Refusal? {
  claim if result is not none { identical(self, old self) }
  claim @motion.rig.legs == old @motion.rig.legs
  claim if command is not :attach {
    identical(@motion, old @motion) and identical(@delivery, old @delivery)
  }

  // A cue is refused just when the bridge is attached, or else when the motion is off.
  claim if command is :cue(_) {
    if old @state is :boarding {
      result == :bridge_attached
    } else if old @settings.motion is :off {
      result == :motion_off
    } else {
      result is none
    }
  }

  // Only `detach` takes the bridge away.
  claim if old @state is :boarding { (@state is :boarding) == (command is not :detach) }
  claim if command is :attach { (result is none) == (@state is :boarding) }
  claim if command is :attach and old @state is :parked { result is none }

  // A cue that's accepted is the one that's played. `detach` does nothing but take the bridge away.
  claim if command is :cue(asked) and result is none {
    @state is :cueing(playing, 0) and identical(playing, asked)
  }

  claim if command is :detach { result is none }
  claim if command is :detach and old @state is not :boarding { identical(self, old self) }
  claim if command is :detach and old @state is :boarding { @state is :parked }

  // A tune is never refused, and changes nothing but the settings. Nothing else changes those.
  claim if command is :tune(tuning) {
    result is none
      and identical(@settings, (old @settings).tuned(tuning))
      and identical(@state, old @state)
  }

  claim if command is not :tune(_) { identical(@settings, old @settings) }

  // The bridge never attaches to a deck that's moving, off center, or about to be moved by a cue.
  claim if @state is :boarding { (old @motion).has_stopped_at_center() }
  claim if @state is :boarding and old @state is :cueing(request, _) { request == Axes {} }

  match command {
    :cue(request) => {
      if @state is :boarding { return :bridge_attached }
      if @settings.motion is :off { return :motion_off }
      match @state {
        :cueing(earlier, age) => @pace.record(earlier, age, request, arrival)
        else => @pace = Pace()
      }

      @state = :cueing(request, 0)
    }
    :attach => {
      if not @is_still() { return :still_moving }
      self = Platform { state: :boarding, settings: @settings }
    }
    :detach => if @state is :boarding { @state = :parked }
    :tune(tuning) => @settings = @settings.tuned(tuning)
  }

  none
}

// A stream of zeros counts as still, but a cue that's about to move the deck doesn't.
fn Platform.is_still(self) -> Bool {
  match @state {
    :boarding | :parked => true
    :cueing(request, _) => request == Axes {} and @motion.is_at_rest()
    :settling => @motion.is_at_rest()
  }
}

// Treats the running cue as one that has lasted, so that it gives its tilt and no jolt. That starts
// a second of learning the lasting push, over which the stream's jolts fade in.
pub fn Platform.rejoin(edit self) {
  claim identical(@state, old @state) and identical(@settings, old @settings)
  claim identical(@motion.rig, old @motion.rig)
    and identical(@motion.velocity, old @motion.velocity)
  claim if @state is :cueing(request, _) { @motion.has_no_jolt_for(request) }

  if @state is :cueing(request, _) { @motion.rejoin(request) }
}

pub fn Platform.tick(edit self) {
  claim is_within_one_tick(old @motion.rig.legs, @motion.rig.legs)
  claim if old @state is :boarding | :parked { identical(self, old self) }
  claim identical(@settings, old @settings)

  // Every tick brings a cue nearer to its end, and only a command starts another.
  claim if @state is :cueing(_, after) { old @state is :cueing(_, before) and after > before }

  // The deck takes one step, for its cue or for silence, and that step is the one that's reported.
  claim if old @state is :cueing(request, age) and old @settings.motion is :on {
    timing = (old @pace).timing(age)
    (next, delivery) = (old @motion).after_step(request, old @settings, timing)
    identical(@motion, next)
      and identical(@delivery, delivery)
      and @state is :cueing(_, _) | :settling
  }

  // With the motion off, a cue counts as silence, and is dropped.
  spec is_silent =
    old @state is :settling or (old @state is :cueing(_, _) and old @settings.motion is :off)
  claim if is_silent {
    (next, delivery) = (old @motion).after_step(none, old @settings, whole_tick)
    match @state {
      :settling => identical(@motion, next) and identical(@delivery, delivery)
      :parked => next.has_stopped_at_center()
      else => false
    }
  }

  // Silence gives the deck only a gentle acceleration.
  claim if is_silent and @state is not :parked and (old @motion).has_room_to_creep() {
    is_gentle(old @motion.velocity, @motion.velocity)
  }

  if @state is :cueing(_, _) and @settings.motion is :off { @state = :settling }
  match @state {
    :boarding | :parked => {}
    :cueing(request, age) => {
      @delivery = @motion.step(request, @settings, @pace.timing(age))
      @pace.end_tick()
      @state = if age + 1 < cue_lifetime { :cueing(request, age + 1) } else { :settling }
    }
    :settling => {
      @delivery = @motion.step(none, @settings, whole_tick)
      if @motion.is_at_rest() { self = Platform { state: :parked, settings: @settings } }
    }
  }
}
