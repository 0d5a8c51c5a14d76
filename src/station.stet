// All of the server's state. It decides whose packets reach the platform.
import addr { Endpoint }
import ./axes { Axes }
import ./interruption { Interruption }
import ./pace { Arrival, whole_tick }
import ./platform { Command, Platform }
import ./rig { is_within_one_tick }
import ./senders { Senders, Sequence }

pub type Station {
  pub readonly ticks: Size = 0,
  pub readonly platform: Platform = Platform(),
  pub readonly senders: Senders = Senders(),
  streamer: Endpoint? = none,  // who sent the latest cue that was accepted
  interruption: Interruption = Interruption(),
}

pub fn Station.new() -> Station { Station {} }

pub type Refusal = unsafe(platform.Refusal) | busy | too_many_senders

pub type Verdict = accepted | refused(Refusal) | ignored

pub fn Station.receive(
  edit self,
  sender: Endpoint,
  sequence: Sequence,
  command: Command,
  arrival: Arrival,
) -> Verdict {
  // A late or duplicate packet is ignored and changes nothing, and no other packet is ignored.
  claim (result is :ignored) == (sequence <= (old @senders).last_sequence(sender))
  claim if result is :ignored { identical(self, old self) }
  claim if result is not :ignored | :refused(:too_many_senders) {
    @senders.last_sequence(sender) == sequence
  }

  claim if result is not :accepted { identical(@platform, old @platform) }

  // Legs only move at a tick, so sending faster can't make them faster.
  claim @platform.motion.rig.legs == old @platform.motion.rig.legs
  claim if command is not :attach { identical(@platform.motion, old @platform.motion) }
  claim if old @platform.state is :boarding and command is not :detach {
    @platform.state is :boarding
  }

  // One stream at a time. Only a cue that's accepted makes its sender the streamer.
  spec is_intruder = old @platform.state is :cueing(_, _) and old @streamer != sender
  claim @streamer == if result is :accepted and command is :cue(_) { sender } else { old @streamer }
  claim if result is not :ignored | :refused(:too_many_senders) {
    (result is :refused(:busy))
      == (is_intruder and command is :cue(_) and old @platform.settings.motion is :on)
  }

  // Nobody else can change a flight, except to tune it, or to attach the bridge if it's standing
  // still.
  claim if is_intruder and command is not :tune(_) and not identical(@platform, old @platform) {
    command is :attach and (old @platform.motion).has_stopped_at_center()
  }

  // A cue that isn't refused as busy is played, unless the bridge is attached or the motion is off.
  claim if command is :cue(asked) and result is not :ignored | :refused(:too_many_senders | :busy) {
    if old @platform.state is :boarding {
      result is :refused(:unsafe(:bridge_attached))
    } else if old @platform.settings.motion is :off {
      result is :refused(:unsafe(:motion_off))
    } else {
      result is :accepted and @platform.state is :cueing(playing, 0) and identical(playing, asked)
    }
  }

  // Anyone that there's room for may tune, in any state. That changes nothing but the settings, so
  // it doesn't start or prolong a stream. No other packet changes them.
  claim if command is :tune(tuning) and result is not :ignored | :refused(:too_many_senders) {
    result is :accepted
      and identical(@platform.settings, (old @platform.settings).tuned(tuning))
      and identical(@platform.state, old @platform.state)
      and identical(@platform.delivery, old @platform.delivery)
  }

  claim if command is not :tune(_) { identical(@platform.settings, old @platform.settings) }

  // Only a tune that says so turns the motion back on, and until then no cue is accepted.
  claim if old @platform.settings.motion is :off and @platform.settings.motion is :on {
    result is :accepted and command is :tune(tuning) and tuning.motion == :on
  }

  claim if old @platform.settings.motion is :off and command is :cue(_) { result is not :accepted }

  match @senders.admit(sender, sequence, @ticks) {
    :fresh => {}
    :stale => return :ignored
    :no_room => return :refused(:too_many_senders)
  }

  (is_cue, motion) = (command is :cue(_), @platform.settings.motion)
  if is_cue { @interruption.record_cue(motion, @ticks) }

  // Two streams at once would shake the cabin between them. With the motion off, neither plays.
  is_playing = @platform.state is :cueing(_, _) and motion is :on
  if is_cue and is_playing and @streamer != sender { return :refused(:busy) }
  if @platform.obey(command, arrival) is some(reason) { return :refused(:unsafe(reason)) }
  if is_cue { @streamer = sender }
  :accepted
}

pub fn Station.tick(edit self) {
  claim is_within_one_tick(old @platform.motion.rig.legs, @platform.motion.rig.legs)
  claim if old @platform.state is :boarding { identical(@platform, old @platform) }
  claim identical(@senders, old @senders) and @streamer == old @streamer
  claim identical(@platform.settings, old @platform.settings)
  claim @ticks == old @ticks + 1

  // With the motion off, no cue outlasts a tick, and the deck stays at center or moves as it does
  // in silence, whatever was asked of it.
  claim if @platform.settings.motion is :off {
    (silent, _) = (old @platform.motion).after_step(none, @platform.settings, whole_tick)
    match @platform.state {
      :boarding | :parked => @platform.motion.rig.pose == Axes {}
      :settling => identical(@platform.motion, silent)
      :cueing(_, _) => false
    }
  }

  is_running = @platform.state is :cueing(_, _)
  if is_running and @interruption.record_tick(@platform.settings.motion, @ticks) {
    @platform.rejoin()
  }

  @platform.tick()
  @ticks += 1
}
