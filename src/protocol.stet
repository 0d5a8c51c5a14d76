// The text of requests and replies. Each is one datagram, and README.md describes them.
import ./axes { Axes }
import ./motion { Delivery }
import ./platform { Command, Platform, State }
import ./rig
import ./senders { Sequence }
import ./settings { Degrees, FadeTimes, Gains, Lean, Settings, Switch, Tuning }
import ./station { Refusal, Station }

// In m/s² or rad/s². That's a thousand g, which leaves room for a crash.
const max_acceleration = 10_000.0

pub type Request = status | settings | numbered(Sequence, Command)

// The advice for a setting names that setting, and no other.
pub table Mistake  | advice: Str {
  word_count       | "write status, settings, attach N, detach N, tune N NAME=VALUE ..., or cue N and six accelerations"
  bad_sequence     | "N has to be a whole number from 1 to 2^63 - 1"
  bad_acceleration | "an acceleration has to be a number from -10000 to 10000"
  unknown_setting  | "write NAME=VALUE, with a name from the reply to settings"
  bad_gain         | "give gain once, as six numbers from 0 to 2 joined by commas"
  bad_fade         | "give fade once, as six numbers from 0.05 to 5 joined by commas"
  bad_tilt         | "give tilt once, as a number from 0 to 15"
  bad_lean         | "give lean once, as a number from 0 to 15 or off"
  bad_motion       | "give motion once, as on or off"
}

// Returns none for a datagram that isn't meant for this server. That gets no reply, since two
// servers that answered each other's complaints would never stop.
pub fn parse(datagram: [u8]) -> Request? fails Mistake {
  words = (try datagram.utf8()).words().list()
  match words {
    ["status"] => :status
    ["settings"] => :settings
    ["attach", number] => :numbered(sequence(number), :attach)
    ["detach", number] => :numbered(sequence(number), :detach)
    ["cue", number, surge, sway, heave, roll, pitch, yaw] => {
      request = Axes {
        surge: acceleration(surge),
        sway: acceleration(sway),
        heave: acceleration(heave),
        roll: acceleration(roll),
        pitch: acceleration(pitch),
        yaw: acceleration(yaw),
      }

      :numbered(sequence(number), :cue(request))
    }
    ["tune", number, _, ..] => {
      tuning = parse_tuning(words[2..])
      :numbered(sequence(number), :tune(tuning))
    }
    ["status" | "settings" | "attach" | "detach" | "cue" | "tune", ..] => fail :word_count
    else => none
  }
}

fn sequence(word: Str) -> Sequence fails Mistake {
  number = word.to_int() else fail :bad_sequence
  Sequence.of(number) else fail :bad_sequence
}

fn acceleration(word: Str) -> F64 fails Mistake {
  number = word.to_float() else fail :bad_acceleration
  if number.abs() > max_acceleration { fail :bad_acceleration }
  number
}

fn parse_tuning(words: [Str]) -> Tuning fails Mistake {
  var tuning = Tuning {}
  for word in words {
    (name, rest) = word.cut('=')
    value = rest else ""
    match name {
      "gain" => tuning.gain = once(tuning.gain, parse_gains(value), :bad_gain)
      "fade" => tuning.fade = once(tuning.fade, parse_fade_times(value), :bad_fade)
      "tilt" => tuning.tilt = once(tuning.tilt, parse_degrees(value), :bad_tilt)
      "lean" => tuning.lean = once(tuning.lean, parse_lean(value), :bad_lean)
      "motion" => tuning.motion = once(tuning.motion, Switch.from_name(value), :bad_motion)
      else => fail :unknown_setting
    }
  }

  tuning
}

// Fails if the setting has already been given, or its value couldn't be read.
fn once<T: Plain>(earlier: T?, value: T?, mistake: Mistake) -> T fails Mistake {
  if earlier is not none { fail mistake }
  value else fail mistake
}

fn parse_gains(text: Str) -> Gains? { Gains.of(try parse_axes(text)) }

fn parse_fade_times(text: Str) -> FadeTimes? { FadeTimes.of(try parse_axes(text)) }

fn parse_degrees(text: Str) -> Degrees? { Degrees.of(try text.to_float()) }

fn parse_lean(text: Str) -> Lean? {
  if text == "off" { :off } else { :within(try parse_degrees(text)) }
}

fn parse_axes(text: Str) -> Axes? {
  var numbers = List<F64>()
  for word in text.split(',') { numbers.push(try word.to_float()) }
  [surge, sway, heave, roll, pitch, yaw] = numbers else return none
  Axes { surge, sway, heave, roll, pitch, yaw }
}

// All that follows the number can be sent back in a tune.
pub fn current_settings(last_sequence: Int, station: Station) -> Text {
  "ok {last_sequence} {describe(station.platform.settings)}\n"
}

fn describe(settings: Settings) -> Text {
  lean: Text = match settings.lean {
    :off => "off"
    :within(degrees) => decimal(degrees)
  }

  fields = [
    "gain={decimals(settings.gain.array())}",
    "fade={decimals(settings.fade.array())}",
    "tilt={decimal(settings.tilt)}",
    "lean={lean}",
    "motion={settings.motion.name}",
  ]
  fields.join(" ")
}

pub fn status(last_sequence: Int, station: Station) -> Text {
  "ok {last_sequence} {report(station, station.platform.delivery)}\n"
}

pub fn accepted(sequence: Sequence, command: Command, station: Station) -> Text {
  "ok {sequence} {report(station, delivery_for(command, station.platform))}\n"
}

pub fn refused(sequence: Sequence, command: Command, refusal: Refusal, station: Station) -> Text {
  delivery = delivery_for(command, station.platform)
  "refused {sequence} reason={reason(refusal)} {report(station, delivery)}\n"
}

// The latest tick may not have played this cue, which could have been refused or replaced. So a
// cue's error always comes from its own request.
fn delivery_for(command: Command, platform: Platform) -> Delivery {
  // None of a cue is felt at the bridge.
  claim if command is :cue(asked) and platform.state is :boarding and not asked.has_nan() {
    result.error() == asked
  }

  match command {
    :cue(request) => Delivery { ..platform.delivery, request }
    :attach | :detach | :tune(_) => platform.delivery
  }
}

pub fn invalid(mistake: Mistake) -> Text { "invalid {mistake.advice}\n" }

table reason(refusal: Refusal) -> Str {
  :unsafe(:bridge_attached) => "bridge_attached"
  :unsafe(:motion_off)      => "motion_off"
  :unsafe(:still_moving)    => "still_moving"
  :busy                     => "busy"
  :too_many_senders         => "too_many_senders"
}

table state_name(state: State) -> Str {
  :boarding     => "boarding"
  :parked       => "parked"
  :cueing(_, _) => "cueing"
  :settling     => "settling"
}

fn report(station: Station, delivery: Delivery) -> Text {
  deck = station.platform.motion.rig
  fields = [
    "tick={station.ticks}",
    "state={state_name(station.platform.state)}",
    "pose={decimals(deck.pose.array())}",
    "legs={decimals(deck.legs.map(rig.meters))}",
    "error={decimals(delivery.error().array())}",
    "scale={decimal(delivery.scale)}",
  ]
  fields.join(" ")
}

fn decimals(numbers: [F64]) -> Text { numbers.map(decimal).join(",") }

fn decimal(number: F64) -> Text {
  text = number.to_fixed(6)
  if text == "-0.000000" { "0.000000" } else { text }
}

expect decimal(-1e-9) == "0.000000" and decimal(-0.25) == "-0.250000"
