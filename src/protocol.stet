// The text of requests and replies. Each is one datagram, and README.md describes them.
import ./axes { Axes }
import ./motion { Delivery }
import ./platform { Command, Platform, State }
import ./rig
import ./senders { Sequence }
import ./station { Refusal, Station }

// In m/s² or rad/s². That's a thousand g, which leaves room for a crash.
const max_acceleration = 10_000.0

pub type Request = status | numbered(Sequence, Command)

pub table Mistake  | advice: Str {
  word_count       | "write status, attach N, detach N, or cue N and six accelerations"
  bad_sequence     | "N has to be a whole number from 1 to 2^63 - 1"
  bad_acceleration | "an acceleration has to be a number from -10000 to 10000"
}

// Returns none for a datagram that isn't meant for this server. That gets no reply, since two
// servers that answered each other's complaints would never stop.
pub fn parse(datagram: [u8]) -> Request? fails Mistake {
  match (try datagram.utf8()).words().list() {
    ["status"] => :status
    ["attach", number] => :numbered(sequence(number), :attach)
    ["detach", number] => :numbered(sequence(number), :detach)
    ["cue", number, surge, sway, heave, roll, pitch, yaw] => {
      request = Axes {
        surge: acceleration(surge),
        sway: acceleration(sway),
        heave: acceleration(heave),
        roll: acceleration(roll),
        pitch: acceleration(pitch),
        yaw: acceleration(yaw),
      }

      :numbered(sequence(number), :cue(request))
    }
    ["status" | "attach" | "detach" | "cue", ..] => fail :word_count
    else => none
  }
}

fn sequence(word: Str) -> Sequence fails Mistake {
  number = word.to_int() else fail :bad_sequence
  Sequence.of(number) else fail :bad_sequence
}

fn acceleration(word: Str) -> F64 fails Mistake {
  number = word.to_float() else fail :bad_acceleration
  if number.abs() > max_acceleration { fail :bad_acceleration }
  number
}

pub fn status(last_sequence: Int, station: Station) -> Text {
  "ok {last_sequence} {report(station, station.platform.delivery)}\n"
}

pub fn accepted(sequence: Sequence, command: Command, station: Station) -> Text {
  "ok {sequence} {report(station, delivery_for(command, station.platform))}\n"
}

pub fn refused(sequence: Sequence, command: Command, refusal: Refusal, station: Station) -> Text {
  delivery = delivery_for(command, station.platform)
  "refused {sequence} reason={reason(refusal)} {report(station, delivery)}\n"
}

// The latest tick may not have played this cue, which could have been refused or replaced. So a
// cue's error always comes from its own request.
fn delivery_for(command: Command, platform: Platform) -> Delivery {
  // None of a cue is felt at the bridge.
  claim if command is :cue(asked) and platform.state is :boarding and not asked.has_nan() {
    result.error() == asked
  }

  match command {
    :cue(request) => Delivery { ..platform.delivery, request }
    :attach | :detach => platform.delivery
  }
}

pub fn invalid(mistake: Mistake) -> Text { "invalid {mistake.advice}\n" }

table reason(refusal: Refusal) -> Str {
  :unsafe(:bridge_attached) => "bridge_attached"
  :unsafe(:still_moving)    => "still_moving"
  :busy                     => "busy"
  :too_many_senders         => "too_many_senders"
}

table state_name(state: State) -> Str {
  :boarding     => "boarding"
  :parked       => "parked"
  :cueing(_, _) => "cueing"
  :settling     => "settling"
}

fn report(station: Station, delivery: Delivery) -> Text {
  deck = station.platform.motion.rig
  fields = [
    "tick={station.ticks}",
    "state={state_name(station.platform.state)}",
    "pose={decimals(deck.pose.array())}",
    "legs={decimals(deck.legs.map(rig.meters))}",
    "error={decimals(delivery.error().array())}",
    "scale={decimal(delivery.scale)}",
  ]
  fields.join(" ")
}

fn decimals(numbers: [F64]) -> Text { numbers.map(decimal).join(",") }

fn decimal(number: F64) -> Text {
  text = number.to_fixed(6)
  if text == "-0.000000" { "0.000000" } else { text }
}

expect decimal(-1e-9) == "0.000000" and decimal(-0.25) == "-0.250000"
