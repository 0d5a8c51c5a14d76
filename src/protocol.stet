// The text of requests and replies. Each is one datagram, and README.md describes them.
import ./axes { Axes, Axis }
import ./rig { Rig, meters }

pub type Request = status

// Returns none for a datagram that isn't meant for this server. That gets no reply, since two
// servers that answered each other's complaints would never stop.
pub fn parse(datagram: [u8]) -> Request? {
  match (try datagram.utf8()).words().list() {
    ["status"] => :status
    else => none
  }
}

pub fn reply(rig: Rig) -> Text {
  legs = rig.legs.map(length => decimal(meters(length))).join(",")
  "ok pose={six_decimals(rig.pose)} legs={legs}\n"
}

fn six_decimals(values: Axes) -> Text {
  Axis.all.map(axis => decimal(values.along(axis))).join(",")
}

fn decimal(number: F64) -> Text {
  text = number.to_fixed(6)
  if text == "-0.000000" { "0.000000" } else { text }
}

expect decimal(-1e-9) == "0.000000" and decimal(-0.25) == "-0.250000"
