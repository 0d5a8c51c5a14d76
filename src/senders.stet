// Remembers each sender's highest packet number, to tell new packets from late ones and duplicates.
import addr { Endpoint }

const max_senders = 10_000
const min_memory = 12_000  // ticks. That's two minutes, which no datagram outlives.

pub type Sequence = Int where it >= 1

data Latest { sequence: Sequence, tick: Int }

pub type Senders { latest: Map<Endpoint, Latest> = Map() }
  claim @latest.size <= max_senders

pub fn Senders.new() -> Senders { Senders {} }

// Returns 0 for a sender that isn't known.
pub fn Senders.last_sequence(self, sender: Endpoint) -> Int { @latest.get(sender)?.sequence else 0 }

pub type Admission = fresh | stale | no_room

pub fn Senders.admit(edit self, sender: Endpoint, sequence: Sequence, tick: Size) -> Admission {
  claim (result is :stale) == (sequence <= (old self).last_sequence(sender))
  claim if result is :stale { identical(self, old self) }
  claim if result is :fresh { @last_sequence(sender) == sequence }
  claim if result is :fresh { @latest.get(sender) == Latest { sequence, tick } }

  // A sender that's known is never turned away for want of room.
  claim if result is :no_room {
    (old self).last_sequence(sender) == 0 and @latest.size == 10_000
  }

  // Another sender is only forgotten if the table is full and it's been quiet for two minutes.
  claim every other, before in old @latest {
    if other != sender and (old @latest.size < 10_000 or tick - before.tick < 12_000) {
      @latest.get(other) == before
    }
  }

  if sequence <= @last_sequence(sender) { return :stale }
  if not @latest.has(sender) and @latest.size >= max_senders {
    @latest.retain((_, latest) => latest.tick > tick - min_memory)
    if @latest.size >= max_senders { return :no_room }
  }

  @latest[sender] = Latest { sequence, tick }
  :fresh
}
