// A simulated network that loses, repeats, delays and reorders messages. It never changes a message
// or its sender's name.
import random
import ./messages { Envelope }

pub type Percent = Int where 0 <= it <= 100

const repeat_chance: Percent = 5
const delay_chance: Percent = 30  // A message that's held back may be held back again.

pub type Network {
  rng: random.Rng,
  loss: Percent,
  pub readonly in_flight: List<Envelope> = [],
  pub readonly sent: Int = 0,
  pub readonly lost: Int = 0,
}

pub fn Network.new(take rng: random.Rng, loss: Percent) -> Network { Network { rng, loss } }

pub fn Network.send(edit self, take envelope: Envelope) {
  claim every carried in @in_flight {
    identical(carried, old envelope) or carried.is_among(old @in_flight)
  }

  @sent += 1
  if @happens(@loss) {
    @lost += 1
    return
  }

  if @happens(repeat_chance) { @in_flight.push(envelope) }
  @in_flight.push(envelope)
}

// Takes out the messages that arrive in this round, in a random order.
pub fn Network.arrivals(edit self) -> List<Envelope> {
  // It makes up no message, and changes none.
  claim every envelope in result { envelope.is_among(old @in_flight) }
  claim every envelope in @in_flight { envelope.is_among(old @in_flight) }

  var arrived = List<Envelope>()
  for envelope in replace(edit @in_flight, []) {
    if @happens(delay_chance) { @in_flight.push(envelope) } else { arrived.push(envelope) }
  }

  @rng.shuffle(edit arrived)
  arrived
}

// Drops the messages that are still on their way.
pub fn Network.clear(edit self) { @in_flight.clear() }

fn Network.happens(edit self, chance: Percent) -> Bool { @rng.below(100) < chance }
