// Carries messages between sites, badly: it loses, delays, reorders and repeats them.
import random
import ./messages { Message }
import ./scenario { Faults, Tick }

pub type Network {
  faults: Faults,
  rng: random.Rng,
  // The messages that are on their way, by the tick when they arrive.
  in_flight: Map<Tick, List<Message>>,
  pub readonly sent: Size = 0,
  pub readonly lost: Size = 0,
  pub readonly repeated: Size = 0,
}

pub fn Network.new(take faults: Faults) -> Network {
  claim every message: Message { not result.carries(message) }

  Network { rng: random.new(faults.seed), faults, in_flight: Map() }
}

pub spec fn Network.carries(self, message: Message) -> Bool {
  any _, messages in @in_flight { messages.has(message) }
}

pub fn Network.send(edit self, take message: Message, now: Tick) {
  // The network never makes up a message, or alters one.
  claim every other: Message {
    if @carries(other) { other == old message or (old self).carries(other) }
  }

  @sent += 1
  if @is_cut(message, now) or @rng.below(100) < @faults.loss_percent {
    @lost += 1
    return
  }

  if @rng.below(100) < @faults.repeat_percent {
    @repeated += 1
    @carry(message, now)
  }

  @carry(message, now)
}

// Removes and returns the messages that arrive in this tick.
pub fn Network.deliver(edit self, now: Tick) -> List<Message> {
  claim every message in result { (old self).carries(message) }
  claim every message: Message {
    if @carries(message) { (old self).carries(message) }
  }

  @in_flight.swap_remove(now) else []
}

fn Network.is_cut(self, message: Message, now: Tick) -> Bool {
  @faults.cuts.any(cut => {
    cut.during.has(now) and cut.sites.has(message.from) != cut.sites.has(message.to)
  })
}

fn Network.carry(edit self, take message: Message, now: Tick) {
  claim every other: Message {
    if @carries(other) { other == old message or (old self).carries(other) }
  }

  arrival = now + 1 + @rng.below(@faults.max_delay_ticks)
  @in_flight.get_or_insert(arrival, []).push(message)
}
