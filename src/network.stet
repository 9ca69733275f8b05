// Carries messages between sites, badly: it loses, delays, reorders and repeats them.
import random
import ./messages { Message }
import ./scenario { Faults, Tick }

pub type Network {
  faults: Faults,
  rng: random.Rng,
  // The messages that are on their way, by the tick when they arrive.
  in_flight: Map<Tick, List<Message>>,
  pub readonly sent: Size = 0,
  pub readonly lost: Size = 0,
  pub readonly repeated: Size = 0,
}

pub fn Network.new(take faults: Faults) -> Network {
  Network { rng: random.new(faults.seed), faults, in_flight: Map() }
}

pub fn Network.send(edit self, take message: Message, now: Tick) {
  @sent += 1
  if @is_cut(message, now) or @rng.below(100) < @faults.loss_percent {
    @lost += 1
    return
  }

  if @rng.below(100) < @faults.repeat_percent {
    @repeated += 1
    @carry(message, now)
  }

  @carry(message, now)
}

// Removes and returns the messages that arrive in this tick.
pub fn Network.deliver(edit self, now: Tick) -> List<Message> {
  @in_flight.swap_remove(now) else []
}

fn Network.is_cut(self, message: Message, now: Tick) -> Bool {
  @faults.cuts.any(cut => {
    cut.during.has(now) and cut.sites.has(message.from) != cut.sites.has(message.to)
  })
}

fn Network.carry(edit self, take message: Message, now: Tick) {
  arrival = now + 1 + @rng.below(@faults.max_delay_ticks)
  @in_flight.get_or_insert(arrival, []).push(message)
}
