import ./messages { Request }
import ./scenario { Cut, Period, SiteId }

fn message(from: SiteId, to: SiteId) -> Message {
  Message { from, to, body: :request(Request { wanted: 1, until: 1 }) }
}

// Sends 1,000 messages at tick 0, and returns how many arrive at each of ticks 0 to 4.
fn arrivals(faults: Faults) -> List<Int> {
  var network = Network.new(faults)
  for _ in 0..1000 { network.send(message(0, 1), 0) }
  counts = List.filled_by(5, now => network.deliver(now).size)
  expect counts.sum() == network.sent - network.lost + network.repeated
  counts
}

test "without faults, every message arrives once, in the next tick" {
  expect arrivals(Faults {}) == [0, 1000, 0, 0, 0]
}

test "messages are lost, repeated and delayed as asked" {
  expect arrivals(Faults { loss_percent: 100 }).sum() == 0
  expect 650 < arrivals(Faults { loss_percent: 30 }).sum() < 750
  expect arrivals(Faults { repeat_percent: 100 }).sum() == 2000
  expect arrivals(Faults { max_delay_ticks: 3 }).map(count => count > 0)
    == [false, true, true, true, false]
}

test "the seed decides which messages suffer" {
  faults = Faults { loss_percent: 30, max_delay_ticks: 4 }
  expect arrivals(faults) == arrivals(faults)
  expect arrivals(faults) != arrivals(Faults { ..faults, seed: 2 })
}

test "a cut loses what's sent across it, in both directions, while it lasts" {
  cut = Cut { sites: [0, 1], during: Period { from: 2, until: 4 } }
  var network = Network.new(Faults { cuts: [cut] })
  for now in 0..6 {
    for (from, to) in [(0, 1), (2, 3), (1, 2), (3, 0)] { network.send(message(from, to), now) }
  }

  expect List.filled_by(6, now => network.deliver(now + 1).size) == [4, 4, 2, 2, 4, 4]
}
