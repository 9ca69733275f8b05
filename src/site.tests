import ./helpers { flow, urgent_flow }
import ./messages { Request }

const settings = Policy {
  step: 50,
  return_step: 5,
  calm_ticks: 2,
  lease_ticks: 4,
  notice_ticks: 6,
  target_percent: 100,
}

// Site 0, whose one flow can go to site 1.
fn new_site() -> Site { Site.new(0, 2, settings, [flow(0, 30, [5, 20])]) }

fn offer(amount: Size, until: Tick) -> Message {
  Message {
    from: 1,
    to: 0,
    body: :offer(Offer { promise: Promise { amount, until }, available: amount }),
  }
}

// Returns how much the site routes away in a tick when it's 40 over its capacity.
fn Site.spill(edit self, now: Tick) -> Int {
  _ = @act(Conditions { demand: [140], capacity: 100, closes_in: none }, now)
  @router.routes[0].away()
}

// Returns what the site promises, and says is available, to a guest that asks for 30.
fn Site.answer(edit self, now: Tick, demand: Size, closes_in: Int?) -> (Size, Size) {
  @receive(Message { from: 1, to: 0, body: :request(Request { wanted: 30, until: now + 4 }) }, now)
  [_, reply] = @act(Conditions { demand: [demand], capacity: 100, closes_in }, now)
    else panic("expected a request and an offer")
  :offer(made) = reply.body else panic("expected an offer")
  (made.promise.amount, made.available)
}

test "a site asks for the room that it's told of, and its request lasts for a lease" {
  var site = new_site()
  site.receive(offer(15, 4), 1)
  expect site.act(Conditions { demand: [140], capacity: 100, closes_in: none }, 1)
    == [Message { from: 0, to: 1, body: :request(Request { wanted: 15, until: 5 }) }]
}

test "an offer that arrives twice gives no more room, and none once it has run out" {
  var site = new_site()
  site.receive(offer(15, 4), 1)
  site.receive(offer(15, 4), 1)
  expect [1, 2, 3, 4].map(now => site.spill(now)) == [15, 15, 15, 0]
  site.receive(offer(15, 4), 5)
  expect site.spill(5) == 0
}

test "an offer that was overtaken by a smaller one draws no traffic" {
  var site = new_site()
  site.receive(offer(10, 6), 3)
  site.receive(offer(40, 5), 3)
  expect site.spill(3) == 10
}

test "urgent traffic stays in room that its host cut before it heard of that traffic" {
  var site = Site.new(0, 2, settings, [urgent_flow(0, 30, [5, 20])])
  site.receive(offer(40, 4), 1)
  expect site.spill(1) == 40

  cut = Offer { promise: Promise { amount: 10, until: 5 }, available: 10, takeable: 30 }
  site.receive(Message { from: 1, to: 0, body: :offer(cut) }, 2)
  expect site.spill(2) == 40

  // A host that's short of room has none to take.
  site.receive(offer(10, 6), 3)
  expect site.spill(3) == 10
}

test "room is withdrawn at once, but lent again only after a calm" {
  var site = new_site()
  demand: List<Size> = [50, 90, 50, 50, 50]
  expect List.filled_by(5, now => site.answer(now, demand[now], none))
    == [(30, 50), (10, 10), (10, 10), (10, 10), (30, 50)]
}

test "a closing site offers no more room, and promises nothing past its closure" {
  var site = new_site()
  expect List.filled_by(6, now => site.answer(now, 50, 7 - now))
    == [(30, 50), (30, 0), (30, 0), (30, 0), (0, 0), (0, 0)]
}
