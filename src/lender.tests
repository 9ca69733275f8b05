import ./helpers { closure, lower_limit }

const lease = 3

// Each guest asks for its amount at tick `now`. Returns what each is promised.
fn Lender.round(edit self, now: Tick, spare: Size, wanted: [Size]) -> List<Size> {
  for guest, amount in wanted { @hear(guest, Request { wanted: amount, until: now + lease }) }
  @lend(spare, now, now + lease).map(offer => offer?.promise.amount else 0)
}

test "guests who ask at the same time share the room" {
  var lender = Lender.new(3)
  expect lender.round(0, 100, [100, 100, 10]) == [45, 45, 10]
}

test "a newcomer gets only what's free, and the rest once the old promises have run out" {
  var lender = Lender.new(2)
  expect lender.round(0, 100, [80, 0]) == [80, 0]
  expect lender.round(1, 100, [80, 90]) == [80, 20]
  expect lender.round(2, 100, [0, 90]) == [0, 20]
  expect lender.round(3, 100, [0, 90]) == [0, 20]
  expect lender.round(4, 100, [0, 90]) == [0, 90]
}

test "when spare room shrinks, guests are cut back evenly" {
  var lender = Lender.new(2)
  expect lender.round(0, 100, [50, 50]) == [50, 50]
  for now in 1..9 { expect lender.round(now, 60, [50, 50]) == [30, 30] }
}

test "a guest that gave up its room at a busy host gets back only what's free" {
  var lender = Lender.new(2)
  expect lender.round(0, 100, [50, 50]) == [50, 50]
  expect lender.round(1, 70, [50, 0]) == [50, 0]
  for now in 2..9 { expect lender.round(now, 70, [50, 50]) == [50, 20] }
}

test "guests that still want their room get it back evenly as the host recovers" {
  var lender = Lender.new(2)
  expect lender.round(0, 100, [50, 50]) == [50, 50]
  expect lender.round(1, 21, [50, 50]) == [11, 10]
  expect lender.round(2, 80, [50, 50]) == [40, 40]
}

test "room that was given back is asked for again if the host gets busier" {
  var lender = Lender.new(2)
  _ = lender.round(0, 100, [50, 50])
  _ = lender.round(1, 20, [50, 50])
  expect lender.round(2, 80, [50, 50]) == [40, 40]
  expect lender.lend(20, 3, 3 + lease).map(offer => offer?.available) == [10, 10]
}

test "an offer says how much the guest could have" {
  var lender = Lender.new(3)
  _ = lender.round(0, 100, [30, 0])
  expect lender.lend(100, 1, 4).map(offer => offer?.available) == [100, 70, none]
  expect lender.lend(20, 2, 5).map(offer => offer?.available) == [20, 0, none]
}

test "a closing site cuts the room that's in use evenly, and only as far as it has to" {
  var lender = Lender.new(3)
  expect lender.round(0, 100, [40, 40, 20]) == [40, 40, 20]
  _ = lender.round(1, 0, [40, 40, 5])
  expect lender.may_keep(85, 1) == [40, 40, 5]
  expect lender.may_keep(45, 1) == [20, 20, 5]
  expect lender.may_keep(100, 1) == [55, 55, 20]
}

test "an offer says what a guest may keep, if the site is closing or its limit is about to fall" {
  var lender = Lender.new(1)
  _ = lender.round(0, 100, [40])
  (outlook, available, vanishing) = each<(Outlook, Size, Vanishing?)>(
    (Outlook { guest_limit: 40, unneeded: 70 }, 40, none),
    (Outlook { guest_limit: 30, unneeded: 70 }, 30, lower_limit(70)),
    (Outlook { is_closing: true, unneeded: 70 }, 0, closure(70)),
  )
  [some(offer)] = lender.lend(min(70, outlook.guest_limit), 1, 1 + lease, outlook)
    else panic("the guest has asked")
  expect offer.available == available and offer.vanishing == vanishing
}

test "a request that was overtaken is ignored" {
  var lender = Lender.new(1)
  lender.hear(0, Request { wanted: 5, until: 9 })
  lender.hear(0, Request { wanted: 70, until: 8 })
  expect lender.round(0, 100, []) == [5]
}

test "a guest that falls silent loses its room" {
  var lender = Lender.new(1)
  expect lender.round(0, 100, [40]) == [40]
  expect [1, 2, 3].map(now => lender.round(now, 100, [])) == [[40], [40], [0]]
  expect [4, 5].map(now => lender.committed(now)) == [40, 0]
}

// The same as `round`, where `urgent` is the part of each amount that's for urgent traffic.
fn Lender.urgent_round(
  edit self,
  now: Tick,
  spare: Size,
  wanted: [Size],
  urgent: [Size],
) -> List<Size> {
  for guest, amount in wanted {
    @hear(guest, Request { wanted: amount, urgent: urgent[guest], until: now + lease })
  }

  @round(now, spare, [])
}

test "free room goes to urgent traffic first, evenly, and the rest is shared" {
  var lender = Lender.new(3), small = Lender.new(3)
  expect lender.urgent_round(0, 100, [80, 80, 30], [0, 30, 30]) == [20, 50, 30]
  expect small.urgent_round(0, 50, [80, 80, 30], [0, 40, 30]) == [0, 25, 25]
}

test "urgent traffic gets free room first even if its site has room for ordinary traffic" {
  var lender = Lender.new(2)
  expect lender.urgent_round(0, 60, [0, 20], [0, 0]) == [0, 20]
  expect lender.urgent_round(1, 60, [40, 50], [0, 30]) == [10, 50]
}

test "ordinary traffic doesn't go first because its site has urgent traffic there" {
  var lender = Lender.new(2)
  expect lender.urgent_round(0, 60, [0, 20], [0, 20]) == [0, 20]
  expect lender.urgent_round(1, 60, [40, 60], [0, 20]) == [20, 40]
}

test "a busy host cuts ordinary traffic evenly, and only then urgent traffic" {
  var lender = Lender.new(3)
  spare: List<Size> = [120, 80, 60, 30]
  expect List.filled_by(4, now => lender.urgent_round(now, spare[now], [40, 60, 20], [0, 40, 20]))
    == [[40, 60, 20], [10, 50, 20], [0, 40, 20], [0, 15, 15]]
}

test "a closing host cuts ordinary traffic evenly, and only then urgent traffic" {
  var lender = Lender.new(3)
  _ = lender.urgent_round(0, 120, [40, 60, 20], [0, 40, 20])
  expect lender.may_keep(80, 1) == [10, 50, 20]
  expect lender.may_keep(30, 1) == [0, 15, 15]
}

// Guest 0's traffic is ordinary, and each of the others asks to take what it wants.
fn Lender.taking_round(
  edit self,
  now: Tick,
  spare: Size,
  wanted: [Size],
  is_closing: Bool = false,
) -> List<Offer> {
  for guest, amount in wanted {
    needed = if guest == 0 { 0 } else { amount }
    @hear(guest, Request { wanted: amount, urgent: needed, needed, until: now + lease })
  }

  @lend(spare, now, now + lease, Outlook { is_closing }).filter_map(offer => offer)
}

fn amounts_of(offers: [Offer]) -> List<Size> { offers.map(offer => offer.promise.amount) }

test "ordinary traffic is cut at once, and its room changes hands when the promise runs out" {
  var lender = Lender.new(2)
  expect lender.taking_round(0, 40, [40, 0]).map(offer => offer.takeable) == [0, 40]
  rounds = [1, 2, 3].map(now => lender.taking_round(now, 40, [40, 30]))
  expect rounds.map(offers => amounts_of(offers)) == [[10, 0], [10, 0], [10, 30]]
  expect rounds.map(offers => offers[0].available) == [10, 10, 10]
}

test "sites that take share evenly, whichever asked first, and are told their shares" {
  var lender = Lender.new(3)
  _ = lender.taking_round(0, 41, [41, 0, 0])

  // Guest 0 still holds the room, so urgent traffic of its own could have all of it.
  expect lender.taking_round(1, 41, [41, 0, 40]).map(offer => offer.takeable) == [40, 21, 41]
  expect lender.taking_round(2, 41, [41, 21, 40]).map(offer => offer.takeable) == [41, 21, 20]

  // The last unit was still promised to guest 0 at tick 1, so it comes free a tick after the rest.
  expect [3, 4].map(now => amounts_of(lender.taking_round(now, 41, [0, 21, 20])))
    == [[0, 20, 20], [0, 21, 20]]
}

test "urgent traffic's room can't be taken" {
  var lender = Lender.new(3)
  _ = lender.taking_round(0, 40, [10, 30, 0])
  expect amounts_of([1, 2, 3].map(now => lender.taking_round(now, 40, [10, 30, 40]))[2])
    == [0, 30, 10]
}

test "nobody is cut for room that's about to come free" {
  var lender = Lender.new(3)
  _ = lender.taking_round(0, 60, [30, 30, 0])
  offers = lender.taking_round(1, 60, [30, 0, 25])
  expect amounts_of(offers) == [30, 0, 0] and offers[1].available == 5
}

test "a cut for urgent traffic ends if the need is over before the room has changed hands" {
  var lender = Lender.new(2)
  _ = lender.taking_round(0, 40, [40, 0])
  _ = lender.taking_round(1, 40, [40, 30])
  expect amounts_of(lender.taking_round(2, 40, [40, 0])) == [40, 0]
}

test "a busy host cuts for itself and for urgent traffic at once" {
  var lender = Lender.new(2)
  _ = lender.taking_round(0, 60, [60, 0])
  expect [1, 2, 3].map(now => amounts_of(lender.taking_round(now, 40, [60, 30])))
    == [[10, 0], [10, 0], [10, 30]]
}

test "nothing is taken from a closing host" {
  var lender = Lender.new(2)
  _ = lender.taking_round(0, 40, [40, 0])
  offers = lender.taking_round(1, 40, [40, 30], is_closing: true)
  expect amounts_of(offers) == [40, 0] and offers[1].takeable == 0
}

type Amount = Int where 0 <= it <= 100
data Round { spare: Amount?, wanted: [Amount; 2] }

// A guest's requests can lag behind the offers in any way, so they're drawn freely.
test "until spare room shrinks, a guest isn't asked to leave room that it was just given" (
  rounds: List<Round>,
) {
  long_lease = 10
  var lender = Lender.new(2), spare: Size = 100
  var latest = List<Size>.filled(2, 0), given = List.filled(2, Promises.new())
  for now, round in [Round { spare, wanted: [50, 50] }] + rounds {
    if round.spare is some(changed) {
      if changed < spare { given = List.filled(2, Promises.new()) }
      spare = changed
    }

    until = now + long_lease
    for guest, wanted in round.wanted { lender.hear(guest, Request { wanted, until }) }
    for guest, offer in lender.lend(spare, now, until) {
      Offer { promise, available, .. } = offer else panic("every guest has asked")
      if promise.amount > latest[guest] { given[guest].add(promise, now) }
      latest[guest] = promise.amount

      expect available >= given[guest].room_at(now)
      expect promise.amount >= min(round.wanted[guest], given[guest].room_at(now))
    }
  }
}
