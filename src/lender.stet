// A site's rules as a host: how it lends its spare room.
import ./messages { Cause, Offer, Request, Vanishing }
import ./promises { Promise, Promises }
import ./scenario { SiteId, Tick, no_limit }
import ./sharing { share_evenly, share_urgent_first }
import ./taking

// Each list has an entry for each site.
pub type Lender {
  // The newest request from each guest.
  pub readonly requests: List<Request>,
  pub readonly promised: List<Promises>,
  // The room that a guest has been given back while the site is overbooked.
  regained: List<Size>,
  // How much of each guest's latest promise was for urgent traffic.
  promised_urgent: List<Size>,
}
  claim @requests.size == @promised.size == @regained.size == @promised_urgent.size

pub fn Lender.new(site_count: Size) -> Lender {
  claim result.promised.size == site_count
  claim every promises in result.promised { promises.made.is_empty() }

  Lender {
    requests: List.filled(site_count, Request { wanted: 0, until: 0 }),
    promised: List.filled(site_count, Promises.new()),
    regained: List.filled(site_count, 0),
    promised_urgent: List.filled(site_count, 0),
  }
}

pub fn Lender.hear(edit self, guest: SiteId, request: Request) {
  claim @promised == old @promised
  claim every site, kept in @requests {
    before = (old @requests)[site]
    kept == if site == guest and request.until > before.until { request } else { before }
  }

  if request.until > @requests[guest].until { @requests[guest] = request }
}

// The most that all the guests together could send, if each got every promise made to it.
pub fn Lender.committed(self, now: Tick) -> Int { @promised.sum(each => each.room_at(now)) }

// The same total for claims, where it can't overflow.
pub spec fn Lender.in_force(self, tick: Tick) -> Int { @promised.sum(each => each.room_at(tick)) }

// The room that a guest wants, or 0 if its request has run out.
pub spec fn Lender.asked(self, guest: SiteId, now: Tick) -> Int {
  if @requests.get(guest) is some(request) and now < request.until { request.wanted } else { 0 }
}

// The part of that which is for urgent traffic.
pub spec fn Lender.asked_urgently(self, guest: SiteId, now: Tick) -> Int {
  if @requests.get(guest) is some(request) and now < request.until { request.urgent } else { 0 }
}

// The room that a guest's urgent traffic needs, if it asks to take any.
pub spec fn Lender.needed(self, guest: SiteId, now: Tick) -> Int {
  if @requests.get(guest) is some(request) and now < request.until { request.needed } else { 0 }
}

// Whether a guest asks to take more room than it has for `tick`.
pub spec fn Lender.has_taker(self, now: Tick, tick: Tick) -> Bool {
  any guest, had in @promised { @needed(guest, now) > had.room_at(tick) }
}

// How much all the guests ask to take, beyond the room that they hold.
pub spec fn Lender.to_take(self, now: Tick) -> Int {
  range_list(0, @promised.size)
    .sum(guest => max(@needed(guest, now) - @promised[guest].room_at(now), 0))
}

// How far `amounts` fall short of the room that the guests hold and still ask for.
pub spec fn Lender.cut_by(self, amounts: [Size], now: Tick) -> Int {
  range_list(0, @promised.size).sum(guest => {
    max(min(@asked(guest, now), @promised[guest].room_at(now)) - (amounts.get(guest) else 0), 0)
  })
}

pub spec fn granted(offer: Offer?) -> Size { offer?.promise.amount else 0 }

// Whether each guest is promised all that it asks for of the room that it had for `tick`.
pub spec fn Lender.is_renewed_by(self, offers: [Offer?], now: Tick, tick: Tick) -> Bool {
  every guest, had in @promised {
    granted(offers.get(guest) else none) >= min(@asked(guest, now), had.room_at(tick))
  }
}

// What a host knows of the room that it's about to lose.
pub data Outlook {
  is_closing: Bool = false,
  // The lowest guest limit in any tick that a new promise would cover.
  guest_limit: Size = no_limit,
  // The room that its own visitors leave below its target, which guests can keep until it goes.
  unneeded: Size = 0,
}

// Returns an offer for each guest whose request is still current, and none for the other sites.
// Nobody may take room from a site that's closing.
pub fn Lender.lend(
  edit self,
  spare: Size,
  now: Tick,
  until: Tick,
  outlook: Outlook = Outlook {},
) -> List<Offer?> {
  require now < until

  // Room is never promised twice, for this tick or for any to come. The promises for a tick grow
  // only if all of them together fit in the room that's spare now.
  claim every later: Tick {
    if later >= now { @in_force(later) <= max(spare, (old self).in_force(later)) }
  }

  claim every later: Tick {
    if later >= until { @in_force(later) == (old self).in_force(later) }
  }

  claim result.sum(offer => offer?.promise.amount else 0) <= spare

  // Every promise, old or new, is held until it runs out.
  claim result.size == @promised.size and @promised.size == old @promised.size
  claim every guest, offer in result {
    every later: Tick {
      if later >= now {
        room = @promised[guest].room_at(later)
        room >= (old @promised)[guest].room_at(later)
          and if offer is some(made) and later < made.promise.until { room >= made.promise.amount }
      }
    }
  }

  // Every current request is answered, and nobody is promised more than they asked for.
  claim @requests == old @requests
  claim every guest, offer in result {
    (offer is not none) == (now < @requests[guest].until)
      and if offer is some(made) {
        made.promise.until == until and made.promise.amount <= @asked(guest, now)
      }
  }

  // A guest keeps the room that it uses, unless another may take it. If the site is overbooked,
  // that's the room that the guest still has once the old promises fit.
  claim every later in now..until {
    if (old self).in_force(later) <= spare
        and (outlook.is_closing or not (old self).has_taker(now, later)) {
      (old self).is_renewed_by(result, now, later)
    }
  }

  // Urgent traffic keeps its room, whatever the others ask for.
  claim every later in now..until {
    if (old self).in_force(later) <= spare {
      every guest, had in old @promised {
        granted(result[guest]) >= min(@asked_urgently(guest, now), had.room_at(later))
      }
    }
  }

  // A site that isn't overbooked cuts by no more than urgent traffic asks to take.
  claim if (old self).in_force(now) <= spare {
    (old self).cut_by(result.map(offer => granted(offer)), now) <= (old self).to_take(now)
  }

  // Free room is lent: nobody is left short while there's any, and each guest is told what's left.
  // A closing site has none to tell of.
  claim if (old self).in_force(now) <= spare {
    @in_force(now) == spare or every guest, offer in result { granted(offer) == @asked(guest, now) }
  }

  claim if (old self).in_force(now) <= spare
      and (outlook.is_closing or not (old self).has_taker(now, now)) {
    every guest, offer in result {
      if offer is some(made) {
        could_have = @promised[guest].room_at(now) + spare - @in_force(now)
        made.available == if outlook.is_closing { 0 } else { could_have }
      }
    }
  }

  // An overbooked site takes back no more than it needs. If it cuts anyone, then all of its spare
  // room is promised in the tick when the old promises first fit, unless some is being taken.
  claim every later in now + 1..until {
    if (old self).in_force(later) <= spare < (old self).in_force(later - 1) {
      @in_force(later) == spare
        or (old self).is_renewed_by(result, now, later - 1)
        or (not outlook.is_closing and (old self).has_taker(now, later))
    }
  }

  fits_at = @first_fit(spare, now, until)
  is_overbooked = fits_at > now
  held = @held_at(fits_at)
  Decision { amounts, most, most_urgent } =
    @decide_all(spare, now, fits_at, until, outlook.is_closing)
  @regained = if is_overbooked {
    @regained_with(amounts, held)
  } else {
    List.filled(amounts.size, 0)
  }

  @promised_urgent = taking.urgent_parts(amounts, @requests)

  spec before = self
  for guest, amount in amounts { @promised[guest].add(Promise { amount, until }, now) }
  prove every later: Tick {
    if now <= later < until { @in_force(later) == before.in_force_with(amounts, later) }
  }

  free = spare - @committed(now)
  short_count = @requests.count(request => now < request.until and request.is_short)
  vanishing = @vanishing(outlook, now)
  offers = List.filled_by(amounts.size, guest => {
    if @requests[guest].until <= now { return none }
    amount = amounts[guest]
    promise = Promise { amount, until }
    if outlook.is_closing {
      return some(Offer { promise, available: 0, vanishing: vanishing[guest] })
    }

    // A guest asks for no more than it last heard was available, so its request may date from
    // before it regained its room. Repeating that low figure would send its traffic home again.
    could_have = if is_overbooked {
      max(amount, @regained[guest])
    } else {
      max(amount, held[guest]) + free
    }

    // A guest isn't told of room that's about to change hands.
    available = if most is some(limits) { min(could_have, limits[guest]) } else { could_have }
    takeable = max(most_urgent[guest] - available, 0)
    is_contested = free <= 0 and short_count > if @requests[guest].is_short { 1 } else { 0 }
    some(Offer { promise, available, takeable, is_contested, vanishing: vanishing[guest] })
  })

  prove every guest, offer in offers { granted(offer) == amounts[guest] }
  prove offers.sum(offer => offer?.promise.amount else 0) <= amounts.sum()
  offers
}

// What to tell each guest of room that's about to go. Before a site closes or its limit falls, it
// renews its promises while it can. After that, it still holds the earlier ones.
fn Lender.vanishing(self, outlook: Outlook, now: Tick) -> List<Vanishing?> {
  if not outlook.is_closing and @committed(now) <= outlook.guest_limit {
    return List.filled(@promised.size, none)
  }

  cause = if outlook.is_closing { Cause.closure } else { Cause.lower_limit }
  @may_keep(outlook.unneeded, now).map(may_keep => some(Vanishing { cause, may_keep }))
}

// The room that each guest holds and was last heard to want.
pub fn Lender.in_use(self, now: Tick) -> List<Size> {
  List.filled_by(
    @promised.size,
    guest => min(@requests[guest].wanted, @promised[guest].room_at(now)),
  )
}

// Returns how much vanishing room each guest may keep, if that's `spare` for all of them. A guest
// may be using more than it was last heard to want, so each is told of any that's left over.
fn Lender.may_keep(self, spare: Size, now: Tick) -> List<Size> {
  claim result.size == @promised.size

  // A site that has room for all its promises asks for none back.
  claim if @in_force(now) <= spare {
    every guest, amount in result { amount >= @promised[guest].room_at(now) }
  }

  // Otherwise it takes back just what it needs from the room that's in use.
  spec used = @in_use(now)
  claim range_list(0, used.size).sum(guest => min(result[guest], used[guest]))
    == min(used.sum(), spare)

  shares = share_urgent_first(spare, @in_use(now), @requests.map(request => request.urgent))
  left_over = spare - shares.sum()
  shares.map(share => share + left_over)
}

// Returns the first tick whose promises fit in `spare`, or else `until`. If spare room has shrunk,
// that's after `now`, and the site is overbooked in the meantime.
fn Lender.first_fit(self, spare: Size, now: Tick, until: Tick) -> Tick {
  require now <= until
  claim now <= result <= until
  claim result == until or @in_force(result) <= spare
  claim every earlier in now..result { @in_force(earlier) > spare }

  if @committed(now) <= spare { return now }  // That's usual, and saves a search.
  now + (until - now).partition_point(ahead => @committed(now + ahead) > spare)
}

data Decision {
  // What to promise each guest.
  amounts: List<Size>,
  // If room is changing hands, the most that each could have once it has.
  most: List<Size>?,
  // The most that each one's urgent traffic could have, if it took room.
  most_urgent: List<Size>,
}

// Decides as if nobody took room, and then cuts what's taken. That's promised only once it's free.
fn Lender.decide_all(
  self,
  spare: Size,
  now: Tick,
  fits_at: Tick,
  until: Tick,
  is_closing: Bool,
) -> Decision {
  require now <= fits_at <= until
  claim result.amounts.size == @promised.size and result.amounts.sum() <= spare
  claim @promises_no_room_twice(result.amounts, spare, now, fits_at)
  claim every guest, amount in result.amounts { amount <= @asked(guest, now) }
  claim result.most is none
    or (not is_closing and (@in_force(fits_at) > spare or @has_taker(now, fits_at)))
  claim @in_force(fits_at) > spare or every guest, amount in result.amounts {
    kept = if result.most is none { @asked(guest, now) } else { @asked_urgently(guest, now) }
    amount >= min(kept, @promised[guest].room_at(fits_at))
  }

  claim if fits_at == now and @in_force(now) <= spare {
    @cut_by(result.amounts, now) <= @to_take(now)
  }

  claim if fits_at == now {
    @in_force_with(result.amounts, now) >= spare
      or every guest, amount in result.amounts { amount == @asked(guest, now) }
  }

  claim if fits_at > now and result.most is none {
    @in_force_with(result.amounts, fits_at) >= spare or every guest, amount in result.amounts {
      amount >= min(@asked(guest, now), @promised[guest].room_at(fits_at - 1))
    }
  }

  wanted = @requests.map(request => if now < request.until { request.wanted } else { Size(0) })
  needed = @requests.map(request => {
    if now < request.until and not is_closing { request.needed } else { Size(0) }
  })

  var amounts = @decide(wanted, spare, now, fits_at), most: List<Size>? = none
  if taking.shortfalls(amounts, needed).any(amount => amount > 0) {
    handover = @plan_handover(amounts, needed, spare, fits_at, until)
    spec first = amounts
    amounts = @decide(handover.due, spare, now, fits_at)

    spec guests = range_list(0, first.size)
    spec cuts = guests.map(
      guest => max(min(first[guest], @promised[guest].room_at(fits_at)) - handover.due[guest], 0)
    )
    spec lacks = guests.map(guest => max(needed[guest] - first[guest], 0))
    prove if fits_at == now and @in_force(now) <= spare { @cut_by(amounts, now) <= cuts.sum() }
    prove if fits_at == now and @in_force(now) <= spare { lacks.sum() <= @to_take(now) }
    prove if fits_at == now and @in_force(now) <= spare { cuts.sum() <= lacks.sum() }

    most = handover.most
  }

  most_urgent = taking.most_due(spare, amounts, @requests, needed, @held_at(fits_at))
  Decision { amounts, most, most_urgent }
}

spec fn Lender.promises_no_room_twice(
  self,
  amounts: [Size],
  spare: Size,
  now: Tick,
  fits_at: Tick,
) -> Bool {
  (every later: Tick {
    if now <= later < fits_at { @in_force_with(amounts, later) <= @in_force(later) }
  })
    and every later: Tick {
      if later >= fits_at {
        @in_force_with(amounts, later) <= max(spare, @in_force(fits_at))
      }
    }
}

// Returns what to promise each guest. A new promise outlasts the old ones, so the room that a guest
// can count as its own is what it still holds once the site is no longer overbooked.
fn Lender.decide(self, asked: [Size], spare: Size, now: Tick, fits_at: Tick) -> List<Size> {
  require asked.size == @promised.size
  claim result.size == @promised.size and result.sum() <= spare
  claim @promises_no_room_twice(result, spare, now, fits_at)
  claim every guest, amount in result {
    min(asked[guest], @promised[guest].room_at(fits_at)) <= amount or @in_force(fits_at) > spare
  }

  claim every guest, amount in result { amount <= asked[guest] }
  claim @in_force_with(result, fits_at) >= spare or every guest, amount in result {
    amount
      >= if fits_at > now {
        min(asked[guest], @promised[guest].room_at(fits_at - 1))
      } else {
        asked[guest]
      }
  }

  var wanted = copy asked
  urgent = @requests.map(request => request.urgent)
  held = @held_at(fits_at)
  if fits_at > now {
    wanted = cut_back(spare, wanted, urgent, @held_at(fits_at - 1), held)
  }

  // While there's free room, urgent traffic needn't use what its site has for ordinary traffic.
  lacking = List<Size>.filled_by(held.size, guest => {
    has = if fits_at > now { held[guest] } else { min(held[guest], @promised_urgent[guest]) }
    max(urgent[guest] - has, 0)
  })

  amounts = allot(spare, wanted, held, lacking)
  prove held.sum() == @in_force(fits_at)
  prove @in_force_with(amounts, fits_at) >= amounts.sum()

  amounts
}

// What each guest is due once room has changed hands, and the most that it could have by then.
data Handover { due: List<Size>, most: List<Size> }

// Cuts the ordinary traffic in `amounts`, to make room for the urgent traffic that's `needed`. That
// goes by what's promised for the first tick when there's room for it, so that no later promise can
// put the tick off, and so that nobody is cut for room that will be free by then.
fn Lender.plan_handover(
  self,
  amounts: [Size],
  needed: [Size],
  spare: Size,
  from: Tick,
  until: Tick,
) -> Handover {
  require from <= until and amounts.size == needed.size == @promised.size
  claim result.due.size == amounts.size

  // Only ordinary traffic is cut, and only if all the room is needed.
  claim every guest, amount in result.due {
    min(amounts[guest], @requests[guest].urgent) <= amount <= max(amounts[guest], needed[guest])
  }

  claim @in_force_with(result.due, from) >= spare
    or every guest, amount in result.due { amount >= amounts[guest] }

  // The room that's held is cut by no more than is lacking.
  claim if @in_force_with(amounts, from) <= spare {
    range_list(0, amounts.size).sum(
      guest => max(min(amounts[guest], @promised[guest].room_at(from)) - result.due[guest], 0)
    ) <= range_list(0, amounts.size).sum(guest => max(needed[guest] - amounts[guest], 0))
  }

  urgent = taking.urgent_due(spare, amounts, @requests, needed)
  held = @held_once_free(urgent, spare, from, until)
  due = allot(spare, larger_of(amounts, urgent), held, List.filled(held.size, 0))
  own = larger_of(due, held)

  spec guests = range_list(0, amounts.size)
  spec cuts =
    guests.map(guest => max(min(amounts[guest], @promised[guest].room_at(from)) - due[guest], 0))
  spec lacks = guests.map(guest => max(needed[guest] - amounts[guest], 0))

  prove own.sum() >= spare or every guest, amount in due { amount >= amounts[guest] }
  prove own.sum() <= @in_force_with(due, from)
  prove every guest in guests {
    cuts[guest] + own[guest] <= max(amounts[guest], @promised[guest].room_at(from)) + lacks[guest]
  }

  prove cuts.sum() + own.sum() <= @in_force_with(amounts, from) + lacks.sum()

  free = spare - own.sum()
  Handover { due, most: own.map(amount => amount + free) }
}

// Returns what each guest holds, or its `urgent` room if that's more, in the first tick when all of
// that fits in `spare`. If there's none by `until`, it returns just the urgent room.
fn Lender.held_once_free(self, urgent: [Size], spare: Size, from: Tick, until: Tick) -> List<Size> {
  require from <= until and urgent.size == @promised.size and urgent.sum() <= spare
  claim result.size == urgent.size and result.sum() <= spare
  claim every guest, amount in result {
    urgent[guest] <= amount <= max(urgent[guest], @promised[guest].room_at(from))
  }

  wait =
    (until - from).partition_point(ahead => larger_of(@held_at(from + ahead), urgent).sum() > spare)
  held = larger_of(@held_at(from + wait), urgent)
  if held.sum() <= spare { held } else { copy urgent }
}

fn larger_of(first: [Size], second: [Size]) -> List<Size> {
  List.filled_by(first.size, index => max(first[index], second[index]))
}

// What would be in force in a tick if each guest were also promised its amount.
spec fn Lender.in_force_with(self, amounts: [Size], tick: Tick) -> Int {
  range_list(0, @promised.size)
    .sum(guest => max(amounts.get(guest) else 0, @promised[guest].room_at(tick)))
}

// What each guest has regained once it's promised its amount, and can still count as its own.
fn Lender.regained_with(self, amounts: [Size], held: [Size]) -> List<Size> {
  claim result.size == amounts.size

  List.filled_by(amounts.size, guest => {
    kept = min(@regained[guest], held[guest])
    if amounts[guest] > @promised[guest].latest() { max(kept, amounts[guest]) } else { kept }
  })
}

fn Lender.held_at(self, tick: Tick) -> List<Size> { @promised.map(each => each.room_at(tick)) }

// Cuts what guests want down to a share of `spare`, for a site that's overbooked: their ordinary
// traffic evenly, and only then what's `urgent`. Nobody may have more than their `limit`, which is
// what they hold in the last overbooked tick. Nobody is cut below what they've `held` after it,
// since no other guest could be given that room.
fn cut_back(
  spare: Size,
  wanted: [Size],
  urgent: [Size],
  limit: [Size],
  held: [Size],
) -> List<Size> {
  require wanted.size == urgent.size == limit.size == held.size
  claim result.size == wanted.size
  claim every guest, amount in result {
    min(min(wanted[guest], limit[guest]), held[guest]) <= amount <= min(wanted[guest], limit[guest])
  }

  claim result.sum() >= spare
    or every guest, amount in result { amount == min(wanted[guest], limit[guest]) }

  renewable = List<Size>.filled_by(held.size, guest => min(wanted[guest], limit[guest]))
  shares = share_urgent_first(spare, renewable, urgent)
  List.filled_by(held.size, guest => max(shares[guest], min(renewable[guest], held[guest])))
}

// Decides what to promise each guest, given what its earlier promises still hold for it. Guests
// keep the room that they have and still want, so that a newcomer doesn't make their traffic move
// again. Free room goes first to what their urgent traffic is `lacking`.
fn allot(spare: Size, wanted: [Size], held: [Size], lacking: [Size]) -> List<Size> {
  require wanted.size == held.size == lacking.size
  claim result.size == wanted.size
  claim every guest, amount in result { amount <= wanted[guest] }
  claim result.sum() <= spare
  claim range_list(0, held.size).sum(guest => max(result[guest], held[guest]))
    <= max(spare, held.sum())
  claim if held.sum() <= spare {
    every guest, amount in result { amount >= min(wanted[guest], held[guest]) }
  }

  claim range_list(0, held.size).sum(guest => max(result[guest], held[guest])) >= spare
    or result == wanted

  to_renew = List<Size>.filled_by(held.size, guest => min(wanted[guest], held[guest]))
  to_add = List<Size>.filled_by(held.size, guest => wanted[guest] - to_renew[guest])
  renewed = share_evenly(spare, to_renew)
  added = share_urgent_first(max(spare - held.sum(), 0), to_add, lacking)
  List.filled_by(held.size, guest => renewed[guest] + added[guest])
}
