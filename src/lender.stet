// A site's rules as a host: how it lends its spare room.
import ./messages { Offer, Request }
import ./promises { Promise, Promises }
import ./scenario { SiteId, Tick }
import ./sharing { share_evenly }

// Each list has an entry for each site.
pub type Lender {
  requests: List<Request>,
  pub readonly promised: List<Promises>,
  // The room that a guest has been given back while the site is overbooked.
  regained: List<Size>,
}
  claim @requests.size == @promised.size == @regained.size

pub fn Lender.new(site_count: Size) -> Lender {
  Lender {
    requests: List.filled(site_count, Request { wanted: 0, until: 0 }),
    promised: List.filled(site_count, Promises.new()),
    regained: List.filled(site_count, 0),
  }
}

pub fn Lender.hear(edit self, guest: SiteId, request: Request) {
  claim @promised == old @promised

  if request.until > @requests[guest].until { @requests[guest] = request }
}

// The most that all the guests together could send, if each got every promise made to it.
pub fn Lender.committed(self, now: Tick) -> Int { @promised.sum(each => each.room_at(now)) }

// The same total for claims, where it can't overflow.
pub spec fn Lender.in_force(self, tick: Tick) -> Int { @promised.sum(each => each.room_at(tick)) }

// Returns an offer for each guest whose request is still current, and none for the other sites.
pub fn Lender.lend(edit self, spare: Size, now: Tick, until: Tick) -> List<Offer?> {
  require now < until

  // Room is never promised twice, for this tick or for any to come. The promises for a tick grow
  // only if all of them together fit in the room that's spare now.
  claim every later: Tick {
    if later >= now { @in_force(later) <= max(spare, (old self).in_force(later)) }
  }

  claim result.sum(offer => offer?.promise.amount else 0) <= spare

  // Every promise, old or new, is held until it runs out.
  claim result.size == @promised.size and @promised.size == old @promised.size
  claim every guest, offer in result {
    every later: Tick {
      if later >= now {
        room = @promised[guest].room_at(later)
        room >= (old @promised)[guest].room_at(later)
          and if offer is some(made) and later < made.promise.until { room >= made.promise.amount }
      }
    }
  }

  fits_at = @first_fit(spare, now, until)
  is_overbooked = fits_at > now
  held = @held_at(fits_at)
  amounts = @decide(spare, now, fits_at)
  @regained = if is_overbooked {
    @regained_with(amounts, held)
  } else {
    List.filled(amounts.size, 0)
  }

  spec before = self
  for guest, amount in amounts { @promised[guest].add(Promise { amount, until }, now) }
  prove every later: Tick {
    if now <= later < until { @in_force(later) == before.in_force_with(amounts, later) }
  }

  free = spare - @committed(now)
  List.filled_by(amounts.size, guest => {
    if @requests[guest].until <= now { return none }
    amount = amounts[guest]

    // A guest asks for no more than it last heard was available, so its request may date from
    // before it regained its room. Repeating that low figure would send its traffic home again.
    available = if is_overbooked {
      max(amount, @regained[guest])
    } else {
      max(amount, held[guest]) + free
    }

    some(Offer { promise: Promise { amount, until }, available })
  })
}

// Returns the first tick whose promises fit in `spare`, or else `until`. If spare room has shrunk,
// that's after `now`, and the site is overbooked in the meantime.
fn Lender.first_fit(self, spare: Size, now: Tick, until: Tick) -> Tick {
  require now <= until
  claim now <= result <= until
  claim result == until or @in_force(result) <= spare

  now + (until - now).partition_point(ahead => @committed(now + ahead) > spare)
}

// Returns what to promise each guest. A new promise outlasts the old ones, so the room that a guest
// can count as its own is what it still holds once the site is no longer overbooked.
fn Lender.decide(self, spare: Size, now: Tick, fits_at: Tick) -> List<Size> {
  claim result.size == @promised.size and result.sum() <= spare
  claim every later: Tick {
    if now <= later < fits_at { @in_force_with(result, later) <= @in_force(later) }
  }

  claim every later: Tick {
    if later >= fits_at {
      @in_force_with(result, later) <= max(spare, @in_force(fits_at))
    }
  }

  var wanted = @requests.map(request => if now < request.until { request.wanted } else { Size(0) })
  held = @held_at(fits_at)
  if fits_at > now {
    wanted = cut_back(spare, wanted, @held_at(fits_at - 1), held)
  }

  allot(spare, wanted, held)
}

// What would be in force in a tick if each guest were also promised its amount.
spec fn Lender.in_force_with(self, amounts: [Size], tick: Tick) -> Int {
  range_list(0, @promised.size)
    .sum(guest => max(amounts.get(guest) else 0, @promised[guest].room_at(tick)))
}

// What each guest has regained once it's promised its amount, and can still count as its own.
fn Lender.regained_with(self, amounts: [Size], held: [Size]) -> List<Size> {
  claim result.size == amounts.size

  List.filled_by(amounts.size, guest => {
    kept = min(@regained[guest], held[guest])
    if amounts[guest] > @promised[guest].latest() { max(kept, amounts[guest]) } else { kept }
  })
}

fn Lender.held_at(self, tick: Tick) -> List<Size> { @promised.map(each => each.room_at(tick)) }

// Cuts what guests want down to an even share of `spare`, for a site that's overbooked. Nobody may
// have more than their `limit`, which is what they hold in the last overbooked tick. Nobody is cut
// below what they've `held` after it, since no other guest could be given that room.
fn cut_back(spare: Size, wanted: [Size], limit: [Size], held: [Size]) -> List<Size> {
  require wanted.size == limit.size == held.size
  claim result.size == wanted.size
  claim every guest, amount in result { amount <= min(wanted[guest], limit[guest]) }

  renewable = List<Size>.filled_by(held.size, guest => min(wanted[guest], limit[guest]))
  even = share_evenly(spare, renewable)
  List.filled_by(held.size, guest => max(even[guest], min(renewable[guest], held[guest])))
}

// Decides what to promise each guest, given what its earlier promises still hold for it. Guests
// keep the room that they have and still want, so that a newcomer doesn't make their traffic move
// again.
fn allot(spare: Size, wanted: [Size], held: [Size]) -> List<Size> {
  require wanted.size == held.size
  claim result.size == wanted.size
  claim every guest, amount in result { amount <= wanted[guest] }
  claim result.sum() <= spare
  claim range_list(0, held.size).sum(guest => max(result[guest], held[guest]))
    <= max(spare, held.sum())

  to_renew = List<Size>.filled_by(held.size, guest => min(wanted[guest], held[guest]))
  to_add = List<Size>.filled_by(held.size, guest => wanted[guest] - to_renew[guest])
  renewed = share_evenly(spare, to_renew)
  added = share_evenly(max(spare - held.sum(), 0), to_add)
  List.filled_by(held.size, guest => renewed[guest] + added[guest])
}
