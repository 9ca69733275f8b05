// A site's rules as a host: how it lends its spare room.
import ./messages { Offer, Request }
import ./promises { Promise, Promises }
import ./scenario { SiteId, Tick }
import ./sharing { share_evenly }

// Each list has an entry for each site.
pub type Lender { requests: List<Request>, pub readonly promised: List<Promises> }
  claim @requests.size == @promised.size

pub fn Lender.new(site_count: Size) -> Lender {
  Lender {
    requests: List.filled(site_count, Request { wanted: 0, until: 0 }),
    promised: List.filled(site_count, Promises.new()),
  }
}

pub fn Lender.hear(edit self, guest: SiteId, request: Request) {
  claim @promised == old @promised

  if request.until > @requests[guest].until { @requests[guest] = request }
}

// The most that all the guests together could send, if each got every promise made to it.
pub fn Lender.committed(self, now: Tick) -> Int { @promised.sum(each => each.room_at(now)) }

// Returns an offer for each guest whose request is still current, and none for the other sites.
pub fn Lender.lend(edit self, spare: Size, now: Tick, until: Tick) -> List<Offer?> {
  require now < until

  // Room is never promised twice, for this tick or for any to come. The promises for a tick grow
  // only if all of them together fit in the room that's spare now.
  claim every later: Tick {
    if later >= now { @committed(later) <= max(spare, (old self).committed(later)) }
  }

  claim result.sum(offer => offer?.promise.amount else 0) <= spare

  // Every promise, old or new, is held until it runs out.
  claim result.size == @promised.size and @promised.size == old @promised.size
  claim every guest, offer in result {
    every later: Tick {
      if later >= now {
        room = @promised[guest].room_at(later)
        room >= (old @promised)[guest].room_at(later)
          and if offer is some(made) and later < made.promise.until { room >= made.promise.amount }
      }
    }
  }

  wanted = @requests.map(request => if now < request.until { request.wanted } else { Size(0) })
  held = @promised.map(each => each.room_at(now))
  amounts = allot(spare, wanted, held)
  for guest, amount in amounts { @promised[guest].add(Promise { amount, until }, now) }

  free = spare - @committed(now)
  List.filled_by(amounts.size, guest => {
    if @requests[guest].until <= now { return none }
    amount = amounts[guest]
    available = if free >= 0 { max(amount, held[guest]) + free } else { amount }
    some(Offer { promise: Promise { amount, until }, available })
  })
}

// Decides what to promise each guest, given what its earlier promises still hold for it. Guests
// keep the room that they have and still want, so that a newcomer doesn't make their traffic move
// again.
fn allot(spare: Size, wanted: [Size], held: [Size]) -> List<Size> {
  require wanted.size == held.size
  claim result.size == wanted.size
  claim every guest, amount in result { amount <= wanted[guest] }
  claim result.sum() <= spare
  claim range_list(0, held.size).sum(guest => max(result[guest], held[guest]))
    <= max(spare, held.sum())

  to_renew = List<Size>.filled_by(held.size, guest => min(wanted[guest], held[guest]))
  to_add = List<Size>.filled_by(held.size, guest => wanted[guest] - to_renew[guest])
  renewed = share_evenly(spare, to_renew)
  added = share_evenly(max(spare - held.sum(), 0), to_add)
  List.filled_by(held.size, guest => renewed[guest] + added[guest])
}
