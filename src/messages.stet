// What sites tell each other. Each message states the sender's whole position, and is sent afresh
// every tick, so a lost one needs no retry and only the newest one matters.
import ./promises { Promise }
import ./scenario { SiteId, Tick }

pub data Message { from: SiteId, to: SiteId, body: Body }
pub type Body = request(Request) | offer(Offer)

// The room that a message promises its receiver for a tick.
pub spec fn Message.room_at(self, tick: Tick) -> Int {
  if @body is :offer(offer) and tick < offer.promise.until { offer.promise.amount } else { 0 }
}

// From a guest to a host: all the room that it wants there, including what it already has. The host
// forgets the request at `until`.
pub data Request {
  wanted: Size,
  until: Tick,
  // How much of it is for urgent traffic.
  urgent: Size = 0,
  // If the guest asks to take room, all that its urgent requests need there not to be refused.
  needed: Size = 0,
  // Whether it would still refuse urgent requests that more room there would serve.
  is_short: Bool = false,
} where needed <= urgent <= wanted

// From a host to a guest. `available` is how much the guest could have in all, if it asked. That's
// only a hint, since other guests are told of the same free room.
pub data Offer {
  promise: Promise,
  available: Size,
  // Another hint: how much more than `available` the guest's urgent traffic could take.
  takeable: Size = 0,
  // Whether another site would take any room that the guest's ordinary traffic moved into.
  is_contested: Bool = false,
  vanishing: Vanishing? = none,
} where available == 0 or vanishing?.cause != :closure

// A host's word that its room is about to go. Its `available` then counts only the room that will
// last: none if it's closing, and otherwise the guest's share of the lower guest limit.
pub data Vanishing {
  cause: Cause,
  // How much of the traffic that's already there may stay meanwhile, since the host doesn't need
  // its room. That promises nothing, so traffic stays only in room that has been promised too.
  may_keep: Size,
}

pub type Cause = closure | lower_limit
