// What sites tell each other. Each message states the sender's whole position, and is sent afresh
// every tick, so a lost one needs no retry and only the newest one matters.
import ./promises { Promise }
import ./scenario { SiteId, Tick }

pub data Message { from: SiteId, to: SiteId, body: Body }
pub type Body = request(Request) | offer(Offer)

// The room that a message promises its receiver for a tick.
pub spec fn Message.room_at(self, tick: Tick) -> Int {
  if @body is :offer(offer) and tick < offer.promise.until { offer.promise.amount } else { 0 }
}

// From a guest to a host: all the room that it wants there, including what it already has. The host
// forgets the request at `until`.
pub data Request {
  wanted: Size,
  until: Tick,
  // How much of it is for urgent traffic.
  urgent: Size = 0,
  // If the guest asks to take room, all that its urgent requests need there not to be refused.
  needed: Size = 0,
  // Whether it would still refuse urgent requests that more room there would serve.
  is_short: Bool = false,
} where needed <= urgent <= wanted

// From a host to a guest. `available` is how much the guest could have in all, if it asked. That's
// only a hint, since other guests are told of the same free room. A host that's closing says 0,
// and gives `may_keep` in its place: how much of the guest's traffic it doesn't need the room of.
// That promises nothing, so traffic stays only in room that has been promised too.
pub data Offer {
  promise: Promise,
  available: Size,
  may_keep: Size = 0,
  // Another hint: how much more than `available` the guest's urgent traffic could take.
  takeable: Size = 0,
  // Whether another site would take any room that the guest's ordinary traffic moved into.
  is_contested: Bool = false,
  // Like `may_keep`, from a host whose guest limit is about to fall. `available` then goes by the
  // new limit.
  grace: Size = 0,
} where available == 0 or may_keep == 0
