// The rules that each site follows. A site knows the time, its own demand and capacity, and what
// messages have told it, and nothing else.
import ./lender { Lender }
import ./messages { Message, Offer, Request }
import ./planner { Room }
import ./policy { Policy }
import ./promises { Promise, Promises }
import ./recent { Recent }
import ./router { Lease, Router }
import ./scenario { Flow, SiteId, Tick }
import ./steps { are_same_ways }

pub type Site {
  id: SiteId,
  policy: Policy,
  pub readonly router: Router,
  pub readonly lender: Lender,
  // The sites that can take at least one of this site's flows.
  hosts: List<SiteId>,
  // One for each site.
  heard: List<HeardFromHost>,
  spare: Recent,
}

// What a site knows of itself in a tick.
pub data Conditions {
  // An amount for each of its flows.
  demand: List<Size>,
  capacity: Size,
  // The ticks until its next maintenance, which is 0 while it's closed.
  closes_in: Int?,
}

type HeardFromHost { promises: Promises, newest: Offer }

// `flows` are those whose home this is, the most delay-sensitive first.
pub fn Site.new(id: SiteId, site_count: Size, policy: Policy, flows: [Frozen<Flow>]) -> Site {
  claim result.router.routes.map(route => route.flow) == flows

  router = Router.new(policy, flows)
  no_offer = Offer { promise: Promise { amount: 0, until: 0 }, available: 0 }
  Site {
    id,
    policy,
    hosts: Set.of(router.routes.flat_map(route => route.hosts)).keys(),
    router,
    lender: Lender.new(site_count),
    heard: List.filled(site_count, HeardFromHost { promises: Promises.new(), newest: no_offer }),
    spare: Recent.new(policy.calm_ticks),
  }
}

pub fn Site.receive(edit self, message: Message, now: Tick) {
  claim @router == old @router

  match message.body {
    :request(request) => @lender.hear(message.from, request)
    :offer(offer) => @heard[message.from].add(offer, now)
  }
}

// Makes this tick's decisions, and returns the messages to send.
pub fn Site.act(edit self, conditions: Conditions, now: Tick) -> List<Message> {
  claim are_same_ways(@router.routes, old @router.routes)

  @act_as_guest(conditions, now) + @act_as_host(conditions, now)
}

// Guests play no part here, so a site never sends its own traffic away to make room for them.
fn Site.act_as_guest(edit self, conditions: Conditions, now: Tick) -> List<Message> {
  // A closing site plans as if it were closed, and meanwhile serves whatever hasn't left yet.
  capacity = if @is_emptying(conditions) { 0 } else { conditions.capacity }
  available = @heard.map(host => host.available(now))
  room = Room { home: @id, capacity, target: @policy.target(capacity), available }
  wanted = @router.steer(conditions.demand, room, @heard.map(host => host.lease(now)))

  // Even a request for nothing is answered, so the site knows where there's room before it needs
  // any.
  until = now + @policy.lease_ticks
  @hosts.map(to => Message { from: @id, to, body: :request(Request { wanted: wanted[to], until }) })
}

// Lends only what's been spare all through the recent ticks, so that a short dip in this site's
// demand doesn't draw in traffic that would soon have to leave.
fn Site.act_as_host(edit self, conditions: Conditions, now: Tick) -> List<Message> {
  @spare.record(spare_room(@policy, conditions))
  var messages = List<Message>()
  for to, offer in @lender.lend(@spare.lowest(), now, now + @policy.lease_ticks) {
    some(made) = offer else continue

    // A closing site keeps renewing its promises while it can, so its guests can leave in steps.
    available = if @is_emptying(conditions) { 0 } else { made.available }
    messages.push(Message { from: @id, to, body: :offer(Offer { ..made, available }) })
  }

  messages
}

fn Site.is_emptying(self, conditions: Conditions) -> Bool {
  conditions.closes_in is some(ticks) and ticks <= @policy.notice_ticks
}

// A site has none to lend if it would close before a new promise ran out.
fn spare_room(policy: Policy, conditions: Conditions) -> Size {
  claim result == 0 or result + conditions.demand.sum() <= conditions.capacity
  claim result == 0
    or conditions.closes_in is none
    or (conditions.closes_in else 0) >= policy.lease_ticks

  if conditions.closes_in is some(ticks) and ticks < policy.lease_ticks { return 0 }
  max(policy.target(conditions.capacity) - conditions.demand.sum(), 0)
}

// Every promise lasts equally long, so the one that ends last is the newest.
fn HeardFromHost.add(edit self, offer: Offer, now: Tick) {
  @promises.add(offer.promise, now)
  if offer.promise.until > @newest.promise.until { @newest = offer }
}

fn HeardFromHost.available(self, now: Tick) -> Size {
  if now < @newest.promise.until { @newest.available } else { 0 }
}

fn HeardFromHost.lease(self, now: Tick) -> Lease {
  renewed = if now < @newest.promise.until { @newest.promise.amount } else { 0 }
  Lease { held: @promises.room_at(now), renewed }
}
