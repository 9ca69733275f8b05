// The rules that each site follows. A site knows the time, its own demand, capacity and guest
// limits, and what messages have told it, and nothing else.
import ./lender { Lender, Outlook }
import ./messages { Message, Offer }
import ./moves { Lease, unpromised }
import ./planner { Room }
import ./policy { Policy }
import ./promises { Promise, Promises }
import ./recent { Recent, least }
import ./route { Route }
import ./router { Router }
import ./scenario { Flow, SiteId, Tick, no_limit }
import ./stages
import ./steps { are_same_ways, came_home, left_hosts, moved_out, routed_to }

pub type Site {
  pub readonly id: SiteId,
  pub readonly policy: Policy,
  pub readonly router: Router,
  pub readonly lender: Lender,
  // The sites that can take at least one of this site's flows.
  hosts: List<SiteId>,
  // One for each site.
  heard: List<HeardFromHost>,
  pub readonly spare: Recent,
}
  claim @spare.look_back == @policy.calm_ticks
  claim @router.policy == @policy and @heard.size == @lender.promised.size

// What a site knows of itself in a tick.
pub data Conditions {
  // An amount for each of its flows.
  demand: List<Size>,
  capacity: Size,
  // The ticks until its next maintenance, which is 0 while it's closed.
  closes_in: Int?,
  // The lowest guest limit in any tick that a new promise would cover.
  guest_limit: Size = no_limit,
}

// The same as `spare_room`, for claims, where the demand's total can't overflow.
pub spec fn Conditions.spare(self, policy: Policy) -> Size {
  if @closes_in is some(ticks) and ticks < policy.lease_ticks { return 0 }
  min(max(@capacity * policy.target_percent / 100 - @demand.sum(), 0), @guest_limit)
}

type HeardFromHost { promises: Promises, newest: Offer }

const no_offer = Offer { promise: Promise { amount: 0, until: 0 }, available: 0 }

// `flows` are those whose home this is, the most delay-sensitive first.
pub fn Site.new(id: SiteId, site_count: Size, policy: Policy, flows: [Frozen<Flow>]) -> Site {
  claim result.router.routes.map(route => route.flow) == flows
  claim result.id == id and result.policy == policy and result.site_count() == site_count
  claim result.spare.recorded().is_empty()
    and every tick: Tick { result.lender.in_force(tick) == 0 }
  claim every other: SiteId {
    every tick: Tick {
      result.holds(other, tick) == 0 and result.owes(other, tick) == 0
    }
  }

  router = Router.new(policy, flows)
  Site {
    id,
    policy,
    hosts: Set.of(router.routes.flat_map(route => route.hosts)).keys(),
    router,
    lender: Lender.new(site_count),
    heard: List.filled(site_count, HeardFromHost { promises: Promises.new(), newest: no_offer }),
    spare: Recent.new(policy.calm_ticks),
  }
}

pub spec fn Site.site_count(self) -> Int { @lender.promised.size }

// The room that this site, as a guest, has heard that a host promised it for a tick.
pub spec fn Site.holds(self, host: SiteId, tick: Tick) -> Int {
  if host < @heard.size { @heard[host].promises.room_at(tick) } else { 0 }
}

// The room that this site, as a host, has promised a guest for a tick.
pub spec fn Site.owes(self, guest: SiteId, tick: Tick) -> Int {
  if guest < @lender.promised.size { @lender.promised[guest].room_at(tick) } else { 0 }
}

// Whether this site is holding all the room that a message promises, from `now` on.
pub spec fn Site.stands_behind(self, message: Message, now: Tick) -> Bool {
  every later: Tick {
    later < now or message.room_at(later) <= @owes(message.to, later)
  }
}

// What the site may lend, once it has noted this tick's spare room.
pub spec fn Site.lendable(self, conditions: Conditions) -> Int {
  is_in_notice = conditions.closes_in is some(ticks) and ticks <= @policy.notice_ticks
  if is_in_notice { conditions.spare(@policy) } else { least(@spare.recorded()) }
}

// Whether the site has noted this tick's `spare` room, and has made new promises only for a lease,
// and only within what's `lendable`.
pub spec fn Site.has_lent_since(self, before: Site, spare: Size, lendable: Int, now: Tick) -> Bool {
  @spare.recorded() == (before.spare.recorded() + [spare]).last_items(@policy.calm_ticks + 1)
    and every later: Tick {
      most = if later < now + @policy.lease_ticks { lendable } else { 0 }
      later < now or @lender.in_force(later) <= max(most, before.lender.in_force(later))
    }
}

// Whether its traffic has moved by no more than a step out and a step back, apart from any whose
// promise has run out.
pub spec fn Site.has_stepped_since(self, before: Site, demand: [Size], now: Tick) -> Bool {
  opaque

  (from, to) = (before.router.routes, @router.routes)
  moved_out(from, to) <= @policy.step
    and came_home(from, to, demand) <= @policy.step + @lapsed(from, now)
    and left_hosts(from, to, demand) <= 2 * @policy.step + @lapsed(from, now)
}

spec fn Site.lapsed(self, routes: [Route], now: Tick) -> Int {
  range_list(0, @heard.size).sum(host => max(routed_to(routes, host) - @holds(host, now), 0))
}

// Whether, unless it's overbooked, it has renewed all the room that urgent traffic still wants, has
// cut the rest by no more than guests ask to take, and has left nobody short while some of its
// `spare` room is free.
pub spec fn Site.has_shared_since(self, before: Site, spare: Int, now: Tick) -> Bool {
  opaque

  last = Tick.of(now + @policy.lease_ticks - 1) else return false
  guests = range_list(0, @site_count())
  cut = guests.sum(guest => {
    max(min(@lender.asked(guest, now), before.owes(guest, now)) - @owes(guest, last), 0)
  })

  to_take = guests.sum(guest => max(@lender.needed(guest, now) - before.owes(guest, now), 0))
  before.lender.in_force(now) > spare
    or (cut <= to_take and every guest in 0..@site_count() {
      @owes(guest, last) >= min(@lender.asked_urgently(guest, now), before.owes(guest, now))
        and (@owes(guest, last) >= @lender.asked(guest, now) or @lender.in_force(now) == spare)
    })
}

// Whether nothing has changed but the requests and offers that the site has heard.
pub spec fn Site.has_only_listened_since(self, before: Site) -> Bool {
  @id == before.id
    and @policy == before.policy
    and @router == before.router
    and @lender.promised == before.lender.promised
    and @spare == before.spare
}

pub fn Site.receive(edit self, message: Message, now: Tick) {
  claim @has_only_listened_since(old self)

  // A guest counts on no room but what it has been offered.
  claim every host: SiteId {
    every later: Tick {
      offered = if host == message.from { message.room_at(later) } else { 0 }
      later < now or @holds(host, later) == max((old self).holds(host, later), offered)
    }
  }

  match message.body {
    :request(request) => @lender.hear(message.from, request)
    :offer(offer) => @heard[message.from].add(offer, now)
  }
}

// Makes this tick's decisions, and returns the messages to send.
pub fn Site.act(edit self, conditions: Conditions, now: Tick) -> List<Message> {
  claim @id == old @id and @policy == old @policy and @site_count() == (old self).site_count()
  claim are_same_ways(@router.routes, old @router.routes)

  // As a guest, it sends a host no more than it has been promised.
  claim every host: SiteId {
    every tick: Tick { @holds(host, tick) == (old self).holds(host, tick) }
  }

  claim every host in 0..@site_count() { routed_to(@router.routes, host) <= @holds(host, now) }
  claim @has_stepped_since(old self, conditions.demand, now)

  // As a host, it holds room for each promise that it sends, and goes back on none.
  claim every message in result { message.from == @id and @stands_behind(message, now) }
  claim every guest: SiteId {
    every later: Tick {
      later < now or @owes(guest, later) >= (old self).owes(guest, later)
    }
  }

  claim @has_lent_since(old self, conditions.spare(@policy), @lendable(conditions), now)
  claim @has_shared_since(old self, @lendable(conditions), now)

  @act_as_guest(conditions, now) + @act_as_host(conditions, now)
}

// A site never sends its own traffic away to make room for its guests.
fn Site.act_as_guest(edit self, conditions: Conditions, now: Tick) -> List<Message> {
  claim self == Site { ..old self, router: @router }
  claim are_same_ways(@router.routes, old @router.routes)
  claim every host in 0..@site_count() { routed_to(@router.routes, host) <= @holds(host, now) }
  claim @has_stepped_since(old self, conditions.demand, now)
  claim every message in result {
    message.from == @id
      and message.body is :request(request)
      and request.wanted >= routed_to(@router.routes, message.to)
  }

  // A closing site plans as if it were closed, and meanwhile serves whatever hasn't left yet.
  capacity = if @is_emptying(conditions) { 0 } else { conditions.capacity }
  var offers = @heard.map(host => host.offer(now))
  stages.claim_urgent_room(edit offers, @router.urgent_routed(offers.size))
  room = Room {
    home: @id,
    capacity,
    capacity_now: conditions.capacity,
    target: @policy.target(capacity),
    available: offers.map(offer => offer.available),
    takeable: offers.map(offer => offer.takeable),
    contested: @hosts.filter(host => offers[host].is_contested and offers[host].available > 0),
    vanishing: offers.map(offer => offer.vanishing),
    guests: @lender.in_use(now).sum(),
  }

  leases = @heard.map(host => host.lease(now))
  requests = @router.steer(conditions.demand, room, leases, now + @policy.lease_ticks)
  prove unpromised(old @router.routes, leases) == @lapsed(old @router.routes, now)

  // Even a request for nothing is answered, so the site knows where there's room before it needs
  // any.
  @hosts.map(to => Message { from: @id, to, body: :request(requests[to]) })
}

// Lends only what's been spare all through the recent ticks, so that a short dip in this site's
// demand doesn't draw in traffic that would soon have to leave. During its notice it draws in none,
// so it renews its promises from what's spare now.
fn Site.act_as_host(edit self, conditions: Conditions, now: Tick) -> List<Message> {
  claim self == Site { ..old self, lender: @lender, spare: @spare }
  claim every message in result { message.from == @id and @stands_behind(message, now) }
  claim every guest: SiteId {
    every later: Tick {
      later < now or @owes(guest, later) >= (old self).owes(guest, later)
    }
  }

  claim @has_lent_since(old self, conditions.spare(@policy), @lendable(conditions), now)
  claim @has_shared_since(old self, @lendable(conditions), now)

  spare = spare_room(@policy, conditions)
  @spare.record(spare)
  lendable = if @is_emptying(conditions) { spare } else { @spare.lowest() }
  outlook = Outlook {
    is_closing: is_closing(@policy, conditions),
    guest_limit: conditions.guest_limit,
    unneeded: room_below_target(@policy, conditions),
  }

  offers = @lender.lend(lendable, now, now + @policy.lease_ticks, outlook)
  var messages = List<Message>()
  for to, offer in offers {
    if offer is some(made) { messages.push(Message { from: @id, to, body: :offer(made) }) }
  }

  messages
}

// A host is closing from the start of its notice, or from when it can't promise a whole lease.
fn is_closing(policy: Policy, conditions: Conditions) -> Bool {
  conditions.closes_in is some(ticks)
    and (ticks <= policy.notice_ticks or ticks < policy.lease_ticks)
}

fn Site.is_emptying(self, conditions: Conditions) -> Bool {
  conditions.closes_in is some(ticks) and ticks <= @policy.notice_ticks
}

// A site has none to lend if it would close before a new promise ran out.
fn spare_room(policy: Policy, conditions: Conditions) -> Size {
  claim result == conditions.spare(policy)
  claim result == 0 or result + conditions.demand.sum() <= conditions.capacity
  claim result == 0
    or conditions.closes_in is none
    or (conditions.closes_in else 0) >= policy.lease_ticks

  if conditions.closes_in is some(ticks) and ticks < policy.lease_ticks { return 0 }
  min(room_below_target(policy, conditions), conditions.guest_limit)
}

fn room_below_target(policy: Policy, conditions: Conditions) -> Size {
  max(policy.target(conditions.capacity) - conditions.demand.sum(), 0)
}

// Every promise lasts equally long, so the one that ends last is the newest.
fn HeardFromHost.add(edit self, offer: Offer, now: Tick) {
  @promises.add(offer.promise, now)
  if offer.promise.until > @newest.promise.until { @newest = offer }
}

// The newest offer, until it runs out. After that, nothing that it said counts.
fn HeardFromHost.offer(self, now: Tick) -> Offer {
  if now < @newest.promise.until { @newest } else { no_offer }
}

fn HeardFromHost.lease(self, now: Tick) -> Lease {
  renewed = @offer(now).promise.amount
  Lease { held: @promises.room_at(now), renewed, ticks_left: @promises.ticks_above(renewed, now) }
}
