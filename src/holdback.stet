// A plan says where traffic should end up, but its moves don't all fit in one tick. This holds back
// what would come home before there's room for it, or before anything can use the room it leaves.
import ./moves { Holdback, Mover, load_at_home, urgent_overflow }
import ./policy { Policy }
import ./route { Route }
import ./scenario { SiteId }
import ./stages

// `open` is the room that the site means to keep at each host, apart from what's about to go.
pub fn choose(routes: [Route], mover: Mover, open: [Size]) -> Holdback {
  room = mover.room
  var staying = List<Size>.filled_by(open.size, host => max(open[host], room.may_keep(host)))
  staying[room.home] = max(room.capacity_now - room.guests, 0)

  // Nothing can move to a host while the site is over its share of a coming guest limit. So it
  // gives up the rest early if that lets more sensitive traffic in, and only then.
  is_refusing = load_at_home(routes, mover.demand) > staying[room.home]
  for host, share in open {
    if not is_refusing or room.is_closing(host) or room.may_keep(host) <= share { continue }
    if routes.sum(route => route.routed[host]) <= share { continue }
    staying[host] = share
    if not lets_sensitive_in(host, staying, routes, mover) { staying[host] = room.may_keep(host) }
  }

  least_holdback(staying, routes, mover)
}

// Tries the ticks until the host's old promises run out, as if nothing else changed. Returns
// whether a class that's now refused would get room there.
fn lets_sensitive_in(host: SiteId, room: [Size], routes: [Route], mover: Mover) -> Bool {
  if not is_awaited(host, routes, mover.goals) { return false }

  others = List<SiteId>.filled_by(room.size, site => site).filter(site => site != host)
  var later = copy routes, goals = copy mover.goals
  for _ in 0..mover.leases[host].ticks_left {
    // It doesn't count on a calm, nor on the offers that further moves to other hosts would need.
    then = Mover { ..mover, goals, recent_needs: mover.demand }
    next = then.tried(later, least_holdback(room, later, then))
    is_last = next == later or others.any(other => is_awaited(other, later, goals))
    later = next
    if is_last { break }
    goals = stages.plan(stages.traffic_of(later, mover.demand), mover.room).goals_for_now
  }

  var gained = 0
  for flow, route in routes {
    gained += later[flow].routed[host] - route.routed[host]
    if not ends_class(routes, flow) or gained <= 0 { continue }
    fits = max(load_at_home(later[..flow + 1], mover.demand), room[mover.room.home])
    if load_at_home(routes[..flow + 1], mover.demand) > fits { return true }
  }

  false
}

// Whether some flow has still to move to `host`.
fn is_awaited(host: SiteId, routes: [Route], goals: [List<Size>]) -> Bool {
  for flow, route in routes {
    if goals[flow][host] > route.routed[host] { return true }
  }

  false
}

// Holds back only what would do harm, given the `room` that traffic could stay in at each site.
fn least_holdback(room: [Size], routes: [Route], mover: Mover) -> Holdback {
  home = mover.room.home
  away = List<Size>.filled_by(routes.size, flow => min(routes[flow].away(), mover.demand[flow]))
  nothing = Holdback { stay_away: List.filled(routes.size, 0) }
  leaving = flows_at_risk(away, room[home], routes, mover)
  if leaving.is_empty() { return nothing }

  check = RefusalCheck.new(routes, mover.demand, home, room)
  if check.allows(mover.tried(routes, nothing)) { return nothing }

  everything = Holdback { stay_away: away, refills: true }
  found = loosen(everything, leaving, check, routes, mover)

  // No chain of moves has more links than there are sites.
  is_stuck = mover.policy.step < room.size and mover.tried(routes, found) == routes
  if not is_stuck { return found }
  start_long_chain(everything, leaving, check, routes, mover) else found
}

// Returns the flows that could come home to be refused, the least sensitive first. Usually there
// are none, since the home has room for all that could come back, or nothing is to leave its host.
fn flows_at_risk(away: [Size], room_at_home: Size, routes: [Route], mover: Mover) -> List<Size> {
  if mover.demand.sum() - max(away.sum() - mover.policy.step, 0) <= room_at_home { return [] }

  List<Size>.filled_by(routes.size, flow => flow).reversed().filter(flow => {
    route = routes[flow]
    away[flow] > 0 and route.hosts.any(host => route.routed[host] > mover.goals[flow][host])
  })
}

// Lets each of the `leaving` flows in turn come home as far as is harmless.
fn loosen(
  everything: Holdback,
  leaving: [Size],
  check: RefusalCheck,
  routes: [Route],
  mover: Mover,
) -> Holdback {
  var holdback = everything
  for flow in leaving {
    // Often none may, which one try shows.
    if not check.allows(mover.tried(routes, letting(holdback, flow, 1))) { continue }
    most = min(holdback.stay_away[flow], mover.policy.step).partition_point(amount => {
      check.allows(mover.tried(routes, letting(holdback, flow, amount + 1)))
    })

    holdback.stay_away[flow] -= most
  }

  holdback
}

// A chain of moves through several hosts can be longer than a step, so that no move is harmless by
// itself. This lets one request go ahead, if the whole chain would be harmless and no urgent
// request is refused meanwhile. An ordinary one may be, until the chain is complete.
fn start_long_chain(
  everything: Holdback,
  leaving: [Size],
  check: RefusalCheck,
  routes: [Route],
  mover: Mover,
) -> Holdback? {
  longer = Mover { ..mover, policy: Policy { ..mover.policy, step: check.room.size } }
  at_home = check.room[check.home]
  overflow = urgent_overflow(routes, mover.demand, at_home)
  for flow in leaving {
    one = letting(everything, flow, 1)
    completed = longer.tried(routes, one)
    if completed == routes or not check.allows(completed) { continue }
    if urgent_overflow(mover.tried(routes, one), mover.demand, at_home) <= overflow { return one }
  }

  none
}

fn letting(holdback: Holdback, flow: Size, amount: Size) -> Holdback {
  var looser = holdback
  looser.stay_away[flow] -= amount
  looser
}

// Judges a tick's moves by what they'd make a site refuse, against what it would if nothing moved.
type RefusalCheck {
  home: SiteId,
  demand: [Size],
  // How many of the site's requests could stay at each site, its home included.
  room: [Size],
  // Where each flow's requests would go if nothing moved.
  sent: List<List<Size>>,
}

fn RefusalCheck.new(routes: [Route], demand: [Size], home: SiteId, room: [Size]) -> RefusalCheck {
  RefusalCheck { home, demand, room, sent: sent_by(routes, demand) }
}

// Whether a change to `routes` brings nothing home to be refused that could have stayed.
fn RefusalCheck.allows(self, routes: [Route]) -> Bool {
  sent = sent_by(routes, @demand)

  // A site refuses the least sensitive first, so a class competes only with those before it.
  var before = List.filled(@room.size, 0), after = copy before
  for flow, amounts in sent {
    for site, amount in amounts {
      before[site] += @sent[flow][site]
      after[site] += amount
    }

    if ends_class(routes, flow) and @refuses_more(before, after) { return false }
  }

  // Traffic that leaves home can hide a needless refusal, but then room stands empty at a host.
  if after[@home] <= @room[@home] { return true }
  for flow, amounts in sent {
    if amounts[@home] <= @sent[flow][@home] { continue }
    for host, amount in amounts {
      has_left = amount < @sent[flow][host]
      if has_left and after[host] < min(before[host], @room[host]) { return false }
    }
  }

  true
}

// Compares two loads at each site. What a host had no room for had to leave, and isn't counted.
fn RefusalCheck.refuses_more(self, before: [Int], after: [Int]) -> Bool {
  var had_to_leave = 0
  for host, room in @room {
    if host != @home {
      had_to_leave += max(before[host], room) - max(after[host], room)
    }
  }

  after[@home] - max(had_to_leave, 0) > max(before[@home], @room[@home])
}

// For each flow, how many requests go to each site.
fn sent_by(routes: [Route], demand: [Size]) -> List<List<Size>> {
  List.filled_by(routes.size, flow => routes[flow].dispatch(demand[flow]).served)
}

// Whether the next flow, if there is one, is less sensitive.
fn ends_class(routes: [Route], flow: Size) -> Bool {
  routes.get(flow + 1)?.flow.limit_ms != routes[flow].flow.limit_ms
}
