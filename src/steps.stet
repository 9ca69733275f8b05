// Measures how far a site's routes have moved, for the claims about its steps. Requests are counted
// at the same demand before and after, so a change in demand isn't a move.
import ./route { Route }
import ./scenario { SiteId }

pub spec fn routed_to(routes: [Route], host: SiteId) -> Int {
  routes.sum(route => route.routed.get(host) else 0)
}

pub spec fn routed_away(routes: [Route]) -> Int { routes.sum(route => route.routed.sum()) }

// How much more is routed to hosts, whether it came from home or from another host.
pub spec fn moved_out(before: [Route], after: [Route]) -> Int {
  range_list(0, min(before.size, after.size)).sum(flow => gain(before[flow], after[flow]))
}

// How many more requests stay home, counting only the flows that have more there.
pub spec fn came_home(before: [Route], after: [Route], demand: [Size]) -> Int {
  range_list(0, min(before.size, after.size))
    .sum(flow => returned(before[flow], after[flow], demand.get(flow) else 0))
}

// How many requests have had to leave their hosts, whether for home or for another host.
pub spec fn left_hosts(before: [Route], after: [Route], demand: [Size]) -> Int {
  range_list(0, min(before.size, after.size))
    .sum(flow => displaced(before[flow], after[flow], demand.get(flow) else 0))
}

pub spec fn gain(before: Route, after: Route) -> Int {
  claim result >= 0

  range_list(0, after.routed.size)
    .sum(host => max(after.routed[host] - (before.routed.get(host) else 0), 0))
}

pub spec fn returned(before: Route, after: Route, demand: Int) -> Int {
  max(after.sent_to(after.flow.home, demand) - before.sent_to(before.flow.home, demand), 0)
}

pub spec fn displaced(before: Route, after: Route, demand: Int) -> Int {
  range_list(0, after.routed.size).sum(host => displaced_from(host, before, after, demand))
}

spec fn displaced_from(host: Int, before: Route, after: Route, demand: Int) -> Int {
  if host == after.flow.home or not (0 <= host < after.routed.size) { return 0 }
  max(before.sent_to(host, demand) - after.routed[host], 0)
}

// Whether two routes can differ only in their amounts.
pub spec fn is_same_way(route: Route, other: Route) -> Bool {
  route.flow == other.flow and route.hosts == other.hosts
}

pub spec fn is_within(route: Route, before: Route) -> Bool {
  is_same_way(route, before)
    and every host, amount in route.routed { amount <= before.routed[host] }
}

pub spec fn are_same_ways(routes: [Route], others: [Route]) -> Bool {
  routes.size == others.size and every flow, route in routes { is_same_way(route, others[flow]) }
}

pub spec fn is_no_more_than(routes: [Route], before: [Route]) -> Bool {
  routes.size == before.size and every flow, route in routes { is_within(route, before[flow]) }
}

// Whether a route still has room for all the requests that it sent away before.
pub spec fn keeps_used_room(route: Route, before: Route, demand: Int) -> Bool {
  route.routed.sum() >= min(demand, before.routed.sum()) and every host, amount in route.routed {
    host == route.flow.home or amount >= before.sent_to(host, demand)
  }
}

// A route that's lowered still sends each host what it did before, if it has the room there.
proof fn lowering_displaces_no_others(before: Route, after: Route, demand: Int) {
  require is_within(after, before)
  claim every host, amount in after.routed {
    host == after.flow.home
      or after.sent_to(host, demand) >= min(before.sent_to(host, demand), amount)
  }
}

// Adds up a tick's moves for one flow. Its route loses what's no longer promised, then its unused
// room, then what's taken back, and last of all it's moved out.
proof fn flow_moves_add_up(
  start: Route,
  promised: Route,
  used: Route,
  kept: Route,
  end: Route,
  demand: Int,
) {
  require is_within(promised, start), is_within(used, promised), is_within(kept, used)
  require keeps_used_room(used, promised, demand)
  require is_same_way(end, kept), end.routed.sum() >= kept.routed.sum()

  spec lowered = start.routed.sum() - promised.routed.sum() + used.routed.sum() - kept.routed.sum()
  claim gain(start, end) <= gain(kept, end)
  claim returned(start, end, demand) <= lowered
  claim displaced(start, end, demand) <= lowered + gain(kept, end)

  lowering_displaces_no_others(start, promised, demand)
  spec hosts = range_list(0, end.routed.size)
  spec bounds = hosts.map(host => {
    start.routed[host]
      - promised.routed[host]
      + used.routed[host]
      - end.routed[host]
      + max(end.routed[host] - kept.routed[host], 0)
  })

  prove displaced(start, end, demand) <= bounds.sum()
  prove bounds.sum() == lowered + kept.routed.sum() - end.routed.sum() + gain(kept, end)
}

// The same, for all of a site's flows.
pub proof fn moves_add_up(
  start: [Route],
  promised: [Route],
  used: [Route],
  kept: [Route],
  end: [Route],
  demand: [Size],
) {
  require is_no_more_than(promised, start), is_no_more_than(used, promised)
  require is_no_more_than(kept, used), are_same_ways(end, kept)
  require every flow, route in used {
    keeps_used_room(route, promised[flow], demand.get(flow) else 0)
  }

  require every flow, route in end { route.routed.sum() >= kept[flow].routed.sum() }

  spec lowered = routed_away(start) - routed_away(promised) + routed_away(used) - routed_away(kept)
  claim moved_out(start, end) <= moved_out(kept, end)
  claim came_home(start, end, demand) <= lowered
  claim left_hosts(start, end, demand) <= lowered + moved_out(kept, end)

  spec flows = range_list(0, end.size)
  spec each_lowered = flows.map(flow => {
    start[flow].routed.sum()
      - promised[flow].routed.sum()
      + used[flow].routed.sum()
      - kept[flow].routed.sum()
  })

  prove each_lowered.sum() == lowered
  prove every flow in 0..end.size {
    amount = demand.get(flow) else 0
    gain(start[flow], end[flow]) <= gain(kept[flow], end[flow])
      and returned(start[flow], end[flow], amount) <= each_lowered[flow]
      and displaced(start[flow], end[flow], amount)
        <= each_lowered[flow] + gain(kept[flow], end[flow])
  } by {
    flow_moves_add_up(
      start[flow],
      promised[flow],
      used[flow],
      kept[flow],
      end[flow],
      demand.get(flow) else 0,
    )
  }
}

// Raising a route at one host, and lowering it at others, moves out no more than the raise.
pub proof fn moves_out_one_raise(
  start: [Route],
  before: [Route],
  after: [Route],
  flow: Size,
  host: SiteId,
  amount: Size,
) {
  require are_same_ways(before, start), are_same_ways(after, start), flow < after.size
  require after == before.with_item_at(flow, after[flow]), host < after[flow].routed.size
  require every site, routed in after[flow].routed {
    routed <= before[flow].routed[site] + if site == host { amount } else { 0 }
  }

  claim moved_out(start, after) <= moved_out(start, before) + amount

  prove gain(start[flow], after[flow]) <= gain(start[flow], before[flow]) + amount

  sum_differs_at(
    range_list(0, after.size),
    flow,
    at => gain(start[at], after[at]),
    at => gain(start[at], before[at]),
  )
}

// Two changes in a row move out no more than each does by itself.
pub proof fn moves_out_in_two_parts(start: [Route], middle: [Route], end: [Route]) {
  require are_same_ways(middle, start), are_same_ways(end, middle)
  claim moved_out(start, end) <= moved_out(start, middle) + moved_out(middle, end)

  spec flows = range_list(0, end.size)
  spec bounds = flows.map(flow => gain(start[flow], middle[flow]) + gain(middle[flow], end[flow]))
  prove every flow in 0..end.size { gain(start[flow], end[flow]) <= bounds[flow] }
}

pub proof fn totals_are_no_more(routes: [Route], before: [Route]) {
  require is_no_more_than(routes, before)
  claim routed_away(routes) <= routed_away(before)
  claim every host: SiteId { routed_to(routes, host) <= routed_to(before, host) }
}
