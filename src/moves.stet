// The moves that a site makes in a tick, in their order. Its routes lose what's no longer promised,
// and then what's unused. Last, a Mover takes a step back from hosts, and a step out to them.
import ./planner { Room }
import ./policy { Policy }
import ./route { Route }
import ./scenario { SiteId }
import ./steps {
  are_same_ways, is_no_more_than, keeps_used_room, moved_out, moves_out_in_two_parts,
  moves_out_one_raise, routed_away, routed_to, totals_are_no_more,
}

// What a host has promised this site.
pub data Lease {
  // The largest promise that hasn't run out. Traffic may stay in this much room.
  held: Size,
  // The newest promise. Traffic only moves into this much, since the rest is about to run out.
  renewed: Size,
  // How many ticks, from this one, more than `renewed` is still held for.
  ticks_left: Size = 0,
} where renewed <= held

// Limits a tick's steps, so that nothing comes home too soon. holdback.stet chooses one.
pub data Holdback {
  // How much of each flow may not be taken back in this tick.
  stay_away: List<Size>,
  // Whether the room that a flow leaves at a host goes to those that have already had their turn.
  refills: Bool = false,
}

// Takes a tick's steps toward `goals`. The first three lists have an entry for each flow.
pub data Mover {
  goals: [List<Size>],
  recent_needs: [Size],
  demand: [Size],
  room: read Room,
  leases: [Lease],
  policy: Policy,
}

pub fn Mover.step_back(self, edit routes: [Route], holdback: Holdback) {
  claim is_no_more_than(routes, old routes)
  claim routed_away(routes) >= routed_away(old routes) - @policy.step
  claim if hosts_have_room(old routes, @room.available, @goals.sum(goal => goal.sum())) {
    routed_away(routes) >= routed_away(old routes) - @policy.return_step
  }

  step_left = @make_way(edit routes, holdback.stay_away)

  // The rest comes home only if it hasn't had to be away in any recent tick.
  keep =
    List<Size>.filled_by(routes.size, flow => max(@recent_needs[flow], holdback.stay_away[flow]))
  bring_home(edit routes, @goals, keep, min(@policy.return_step, step_left))
}

// Moves traffic into promised room. Urgent traffic that exceeds its home's capacity goes first, and
// then every flow has a turn. If the holdback `refills`, a flow that leaves room at a host ends the
// round, and another begins.
pub fn Mover.step_out(self, edit routes: [Route], holdback: Holdback) {
  claim is_step_out(old routes, routes, @leases, @policy.step)

  var moved: Size = 0, overflow = urgent_overflow(routes, @demand, @room.capacity_now)
  loop {
    // All the rounds so far are together one step out, of no more than `moved`.
    invariant moved <= @policy.step and is_step_out(old routes, routes, @leases, moved)

    spec before = routes
    first = @move_urgent_out(edit routes, min(@policy.step - moved, overflow))
    proof steps_out_add_up(old routes, before, routes, @leases, moved, first)
    overflow -= first
    moved += first

    round = @take_turns(edit routes, @policy.step - moved, holdback.refills)
    moved += round.amount
    if not (holdback.refills and round.has_freed_room) { return }
  }
}

// The routes as they'd be after both steps.
pub fn Mover.tried(self, routes: [Route], holdback: Holdback) -> List<Route> {
  var after = copy routes
  @step_back(edit after, holdback)
  @step_out(edit after, holdback)
  after
}

// Whether each host that's in use has room for what's routed there, and for `more`.
pub spec fn hosts_have_room(routes: [Route], available: [Size], more: Int) -> Bool {
  every host, room in available {
    routed_to(routes, host) == 0 or routed_to(routes, host) + more <= room
  }
}

// How much is routed to hosts beyond what their promises still cover.
pub spec fn unpromised(routes: [Route], leases: [Lease]) -> Int {
  range_list(0, leases.size).sum(host => max(routed_to(routes, host) - leases[host].held, 0))
}

// Traffic whose promise has run out comes home at once, the least sensitive first. This is the one
// move that has no step limit, since the host may have lent that room to someone else.
pub fn drop_unpromised(edit routes: [Route], leases: [Lease]) {
  claim is_no_more_than(routes, old routes)
  claim every host, lease in leases { routed_to(routes, host) <= lease.held }
  claim routed_away(routes) == routed_away(old routes) - unpromised(old routes, leases)

  for host, lease in leases {
    invariant routed_away(routes)
      == routed_away(old routes) - unpromised(old routes, leases[..host])
    invariant every later in host..leases.size {
      routed_to(routes, later) == routed_to(old routes, later)
    }

    spec before = routes
    var excess = routes.sum(route => route.routed[host]) - lease.held
    for flow in reverse 0..routes.size {
      invariant is_no_more_than(routes, before)
      invariant excess == routed_to(routes, host) - lease.held
      invariant routed_away(before) - routed_away(routes)
        == routed_to(before, host) - routed_to(routes, host)
      invariant excess >= min(routed_to(before, host) - lease.held, 0)
      invariant excess <= 0 or every done in flow..routes.size { routes[done].routed[host] == 0 }

      if excess <= 0 { break }
      amount = min(excess, routes[flow].routed[host])
      routes[flow].lower(host, amount)
      excess -= amount
    }
  }
}

// Gives up room that has no requests to fill it, and hasn't been needed lately. No traffic moves.
pub fn drop_unused(
  edit routes: [Route],
  goals: [List<Size>],
  recent_needs: [Size],
  demand: [Size],
) {
  require goals.size == routes.size
  claim is_no_more_than(routes, old routes)
  claim every flow, route in routes {
    keeps_used_room(route, (old routes)[flow], demand.get(flow) else 0)
  }

  for flow, goal in goals {
    routes[flow].withdraw_unused(demand[flow], recent_needs[flow], goal)
  }
}

// Where a host can't hold both what's there and what's planned for it, takes back traffic without
// waiting for calm. Returns what's left of the step.
fn Mover.make_way(self, edit routes: [Route], stay_away: [Size]) -> Size {
  claim is_no_more_than(routes, old routes)
  claim result <= @policy.step
    and routed_away(routes) == routed_away(old routes) - (@policy.step - result)
  claim if hosts_have_room(old routes, @room.available, @goals.sum(goal => goal.sum())) {
    result == @policy.step
  }

  var left: Size = @policy.step
  if routes.all(route => route.away() == 0) { return left }
  var backlog = @urgent_backlog(routes)
  spec all_have_room = hosts_have_room(routes, @room.available, @goals.sum(goal => goal.sum()))
  for host, available in @room.available {
    invariant is_no_more_than(routes, old routes)

    // If every host has room, nothing is taken back.
    invariant if all_have_room { left == @policy.step and routes == old routes }

    crowding = room_wanted(routes, @goals, host) - available
    if crowding <= 0 { continue }

    // A host can only look crowded then if nothing is routed to it.
    prove if all_have_room { routed_to(routes, host) == 0 }
    left -= @make_way_at(edit routes, host, crowding, left, stay_away, edit backlog)
  }

  left
}

// Takes back up to `most` from a host that's short of room by `crowding`, the least sensitive
// first, and returns how much that was. Requests come home only if the host or a more sensitive
// flow needs their room, since swapping them for less sensitive ones would serve no more.
fn Mover.make_way_at(
  self,
  edit routes: [Route],
  host: SiteId,
  crowding: Size,
  most: Size,
  stay_away: [Size],
  edit backlog: UrgentBacklog,
) -> Size {
  claim is_no_more_than(routes, old routes)
  claim result <= most and routed_away(routes) == routed_away(old routes) - result
  claim if routed_to(old routes, host) == 0 { result == 0 and routes == old routes }

  var taken: Size = 0, less_sensitive_waiting = 0
  for flow, goal in reverse @goals {
    invariant is_no_more_than(routes, old routes)

    short = crowding - taken
    if short <= 0 { break }
    surplus = routes[flow].routed[host] - goal[host]
    if surplus <= 0 {
      less_sensitive_waiting -= surplus
      continue
    }

    away = routes[flow].away()
    useful = min(short, max(short - less_sensitive_waiting, away - @demand[flow]))
    allowed = min(surplus, min(away - stay_away[flow], most - taken))
    amount = may_come_home(routes[flow], goal, host, min(useful, allowed), edit backlog)
    if amount > 0 {
      routes[flow].lower(host, amount)
      taken += amount
    }
  }

  taken
}

// How much of `most` may come home from a host to make way. That's what the plan has at home, and
// the rest goes from host to host, once all that's planned has left home. But urgent traffic that
// should move first doesn't wait for that, so ordinary traffic comes home for it meanwhile.
fn may_come_home(
  route: Route,
  goal: [Size],
  host: SiteId,
  most: Int,
  edit backlog: UrgentBacklog,
) -> Size {
  claim result <= max(most, 0)

  if most <= 0 { return 0 }
  unplanned = route.away() - goal.sum()
  if unplanned >= 0 { return min(most, unplanned) }
  if route.flow.is_urgent { 0 } else { backlog.relieve(host, most) }
}

// The urgent requests that exceed their home's capacity, and that no room has been made for yet.
type UrgentBacklog {
  overflow: Size,
  // How much urgent traffic is planned for each host, and isn't there yet.
  to_come: List<Size>,
}

fn Mover.urgent_backlog(self, routes: [Route]) -> UrgentBacklog {
  var to_come = List<Size>.filled(@leases.size, 0)
  for flow, route in routes[..urgent_count(routes)] {
    for host in route.hosts {
      to_come[host] += max(@goals[flow][host] - route.routed[host], 0)
    }
  }

  UrgentBacklog { overflow: urgent_overflow(routes, @demand, @room.capacity_now), to_come }
}

// Counts up to `most` room at a host as made for the backlog, and returns how much it can use.
fn UrgentBacklog.relieve(edit self, host: SiteId, most: Size) -> Size {
  claim result <= most

  amount = min(most, min(@overflow, @to_come[host]))
  @overflow -= amount
  @to_come[host] -= amount
  amount
}

// Brings home what's planned to, the most sensitive first, down to what each flow has to `keep`
// away.
fn bring_home(edit routes: [Route], goals: [List<Size>], keep: [Size], step: Size) {
  claim is_no_more_than(routes, old routes)
  claim routed_away(routes) >= routed_away(old routes) - step

  var left = step
  for flow, goal in goals {
    invariant routed_away(routes) - left == routed_away(old routes) - step

    away = routes[flow].away()
    if away <= keep[flow] { continue }
    routes[flow].withdraw_to(max(keep[flow], away - left), goal)
    left -= away - routes[flow].away()
  }
}

pub fn load_at_home(routes: [Route], demand: [Size]) -> Int {
  var load = 0
  for flow, route in routes { load += max(demand[flow] - route.away(), 0) }
  load
}

// How far the urgent requests at home exceed its capacity.
pub fn urgent_overflow(routes: [Route], demand: [Size], capacity: Size) -> Size {
  max(load_at_home(routes[..urgent_count(routes)], demand) - capacity, 0)
}

// Urgent classes are the most sensitive, so their routes come first.
fn urgent_count(routes: [Route]) -> Size { routes.count(route => route.flow.is_urgent) }

// Moves up to `most` urgent traffic from home, the most sensitive first. Returns how much that was.
fn Mover.move_urgent_out(self, edit routes: [Route], most: Size) -> Size {
  claim result <= most and is_step_out(old routes, routes, @leases, result)

  var moved: Size = 0
  for flow in 0..urgent_count(routes) {
    invariant moved <= most and is_step_out(old routes, routes, @leases, moved)

    if moved == most { break }
    still_to_leave = max(@goals[flow].sum() - routes[flow].away(), 0)
    spec before = routes
    amount = @move_out(edit routes, flow, min(most - moved, still_to_leave)).amount
    proof steps_out_add_up(old routes, before, routes, @leases, moved, amount)
    moved += amount
  }

  moved
}

// How much has moved to hosts, and whether any of it left room behind at another host.
data Moved { amount: Size, has_freed_room: Bool }

// Gives each flow a turn, the least sensitive first, and moves up to `most` in all. With `refills`,
// it stops after a flow that frees room.
fn Mover.take_turns(self, edit routes: [Route], most: Size, refills: Bool) -> Moved {
  claim result.amount <= most and is_step_out(old routes, routes, @leases, result.amount)

  var moved: Size = 0, has_freed_room = false
  for flow in reverse 0..routes.size {
    invariant moved <= most and is_step_out(old routes, routes, @leases, moved)

    if moved == most or (refills and has_freed_room) { break }
    spec before = routes
    turn = @move_out(edit routes, flow, most - moved)
    proof steps_out_add_up(old routes, before, routes, @leases, moved, turn.amount)
    moved += turn.amount
    if turn.has_freed_room { has_freed_room = true }
  }

  Moved { amount: moved, has_freed_room }
}

// Moves up to `most` of a flow, to the nearest hosts first. It comes from home, or if enough of the
// flow is away already, from a host that it has to leave.
fn Mover.move_out(self, edit routes: [Route], flow: Size, most: Size) -> Moved {
  claim result.amount <= most and is_step_out(old routes, routes, @leases, result.amount)

  goal = @goals[flow]
  var moved: Size = 0, has_freed_room = false
  for host in copy routes[flow].hosts {
    invariant moved <= most and is_step_out(old routes, routes, @leases, moved)

    missing = goal[host] - routes[flow].routed[host]
    if missing <= 0 { continue }
    unused = @leases[host].renewed - routes.sum(route => route.routed[host])
    amount = min(missing, min(unused, most - moved))
    if amount <= 0 { continue }

    spec before = routes
    away = routes[flow].away()
    routes[flow].raise(host, amount)
    spec raised = routes
    prove every site, lease in @leases {
      routed_to(raised, site) <= max(routed_to(old routes, site), lease.renewed)
    }

    routes[flow].withdraw_to(max(away, goal.sum()), goal)
    proof totals_are_no_more(routes, raised)
    proof moves_out_one_raise(old routes, before, routes, flow, host, amount)
    moved += amount
    if routes[flow].away() < away + amount { has_freed_room = true }
  }

  Moved { amount: moved, has_freed_room }
}

// Whether at most `amount` has moved to hosts, all of it into promised room, and none has come
// home.
pub spec fn is_step_out(before: [Route], after: [Route], leases: [Lease], amount: Int) -> Bool {
  are_same_ways(after, before)
    and moved_out(before, after) <= amount
    and routed_away(after) <= routed_away(before) + amount
    and (every flow, route in after { route.routed.sum() >= before[flow].routed.sum() })
    and every host, lease in leases {
      routed_to(after, host) <= max(routed_to(before, host), lease.renewed)
    }
}

proof fn steps_out_add_up(
  start: [Route],
  middle: [Route],
  end: [Route],
  leases: [Lease],
  first: Int,
  second: Int,
) {
  require is_step_out(start, middle, leases, first), is_step_out(middle, end, leases, second)
  claim is_step_out(start, end, leases, first + second)

  moves_out_in_two_parts(start, middle, end)
}

// Room for the traffic that's at the host, and for what's still to come.
pub fn room_wanted(routes: [Route], goals: [List<Size>], host: SiteId) -> Size {
  claim routed_to(routes, host) <= result <= routed_to(routes, host) + goals.sum(goal => goal.sum())

  var wanted: Size = 0
  for flow, route in routes {
    invariant 0 <= wanted - routed_to(routes[..flow], host) <= goals[..flow].sum(goal => goal.sum())

    wanted += max(route.routed[host], goals[flow][host])
  }

  wanted
}
