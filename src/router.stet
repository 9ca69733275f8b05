// A site's rules for its own traffic: how it moves toward the plan, a step at a time.
import ./vanishing
import ./messages { Request }
import ./pace { Pace }
import ./planner { Room, Traffic }
import ./policy { Policy }
import ./recent { Recent }
import ./route { Route }
import ./scenario { Flow, SiteId, Tick }
import ./stages
import ./steps {
  are_same_ways, came_home, is_no_more_than, keeps_used_room, left_hosts, moved_out, moves_add_up,
  moves_out_one_raise, routed_away, routed_to, totals_are_no_more,
}
import ./urgent

pub type Router {
  pub readonly policy: Policy,
  // The most delay-sensitive first.
  pub readonly routes: List<Route>,
  // How much of each flow the latest plans have had away from home.
  needs: List<Recent>,
  // The room that its urgent traffic last needed at each site where it asked to take some.
  taking: List<Size> = [],
}

// What a host has promised this site.
pub data Lease {
  // The largest promise that hasn't run out. Traffic may stay in this much room.
  held: Size,
  // The newest promise. Traffic only moves into this much, since the rest is about to run out.
  renewed: Size,
  // How many ticks, from this one, more than `renewed` is still held for.
  ticks_left: Size = 0,
} where renewed <= held

// `flows` is in order of class, the most delay-sensitive first.
pub fn Router.new(policy: Policy, flows: [Frozen<Flow>]) -> Router {
  claim result.policy == policy and result.routes.size == flows.size
  claim every index, route in result.routes {
    route.flow == flows[index] and every amount in route.routed { amount == 0 }
  }

  Router {
    policy,
    routes: flows.map(flow => Route.new(flow)),
    needs: List.filled(flows.size, Recent.new(policy.calm_ticks)),
  }
}

// How much urgent traffic is routed to each site.
pub fn Router.urgent_routed(self, site_count: Size) -> List<Size> {
  var routed = List<Size>.filled(site_count, 0)
  for route in @routes {
    if not route.flow.is_urgent { continue }
    for host in route.hosts { routed[host] += route.routed[host] }
  }

  routed
}

// Takes one tick's steps, given each flow's demand and each site's lease. Returns a request for
// each site, which lasts until `until`.
pub fn Router.steer(
  edit self,
  demand: [Size],
  room: Room,
  leases: [Lease],
  until: Tick,
) -> List<Request> {
  require demand.size == @routes.size

  // No host is sent more than it has promised.
  claim every host, lease in leases { routed_to(@routes, host) <= lease.held }

  // It asks to keep all the room that it uses.
  claim result.size == leases.size
    and every host, request in result { request.wanted >= routed_to(@routes, host) }

  // The traffic that's routed away grows by at most a step.
  claim routed_away(@routes) <= routed_away(old @routes) + @policy.step

  // At most a step moves to hosts, whether it's from home or from other hosts.
  claim moved_out(old @routes, @routes) <= @policy.step

  // Apart from traffic whose promise has run out, at most a step comes home. No more leaves its
  // hosts than that step and the one that moves to other hosts.
  claim came_home(old @routes, @routes, demand) <= @policy.step + unpromised(old @routes, leases)
  claim left_hosts(old @routes, @routes, demand)
    <= 2 * @policy.step + unpromised(old @routes, leases)

  // While no host is short of room, traffic comes home in the smaller steps.
  claim if hosts_have_room(old @routes, room.available, max(demand.sum() - room.target, 0)) {
    came_home(old @routes, @routes, demand) <= @policy.return_step + unpromised(old @routes, leases)
  }

  claim @policy == old @policy and are_same_ways(@routes, old @routes)

  drop_unpromised(edit @routes, leases)
  spec promised = @routes

  traffic = traffic_of(@routes, demand)
  prove traffic.sum(each => each.demand) == demand.sum()
  plan = stages.plan(traffic, room)
  for flow, amount in plan.needed_away { @needs[flow].record(amount) }
  recent_needs = @needs.map(need => need.highest())

  drop_unused(edit @routes, plan.goals, recent_needs, demand)
  spec used = @routes
  proof totals_are_no_more(used, old @routes)

  course = Course { goals: plan.goals_for_now, recent_needs, demand, room, leases, policy: @policy }
  chosen = pace.choose(@routes, course, stages.room_to_keep(traffic, room))

  spec excess = max(demand.sum() - room.target, 0)
  prove if hosts_have_room(old @routes, room.available, excess) {
    hosts_have_room(used, room.available, plan.goals_for_now.sum(goal => goal.sum()))
  } by {
    prove every host, amount in room.available { amount > 0 or routed_to(promised, host) == 0 }
    prove every host, amount in room.available {
      vanishing.routed_at(traffic, host) == routed_to(promised, host) <= amount
    }
  }

  course.step_back(edit @routes, chosen)
  proof totals_are_no_more(@routes, promised)
  spec kept = @routes
  course.step_out(edit @routes, chosen)
  proof moves_add_up(old @routes, promised, used, kept, @routes, demand)

  planned = urgent_room_wanted(@routes, plan.goals, leases.size)
  need = urgent.need(traffic, room, @taking)
  @taking = need.room
  List.filled_by(leases.size, host => {
    more = max(need.room[host] - planned[host], 0)
    wanted = room_wanted(@routes, plan.goals, host) + more
    Request {
      wanted,
      until,
      urgent: planned[host] + more,
      needed: need.room[host],
      is_short: need.is_short[host],
    }
  })
}

fn traffic_of(routes: [Route], demand: [Size]) -> List<Traffic> {
  List.filled_by(routes.size, flow => {
    route = routes[flow]
    Traffic {
      demand: demand[flow],
      hosts: route.hosts,
      routed: route.routed,
      is_urgent: route.flow.is_urgent,
    }
  })
}

// What a tick's steps go by. The first three lists have an entry for each flow.
pub data Course {
  goals: [List<Size>],
  recent_needs: [Size],
  demand: [Size],
  room: read Room,
  leases: [Lease],
  policy: Policy,
}

// The goals that a later tick would have, if only the routes had changed.
pub fn Course.goals_from(self, routes: [Route]) -> List<List<Size>> {
  stages.plan(traffic_of(routes, @demand), @room).goals_for_now
}

pub fn Course.step_back(self, edit routes: [Route], pace: Pace) {
  claim is_no_more_than(routes, old routes)
  claim routed_away(routes) >= routed_away(old routes) - @policy.step
  claim if hosts_have_room(old routes, @room.available, @goals.sum(goal => goal.sum())) {
    routed_away(routes) >= routed_away(old routes) - @policy.return_step
  }

  step_left = make_way(edit routes, @goals, @demand, @room, pace.stay_away, @policy.step)

  // The rest comes home only if it hasn't had to be away in any recent tick.
  keep = List<Size>.filled_by(routes.size, flow => max(@recent_needs[flow], pace.stay_away[flow]))
  bring_home(edit routes, @goals, keep, min(@policy.return_step, step_left))
}

pub fn Course.step_out(self, edit routes: [Route], pace: Pace) {
  overflow = urgent_overflow(routes, @demand, @room.capacity_now)
  move_out(edit routes, @goals, @leases, overflow, @policy.step, pace.refills)
}

// Whether each host that's in use has room for what's routed there, and for `more`.
pub spec fn hosts_have_room(routes: [Route], available: [Size], more: Int) -> Bool {
  every host, room in available {
    routed_to(routes, host) == 0 or routed_to(routes, host) + more <= room
  }
}

// How much is routed to hosts beyond what their promises still cover.
pub spec fn unpromised(routes: [Route], leases: [Lease]) -> Int {
  range_list(0, leases.size).sum(host => max(routed_to(routes, host) - leases[host].held, 0))
}

// Traffic whose promise has run out comes home at once, the least sensitive first. This is the one
// move that has no step limit, since the host may have lent that room to someone else.
fn drop_unpromised(edit routes: [Route], leases: [Lease]) {
  claim is_no_more_than(routes, old routes)
  claim every host, lease in leases { routed_to(routes, host) <= lease.held }
  claim routed_away(routes) == routed_away(old routes) - unpromised(old routes, leases)

  for host, lease in leases {
    invariant routed_away(routes)
      == routed_away(old routes) - unpromised(old routes, leases[..host])
    invariant every later in host..leases.size {
      routed_to(routes, later) == routed_to(old routes, later)
    }

    spec before = routes
    var excess = routes.sum(route => route.routed[host]) - lease.held
    for flow in reverse 0..routes.size {
      invariant is_no_more_than(routes, before)
      invariant excess == routed_to(routes, host) - lease.held
      invariant routed_away(before) - routed_away(routes)
        == routed_to(before, host) - routed_to(routes, host)
      invariant excess >= min(routed_to(before, host) - lease.held, 0)
      invariant excess <= 0 or every done in flow..routes.size { routes[done].routed[host] == 0 }

      if excess <= 0 { break }
      amount = min(excess, routes[flow].routed[host])
      routes[flow].lower(host, amount)
      excess -= amount
    }
  }
}

// Gives up room that has no requests to fill it, and hasn't been needed lately. No traffic moves.
fn drop_unused(edit routes: [Route], goals: [List<Size>], recent_needs: [Size], demand: [Size]) {
  require goals.size == routes.size
  claim is_no_more_than(routes, old routes)
  claim every flow, route in routes {
    keeps_used_room(route, (old routes)[flow], demand.get(flow) else 0)
  }

  for flow, goal in goals {
    routes[flow].withdraw_unused(demand[flow], recent_needs[flow], goal)
  }
}

// Where a host can't hold both what's there and what's planned for it, takes back traffic that the
// plan has at home, without waiting for calm. Requests come home only if the host or a more
// sensitive flow needs their room, since swapping them for less sensitive ones would serve no more.
// Each flow keeps at least `stay_away` of its route. Returns what's left of `step`.
fn make_way(
  edit routes: [Route],
  goals: [List<Size>],
  demand: [Size],
  room: Room,
  stay_away: [Size],
  step: Size,
) -> Size {
  claim is_no_more_than(routes, old routes)
  claim result <= step and routed_away(routes) == routed_away(old routes) - (step - result)
  claim if hosts_have_room(old routes, room.available, goals.sum(goal => goal.sum())) {
    result == step
  }

  var left = step, overflow = urgent_overflow(routes, demand, room.capacity_now)
  if routes.all(route => route.away() == 0) { return left }
  spec all_have_room = hosts_have_room(routes, room.available, goals.sum(goal => goal.sum()))
  for host, available in room.available {
    // If every host has room, nothing is taken back.
    invariant if all_have_room { left == step and routes == old routes }

    var crowding = room_wanted(routes, goals, host) - available
    prove if all_have_room and crowding > 0 { routed_to(routes, host) == 0 }
    var less_sensitive_waiting = 0
    var urgent_waiting = if crowding > 0 {
      min(overflow, urgent_to_come(routes, goals, host))
    } else {
      0
    }

    for flow, goal in reverse goals {
      invariant routed_away(routes) - left == routed_away(old routes) - step
      invariant is_no_more_than(routes, old routes)
      invariant if all_have_room and crowding > 0 { routed_to(routes, host) == 0 }

      // A host can only look crowded then if nothing is routed to it.
      invariant if all_have_room { left == step and routes == old routes }

      if crowding <= 0 { break }
      prove if all_have_room { routed_to(routes, host) == 0 }
      surplus = routes[flow].routed[host] - goal[host]
      if surplus <= 0 {
        less_sensitive_waiting -= surplus
        continue
      }

      // A flow goes from host to host only once all that's planned has left home. Urgent traffic
      // that should move first doesn't wait for that.
      away = routes[flow].away()
      is_in_the_way = not routes[flow].flow.is_urgent and away < goal.sum()
      unplanned = min(surplus, if is_in_the_way { urgent_waiting } else { away - goal.sum() })
      empty = away - demand[flow]
      to_give_up = min(unplanned, max(crowding - less_sensitive_waiting, empty))
      amount = min(min(to_give_up, away - stay_away[flow]), min(crowding, left))
      if amount > 0 {
        routes[flow].lower(host, amount)
        crowding -= amount
        left -= amount
        if is_in_the_way {
          urgent_waiting -= amount
          overflow -= amount
        }
      }
    }
  }

  left
}

// How much urgent traffic is planned for a host, and isn't there yet.
fn urgent_to_come(routes: [Route], goals: [List<Size>], host: SiteId) -> Size {
  var to_come: Size = 0
  for flow, route in routes {
    if route.flow.is_urgent { to_come += max(goals[flow][host] - route.routed[host], 0) }
  }

  to_come
}

// Brings home what's planned to, the most sensitive first, down to what each flow has to `keep`
// away.
fn bring_home(edit routes: [Route], goals: [List<Size>], keep: [Size], step: Size) {
  claim is_no_more_than(routes, old routes)
  claim routed_away(routes) >= routed_away(old routes) - step

  var left = step
  for flow, goal in goals {
    invariant routed_away(routes) - left == routed_away(old routes) - step

    away = routes[flow].away()
    routes[flow].withdraw_to(max(keep[flow], away - left), goal)
    left -= away - routes[flow].away()
  }
}

// How far the urgent requests at home exceed its capacity.
pub fn urgent_overflow(routes: [Route], demand: [Size], capacity: Size) -> Size {
  var at_home = 0
  for flow, route in routes {
    if route.flow.is_urgent { at_home += max(demand[flow] - route.away(), 0) }
  }

  max(at_home - capacity, 0)
}

// Moves traffic into promised room. It comes from home, or if enough of its flow is away already,
// from a host that it has to leave. Up to `overflow` of urgent traffic leaves home first, the most
// sensitive first. Then every flow has a turn, the least sensitive first. With `refills`, the turns
// start again whenever a flow leaves room at a host.
fn move_out(
  edit routes: [Route],
  goals: [List<Size>],
  leases: [Lease],
  overflow: Size,
  step: Size,
  refills: Bool,
) {
  claim routed_away(routes) <= routed_away(old routes) + step
  claim are_same_ways(routes, old routes) and moved_out(old routes, routes) <= step
  claim every flow, route in routes { route.routed.sum() >= (old routes)[flow].routed.sum() }
  claim every host, lease in leases {
    routed_to(routes, host) <= max(routed_to(old routes, host), lease.renewed)
  }

  flows = List<Size>.filled_by(routes.size, flow => flow)
  first = flows.filter(flow => routes[flow].flow.is_urgent)
  order = first + flows.reversed()
  var left = step, overflow_left = overflow, turn: Size = 0
  while turn < order.size {
    invariant routed_away(routes) + left <= routed_away(old routes) + step
    invariant are_same_ways(routes, old routes) and moved_out(old routes, routes) + left <= step
    invariant every at, route in routes { route.routed.sum() >= (old routes)[at].routed.sum() }
    invariant every site, lease in leases {
      routed_to(routes, site) <= max(routed_to(old routes, site), lease.renewed)
    }

    flow = order[turn]
    goal = goals[flow]
    is_first = turn < first.size
    turn += 1
    for host in copy routes[flow].hosts {
      invariant routed_away(routes) + left <= routed_away(old routes) + step
      invariant are_same_ways(routes, old routes) and moved_out(old routes, routes) + left <= step
      invariant every at, route in routes { route.routed.sum() >= (old routes)[at].routed.sum() }
      invariant every site, lease in leases {
        routed_to(routes, site) <= max(routed_to(old routes, site), lease.renewed)
      }

      missing = goal[host] - routes[flow].routed[host]
      if missing <= 0 { continue }
      unused = leases[host].renewed - routes.sum(route => route.routed[host])
      away = routes[flow].away()
      most = if is_first { min(left, min(overflow_left, goal.sum() - away)) } else { left }
      amount = min(missing, min(unused, most))
      if amount <= 0 { continue }

      spec before = routes
      routes[flow].raise(host, amount)
      spec raised = routes
      prove every site, lease in leases {
        routed_to(raised, site) <= max(routed_to(old routes, site), lease.renewed)
      }

      routes[flow].withdraw_to(max(away, goal.sum()), goal)
      proof totals_are_no_more(routes, raised)
      proof moves_out_one_raise(old routes, before, routes, flow, host, amount)
      left -= amount
      if is_first { overflow_left -= amount }
      if refills and routes[flow].away() < away + amount { turn = 0 }
    }
  }
}

// Room for the traffic that's at the host, and for what's still to come.
fn room_wanted(routes: [Route], goals: [List<Size>], host: SiteId) -> Size {
  claim routed_to(routes, host) <= result <= routed_to(routes, host) + goals.sum(goal => goal.sum())

  var wanted: Size = 0
  for flow, route in routes {
    invariant 0 <= wanted - routed_to(routes[..flow], host) <= goals[..flow].sum(goal => goal.sum())

    wanted += max(route.routed[host], goals[flow][host])
  }

  wanted
}

// The part of that which is for urgent traffic, at each site. Flows that change places count once,
// or they'd claim room that the site's ordinary traffic has to give up.
fn urgent_room_wanted(routes: [Route], goals: [List<Size>], site_count: Size) -> List<Size> {
  var routed = List<Size>.filled(site_count, 0), planned = copy routed
  for flow, route in routes {
    if not route.flow.is_urgent { continue }
    for host in route.hosts {
      routed[host] += route.routed[host]
      planned[host] += goals[flow][host]
    }
  }

  List.filled_by(site_count, host => max(routed[host], planned[host]))
}
