// A site's rules for its own traffic. In each tick it makes a plan (stages.stet), chooses what to
// hold back (holdback.stet), moves a step toward the plan (moves.stet), and asks for room.
import ./holdback
import ./messages { Request }
import ./moves {
  Lease, Mover, drop_unpromised, drop_unused, hosts_have_room, room_wanted, unpromised,
}
import ./planner { Room }
import ./policy { Policy }
import ./recent { Recent }
import ./route { Route }
import ./scenario { Flow, Tick }
import ./stages
import ./steps {
  are_same_ways, came_home, left_hosts, moved_out, moves_add_up, routed_away, routed_to,
  totals_are_no_more,
}
import ./urgent
import ./vanishing

pub type Router {
  pub readonly policy: Policy,
  // The most delay-sensitive first.
  pub readonly routes: List<Route>,
  // How much of each flow the latest plans have had away from home.
  needs: List<Recent>,
  // The room that its urgent traffic last needed at each site where it asked to take some.
  taking: List<Size> = [],
}

// `flows` is in order of class, the most delay-sensitive first.
pub fn Router.new(policy: Policy, flows: [Frozen<Flow>]) -> Router {
  claim result.policy == policy and result.routes.size == flows.size
  claim every index, route in result.routes {
    route.flow == flows[index] and every amount in route.routed { amount == 0 }
  }

  Router {
    policy,
    routes: flows.map(flow => Route.new(flow)),
    needs: List.filled(flows.size, Recent.new(policy.calm_ticks)),
  }
}

// How much urgent traffic is routed to each site.
pub fn Router.urgent_routed(self, site_count: Size) -> List<Size> {
  var routed = List<Size>.filled(site_count, 0)
  for route in @routes {
    if not route.flow.is_urgent { continue }
    for host in route.hosts { routed[host] += route.routed[host] }
  }

  routed
}

// Takes one tick's steps, given each flow's demand and each site's lease. Returns a request for
// each site, which lasts until `until`.
pub fn Router.steer(
  edit self,
  demand: [Size],
  room: Room,
  leases: [Lease],
  until: Tick,
) -> List<Request> {
  require demand.size == @routes.size

  // No host is sent more than it has promised.
  claim every host, lease in leases { routed_to(@routes, host) <= lease.held }

  // It asks to keep all the room that it uses.
  claim result.size == leases.size
    and every host, request in result { request.wanted >= routed_to(@routes, host) }

  // The traffic that's routed away grows by at most a step.
  claim routed_away(@routes) <= routed_away(old @routes) + @policy.step

  // At most a step moves to hosts, whether it's from home or from other hosts.
  claim moved_out(old @routes, @routes) <= @policy.step

  // Apart from traffic whose promise has run out, at most a step comes home. No more leaves its
  // hosts than that step and the one that moves to other hosts.
  claim came_home(old @routes, @routes, demand) <= @policy.step + unpromised(old @routes, leases)
  claim left_hosts(old @routes, @routes, demand)
    <= 2 * @policy.step + unpromised(old @routes, leases)

  // While no host is short of room, traffic comes home in the smaller steps.
  claim if hosts_have_room(old @routes, room.available, max(demand.sum() - room.target, 0)) {
    came_home(old @routes, @routes, demand) <= @policy.return_step + unpromised(old @routes, leases)
  }

  claim @policy == old @policy and are_same_ways(@routes, old @routes)

  drop_unpromised(edit @routes, leases)
  spec promised = @routes

  traffic = stages.traffic_of(@routes, demand)
  prove traffic.sum(each => each.demand) == demand.sum()
  plan = stages.plan(traffic, room)
  for flow, amount in plan.needed_away { @needs[flow].record(amount) }
  recent_needs = @needs.map(need => need.highest())

  drop_unused(edit @routes, plan.goals, recent_needs, demand)
  spec used = @routes
  proof totals_are_no_more(used, old @routes)

  mover = Mover { goals: plan.goals_for_now, recent_needs, demand, room, leases, policy: @policy }
  held_back = holdback.choose(@routes, mover, stages.room_to_keep(traffic, room))

  spec excess = max(demand.sum() - room.target, 0)
  prove if hosts_have_room(old @routes, room.available, excess) {
    hosts_have_room(used, room.available, plan.goals_for_now.sum(goal => goal.sum()))
  } by {
    prove every host, amount in room.available {
      vanishing.routed_at(traffic, host) == routed_to(promised, host) <= amount
    }
  }

  mover.step_back(edit @routes, held_back)
  proof totals_are_no_more(@routes, promised)
  spec kept = @routes
  mover.step_out(edit @routes, held_back)
  proof moves_add_up(old @routes, promised, used, kept, @routes, demand)

  planned = urgent_room_wanted(@routes, plan.goals, leases.size)
  need = urgent.need(traffic, room, @taking)
  @taking = need.room
  List.filled_by(leases.size, host => {
    more = max(need.room[host] - planned[host], 0)
    wanted = room_wanted(@routes, plan.goals, host) + more
    Request {
      wanted,
      until,
      urgent: planned[host] + more,
      needed: need.room[host],
      is_short: need.is_short[host],
    }
  })
}

// The room that urgent traffic wants at each site. Flows that change places count once, or
// they'd claim room that the site's ordinary traffic has to give up.
fn urgent_room_wanted(routes: [Route], goals: [List<Size>], site_count: Size) -> List<Size> {
  var routed = List<Size>.filled(site_count, 0), planned = copy routed
  for flow, route in routes {
    if not route.flow.is_urgent { continue }
    for host in route.hosts {
      routed[host] += route.routed[host]
      planned[host] += goals[flow][host]
    }
  }

  List.filled_by(site_count, host => max(routed[host], planned[host]))
}
