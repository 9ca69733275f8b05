// A plan says where traffic should end up, but its moves don't all fit in one tick. This holds back
// what would come home before there's room for it, or before anything can use the room it leaves.
import ./footing { Footing, ends_class }
import ./policy { Policy }
import ./route { Route }
import ./router { Course, urgent_overflow }
import ./scenario { SiteId }

pub data Pace {
  // How much of each flow may not be taken back in this tick.
  stay_away: List<Size>,
  // Whether the room that a flow leaves at a host goes to those that have already had their turn.
  refills: Bool = false,
}

// `open` is the room that the site means to keep at each host, apart from what's about to go.
pub fn choose(routes: [Route], course: Course, open: [Size]) -> Pace {
  room = course.room
  var staying = List<Size>.filled_by(open.size, host => max(open[host], room.may_keep(host)))
  staying[room.home] = max(room.capacity_now - room.guests, 0)

  // Nothing can move to a host while the site is over its share of a coming guest limit. So it
  // gives up the rest early if that lets more sensitive traffic in, and only then.
  is_refusing = load_at_home(routes, course.demand) > staying[room.home]
  for host, share in open {
    if not is_refusing or room.is_closing(host) or room.may_keep(host) <= share { continue }
    if routes.sum(route => route.routed[host]) <= share { continue }
    staying[host] = share
    if not lets_sensitive_in(host, staying, routes, course) { staying[host] = room.may_keep(host) }
  }

  fastest_within(staying, routes, course)
}

// Tries the ticks until the host's old promises run out, as if nothing else changed. Returns
// whether a class that's now refused would get room there.
fn lets_sensitive_in(host: SiteId, room: [Size], routes: [Route], course: Course) -> Bool {
  if not is_awaited(host, routes, course.goals) { return false }

  others = List<SiteId>.filled_by(room.size, site => site).filter(site => site != host)
  var later = copy routes, goals = copy course.goals
  for _ in 0..course.leases[host].ticks_left {
    // It doesn't count on a calm, nor on the offers that further moves to other hosts would need.
    then = Course { ..course, goals, recent_needs: course.demand }
    next = fastest_within(room, later, then).tried(later, then)
    is_last = next == later or others.any(other => is_awaited(other, later, goals))
    later = next
    if is_last { break }
    goals = course.goals_from(later)
  }

  var gained = 0
  for flow, route in routes {
    gained += later[flow].routed[host] - route.routed[host]
    if not ends_class(routes, flow) or gained <= 0 { continue }
    fits = max(load_at_home(later[..flow + 1], course.demand), room[course.room.home])
    if load_at_home(routes[..flow + 1], course.demand) > fits { return true }
  }

  false
}

fn load_at_home(routes: [Route], demand: [Size]) -> Int {
  var load = 0
  for flow, route in routes { load += max(demand[flow] - route.away(), 0) }
  load
}

// Whether some flow has still to move to `host`.
fn is_awaited(host: SiteId, routes: [Route], goals: [List<Size>]) -> Bool {
  for flow, route in routes {
    if goals[flow][host] > route.routed[host] { return true }
  }

  false
}

// Returns the full pace if that does no harm, given the `room` that traffic could stay in.
// Otherwise each flow in turn, the least sensitive first, may come home as far as is harmless.
fn fastest_within(room: [Size], routes: [Route], course: Course) -> Pace {
  (home, step) = (course.room.home, course.policy.step)
  full = Pace { stay_away: List.filled(routes.size, 0) }
  away = List<Size>.filled_by(routes.size, flow => min(routes[flow].away(), course.demand[flow]))

  // Usually the home has room for all that could come back, or nothing is to leave its host.
  if course.demand.sum() - max(away.sum() - step, 0) <= room[home] { return full }
  leaving = List<Size>.filled_by(routes.size, flow => flow).reversed().filter(flow => {
    route = routes[flow]
    away[flow] > 0 and route.hosts.any(host => route.routed[host] > course.goals[flow][host])
  })

  if leaving.is_empty() { return full }
  footing = Footing.new(routes, course.demand, home, room)
  if footing.allows(full.tried(routes, course)) { return full }

  held_back = Pace { stay_away: away, refills: true }
  var pace = held_back
  for flow in leaving {
    // Often none may, which one try shows.
    if not footing.allows(pace.letting(flow, 1).tried(routes, course)) { continue }
    most = min(away[flow], step).partition_point(amount => {
      footing.allows(pace.letting(flow, amount + 1).tried(routes, course))
    })

    pace.stay_away[flow] -= most
  }

  if step >= room.size or pace.tried(routes, course) != routes { return pace }

  // Nothing can move, perhaps because a chain of moves through several hosts is longer than a step.
  // One request then goes ahead, and an ordinary one may be refused until the chain is complete.
  longer = Course { ..course, policy: Policy { ..course.policy, step: room.size } }
  overflow = urgent_overflow(routes, course.demand, room[home])
  for flow in leaving {
    one = held_back.letting(flow, 1)
    completed = one.tried(routes, longer)
    if completed == routes or not footing.allows(completed) { continue }
    if urgent_overflow(one.tried(routes, course), course.demand, room[home]) <= overflow {
      return one
    }
  }

  pace
}

fn Pace.letting(self, flow: Size, amount: Size) -> Pace {
  var faster = self
  faster.stay_away[flow] -= amount
  faster
}

// The routes as they'd be after a tick at this pace.
fn Pace.tried(self, routes: [Route], course: Course) -> List<Route> {
  var after = copy routes
  course.step_back(edit after, self)
  course.step_out(edit after, self)
  after
}
