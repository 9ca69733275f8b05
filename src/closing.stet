// A site's plan when some of its hosts are closing. No traffic moves to such a host, but what's
// there stays for as long as requests would be refused without it.
import ./planner { Room, Traffic }
import ./seating { Seating }

// The same as `planner.plan`, which takes a closing host to have no room, but with what stays
// there.
pub fn plan(traffic: [Traffic], room: Room) -> List<List<Size>> {
  // A site sheds no more than it's over its target, unless it has traffic at a closing host.
  claim if uses_open_hosts_only(traffic, room.may_keep) {
    result.sum(goal => goal.sum()) <= max(traffic.sum(each => each.demand) - room.target, 0)
  }

  if not uses_closing_host(traffic, room) { return planner.plan(traffic, room) }

  staying = choose_staying(traffic, room)
  rest = List.filled_by(traffic.size, flow => {
    Traffic { ..traffic[flow], demand: traffic[flow].demand - staying[flow].sum() }
  })

  var goals = planner.plan(rest, room)
  for flow, amounts in staying {
    for host, amount in amounts { goals[flow][host] += amount }
  }

  wait_for_room_at_home(edit goals, traffic, room)
  goals
}

pub spec fn uses_open_hosts_only(traffic: [Traffic], may_keep: [Size]) -> Bool {
  every host, amount in may_keep { amount == 0 or routed_at(traffic, host) == 0 }
}

pub spec fn routed_at(traffic: [Traffic], host: Int) -> Int {
  traffic.sum(each => each.routed.get(host) else 0)
}

fn uses_closing_host(traffic: [Traffic], room: Room) -> Bool {
  claim if result {
    any host, amount in room.may_keep { amount > 0 and routed_at(traffic, host) > 0 }
  }

  for host, amount in room.may_keep {
    if amount > 0 and traffic.sum(each => each.routed[host]) > 0 { return true }
  }

  false
}

// Returns how much of each flow stays at each closing host. That's as little as lets the site serve
// all that it can, and where there's a choice, it's the least sensitive traffic.
fn choose_staying(traffic: [Traffic], room: Room) -> List<List<Size>> {
  var everywhere =
    List<Size>.filled_by(room.available.size, site => room.available[site] + room.may_keep[site])
  everywhere[room.home] = room.capacity

  // Each flow is in the seating twice. Its second entry is for what has to stay, which can still
  // shift from one closing host to another.
  closing_hosts = traffic.map(each => each.hosts.filter(host => room.may_keep[host] > 0))
  choices = traffic.map(each => [room.home] + each.hosts) + closing_hosts
  var seating = Seating.new(choices, everywhere)
  for flow, each in traffic {
    for host in closing_hosts[flow] {
      seating.limit(flow, host, each.routed[host])
      seating.limit(traffic.size + flow, host, each.routed[host])
    }

    _ = seating.seat(flow, each.demand)
  }

  // The most sensitive traffic is the first to look for room elsewhere.
  for flow, hosts in closing_hosts {
    var amount: Size = 0
    for host in hosts { amount += seating.unseat(flow, host) }
    amount -= seating.seat(flow, amount)
    _ = seating.seat(traffic.size + flow, amount)
  }

  copy seating.seated[traffic.size..]
}

// A plan can count on room at home that isn't free yet, because other traffic or the site's guests
// have still to leave it. Until they have, that much more stays, the least sensitive first.
fn wait_for_room_at_home(edit goals: [List<Size>], traffic: [Traffic], room: Room) {
  // The load at home if all that's planned to come home did, and nothing left.
  var load = Int(room.guests)
  for flow, each in traffic {
    load += each.demand - min(each.routed.sum(), goals[flow].sum())
  }

  var unused = List.filled_by(room.may_keep.size, host => {
    room.may_keep[host] - goals.sum(goal => goal[host])
  })

  for flow, each in reverse traffic {
    var returning = each.returning(goals[flow])
    for host in each.hosts {
      could_stay = min(each.routed[host] - goals[flow][host], unused[host])
      amount = min(min(returning, could_stay), load - room.capacity)
      if amount <= 0 { continue }
      goals[flow][host] += amount
      unused[host] -= amount
      returning -= amount
      load -= amount
    }
  }
}
