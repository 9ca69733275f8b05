// A site's plan when some of its hosts are closing. No traffic moves to such a host, but what's
// there stays for as long as requests would be refused without it. So does traffic that's over
// a host's coming guest limit.
import ./planner { Room, Traffic }
import ./scenario { SiteId }
import ./seating { Seating }

// The same as `planner.plan`, which takes a closing host to have no room, but with what stays
// there.
pub fn plan(traffic: [Traffic], room: Room) -> List<List<Size>> {
  // A site sheds no more than it's over its target, unless it has traffic in room that's closing.
  claim if uses_open_room_only(traffic, room) {
    result.sum(goal => goal.sum()) <= max(traffic.sum(each => each.demand) - room.target, 0)
  }

  limited = hosts_over_limit(traffic, room)
  if limited.is_empty() and not uses_closing_host(traffic, room) {
    return planner.plan(traffic, room)
  }

  closing = as_closing(room, hosts_to_stay_at(limited, traffic, room))
  staying = choose_staying(traffic, closing)
  var rest = copy traffic, left = copy room
  for flow, amounts in staying {
    for host, amount in amounts {
      rest[flow].demand -= amount
      rest[flow].routed[host] -= amount
      left.available[host] = max(left.available[host] - amount, 0)
    }
  }

  var goals = planner.plan(rest, left)
  for flow, amounts in staying {
    for host, amount in amounts { goals[flow][host] += amount }
  }

  wait_for_room_at_home(edit goals, traffic, closing)
  goals
}

pub spec fn uses_open_room_only(traffic: [Traffic], room: Room) -> Bool {
  (every host, amount in room.may_keep { amount == 0 or routed_at(traffic, host) == 0 })
    and every host, available in room.available {
      room.grace.get(host) == 0 or routed_at(traffic, host) <= available
    }
}

pub spec fn routed_at(traffic: [Traffic], host: Int) -> Int {
  traffic.sum(each => each.routed.get(host) else 0)
}

fn uses_closing_host(traffic: [Traffic], room: Room) -> Bool {
  claim if result {
    any host, amount in room.may_keep { amount > 0 and routed_at(traffic, host) > 0 }
  }

  for host, amount in room.may_keep {
    if amount > 0 and traffic.sum(each => each.routed[host]) > 0 { return true }
  }

  false
}

// Returns the hosts that have more of the site's traffic than a coming guest limit leaves room for.
fn hosts_over_limit(traffic: [Traffic], room: Room) -> List<SiteId> {
  claim if uses_open_room_only(traffic, room) { result.is_empty() }

  var hosts = List<SiteId>()
  for host, available in room.available {
    if room.grace[host] > 0 and traffic.sum(each => each.routed[host]) > available {
      hosts.push(host)
    }
  }

  hosts
}

// Nothing can move to a host while the site is over its new share there. So this leaves out those
// of the `limited` hosts where a flow that would be refused could replace less sensitive traffic.
fn hosts_to_stay_at(limited: [SiteId], traffic: [Traffic], room: Room) -> List<SiteId> {
  if limited.is_empty() { return [] }

  seating = seat_everywhere(traffic, as_closing(room, limited))
  var hosts = copy limited
  for flow, each in traffic {
    if seating.seated[flow].sum() == each.demand { continue }
    hosts.retain(host => {
      not each.hosts.has(host)
        or traffic[..flow + 1].sum(other => other.routed[host]) >= room.available[host]
    })
  }

  hosts
}

// The room that there would be if `hosts` were closing, and not just lowering their guest limits.
fn as_closing(take room: Room, hosts: [SiteId]) -> Room {
  for host in hosts {
    room.available[host] = 0
    room.may_keep[host] = room.grace[host]
  }

  room
}

// Seats all that can be served, with no more of a flow at a closing host than is there now.
fn seat_everywhere(traffic: [Traffic], room: Room) -> Seating {
  var everywhere =
    List<Size>.filled_by(room.available.size, site => room.available[site] + room.may_keep[site])
  everywhere[room.home] = room.capacity

  // Each flow is in the seating twice. Its second entry is for what has to stay, which can still
  // shift from one closing host to another.
  closing_hosts = closing_hosts_of(traffic, room)
  choices = traffic.map(each => [room.home] + each.hosts) + closing_hosts
  var seating = Seating.new(choices, everywhere)
  for flow, each in traffic {
    for host in closing_hosts[flow] {
      seating.limit(flow, host, each.routed[host])
      seating.limit(traffic.size + flow, host, each.routed[host])
    }

    _ = seating.seat(flow, each.demand)
  }

  seating
}

fn closing_hosts_of(traffic: [Traffic], room: Room) -> List<List<SiteId>> {
  traffic.map(each => each.hosts.filter(host => room.may_keep[host] > 0))
}

// Returns how much of each flow stays at each closing host. That's as little as lets the site serve
// all that it can, and where there's a choice, it's the least sensitive traffic.
fn choose_staying(traffic: [Traffic], room: Room) -> List<List<Size>> {
  var seating = seat_everywhere(traffic, room)

  // The most sensitive traffic is the first to look for room elsewhere.
  for flow, hosts in closing_hosts_of(traffic, room) {
    var amount: Size = 0
    for host in hosts { amount += seating.unseat(flow, host) }
    amount -= seating.seat(flow, amount)
    _ = seating.seat(traffic.size + flow, amount)
  }

  copy seating.seated[traffic.size..]
}

// A plan can count on room at home that isn't free yet, because other traffic or the site's guests
// have still to leave it. Until they have, that much more stays, the least sensitive first.
fn wait_for_room_at_home(edit goals: [List<Size>], traffic: [Traffic], room: Room) {
  // The load at home if all that's planned to come home did, and nothing left.
  var load = Int(room.guests)
  for flow, each in traffic {
    load += each.demand - min(each.routed.sum(), goals[flow].sum())
  }

  var unused = List.filled_by(room.may_keep.size, host => {
    room.may_keep[host] - goals.sum(goal => goal[host])
  })

  for flow, each in reverse traffic {
    var returning = each.returning(goals[flow])
    for host in each.hosts {
      could_stay = min(each.routed[host] - goals[flow][host], unused[host])
      amount = min(min(returning, could_stay), load - room.capacity)
      if amount <= 0 { continue }
      goals[flow][host] += amount
      unused[host] -= amount
      returning -= amount
      load -= amount
    }
  }
}
