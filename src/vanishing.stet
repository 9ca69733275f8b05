// A site's plan when some of its room is about to go, because a host is closing or its guest limit
// is about to fall. No traffic moves into that room, but what's there stays for as long as requests
// would be refused without it.
import ./planner { Room, Traffic }
import ./scenario { SiteId }
import ./seating { Seating }

// The same as `planner.plan`, which counts only the room that lasts, but with what stays in the
// rest.
pub fn plan(traffic: [Traffic], room: Room) -> List<List<Size>> {
  // A site sheds no more than it's over its target, unless it has traffic in vanishing room.
  claim if uses_lasting_room_only(traffic, room) {
    result.sum(goal => goal.sum()) <= max(traffic.sum(each => each.demand) - room.target, 0)
  }

  over_share = hosts_over_share(traffic, room)
  if over_share.is_empty() { return planner.plan(traffic, room) }

  may_stay = room_to_stay_in(hosts_to_stay_at(over_share, traffic, room), room)
  staying = choose_staying(traffic, room, may_stay)
  var rest = copy traffic, left = copy room
  for flow, amounts in staying {
    for host, amount in amounts {
      rest[flow].demand -= amount
      rest[flow].routed[host] -= amount
      left.available[host] = max(left.available[host] - amount, 0)
    }
  }

  var goals = planner.plan(rest, left)
  for flow, amounts in staying {
    for host, amount in amounts { goals[flow][host] += amount }
  }

  wait_for_room_at_home(edit goals, traffic, room, may_stay)
  goals
}

pub spec fn uses_lasting_room_only(traffic: [Traffic], room: Room) -> Bool {
  every host, available in room.available {
    room.may_keep(host) == 0 or routed_at(traffic, host) <= available
  }
}

pub spec fn routed_at(traffic: [Traffic], host: Int) -> Int {
  traffic.sum(each => each.routed.get(host) else 0)
}

// Returns the hosts that have more of the site's traffic than they'll have room for, and that let
// some of it stay until then.
fn hosts_over_share(traffic: [Traffic], room: Room) -> List<SiteId> {
  claim if uses_lasting_room_only(traffic, room) { result.is_empty() }

  var hosts = List<SiteId>()
  for host, available in room.available {
    if room.may_keep(host) > 0 and traffic.sum(each => each.routed[host]) > available {
      hosts.push(host)
    }
  }

  hosts
}

// Nothing can move to a host while the site is over its new share there. So this leaves out those
// hosts where a flow that would be refused could replace less sensitive traffic in the share.
fn hosts_to_stay_at(over_share: [SiteId], traffic: [Traffic], room: Room) -> List<SiteId> {
  var hosts = copy over_share
  if hosts.all(host => room.available[host] == 0) { return hosts }

  seating = seat_everywhere(traffic, room, room_to_stay_in(over_share, room))
  for flow, each in traffic {
    if seating.seated[flow].sum() == each.demand { continue }
    hosts.retain(host => {
      not each.hosts.has(host)
        or traffic[..flow + 1].sum(other => other.routed[host]) >= room.available[host]
    })
  }

  hosts
}

// Returns how much traffic may stay at each site, which is none unless it's one of `hosts`.
fn room_to_stay_in(hosts: [SiteId], room: Room) -> List<Size> {
  var may_stay = List<Size>.filled(room.available.size, 0)
  for host in hosts { may_stay[host] = room.may_keep(host) }
  may_stay
}

// Seats all that can be served. At a host where traffic `may_stay`, that's all the room there is,
// and no flow gets more of it than it has now.
fn seat_everywhere(traffic: [Traffic], room: Room, may_stay: [Size]) -> Seating {
  var everywhere = List<Size>.filled_by(may_stay.size, site => {
    if may_stay[site] > 0 { may_stay[site] } else { room.available[site] }
  })

  everywhere[room.home] = room.capacity

  // Each flow is in the seating twice. Its second entry is for what has to stay, which can still
  // shift from one such host to another.
  places = places_to_stay(traffic, may_stay)
  choices = traffic.map(each => [room.home] + each.hosts) + places
  var seating = Seating.new(choices, everywhere)
  for flow, each in traffic {
    for host in places[flow] {
      seating.limit(flow, host, each.routed[host])
      seating.limit(traffic.size + flow, host, each.routed[host])
    }

    _ = seating.seat(flow, each.demand)
  }

  seating
}

fn places_to_stay(traffic: [Traffic], may_stay: [Size]) -> List<List<SiteId>> {
  traffic.map(each => each.hosts.filter(host => may_stay[host] > 0))
}

// Returns how much of each flow stays in vanishing room. That's as little as lets the site serve
// all that it can, and where there's a choice, it's the least sensitive traffic.
fn choose_staying(traffic: [Traffic], room: Room, may_stay: [Size]) -> List<List<Size>> {
  var seating = seat_everywhere(traffic, room, may_stay)

  // The most sensitive traffic is the first to look for room elsewhere.
  for flow, hosts in places_to_stay(traffic, may_stay) {
    var amount: Size = 0
    for host in hosts { amount += seating.unseat(flow, host) }
    amount -= seating.seat(flow, amount)
    _ = seating.seat(traffic.size + flow, amount)
  }

  copy seating.seated[traffic.size..]
}

// A plan can count on room at home that isn't free yet, because other traffic or the site's guests
// have still to leave it. Until they have, that much more stays, the least sensitive first.
fn wait_for_room_at_home(
  edit goals: [List<Size>],
  traffic: [Traffic],
  room: Room,
  may_stay: [Size],
) {
  // The load at home if all that's planned to come home did, and nothing left.
  var load = Int(room.guests)
  for flow, each in traffic {
    load += each.demand - min(each.routed.sum(), goals[flow].sum())
  }

  var unused = List.filled_by(may_stay.size, host => may_stay[host] - goals.sum(goal => goal[host]))
  for flow, each in reverse traffic {
    var returning = each.returning(goals[flow])
    for host in each.hosts {
      could_stay = min(each.routed[host] - goals[flow][host], unused[host])
      amount = min(min(returning, could_stay), load - room.capacity)
      if amount <= 0 { continue }
      goals[flow][host] += amount
      unused[host] -= amount
      returning -= amount
      load -= amount
    }
  }
}
