// A site's plan when some of its hosts are closing. No traffic moves to such a host, but what's
// there stays for as long as requests would be refused without it.
import ./planner { Room, Traffic }
import ./seating { Seating }

// The same as `planner.plan`, which takes a closing host to have no room, but with what stays
// there.
pub fn plan(traffic: [Traffic], room: Room) -> List<List<Size>> {
  if not traffic.any(each => uses_closing_host(each, room)) { return planner.plan(traffic, room) }

  staying = choose_staying(traffic, room)
  rest = List.filled_by(traffic.size, flow => {
    Traffic { ..traffic[flow], demand: traffic[flow].demand - staying[flow].sum() }
  })

  var goals = planner.plan(rest, room)
  for flow, amounts in staying {
    for host, amount in amounts { goals[flow][host] += amount }
  }

  goals
}

fn uses_closing_host(traffic: Traffic, room: Room) -> Bool {
  traffic.hosts.any(host => room.may_keep[host] > 0 and traffic.routed[host] > 0)
}

// Returns how much of each flow stays at each closing host. That's as little as lets the site serve
// all that it can, and where there's a choice, it's the least sensitive traffic.
fn choose_staying(traffic: [Traffic], room: Room) -> List<List<Size>> {
  var everywhere =
    List<Size>.filled_by(room.available.size, site => room.available[site] + room.may_keep[site])
  everywhere[room.home] = room.capacity
  var seating = Seating.new(traffic.map(each => [room.home] + each.hosts), everywhere)
  for flow, each in traffic {
    for host in each.hosts {
      if room.may_keep[host] > 0 { seating.limit(flow, host, each.routed[host]) }
    }

    _ = seating.seat(flow, each.demand)
  }

  for flow, each in traffic {
    for host in reverse each.hosts {
      if room.may_keep[host] > 0 { seating.vacate(flow, host) }
    }
  }

  seating.seated.map(amounts => {
    List<Size>.filled_by(amounts.size, site => if room.may_keep[site] > 0 {
      amounts[site]
    } else {
      0
    })
  })
}
