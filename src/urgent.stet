// How much room a site has to take from other sites' ordinary traffic, for its urgent traffic.
import ./planner { Room, Traffic }
import ./seating { Seating }

// Each list has an entry for each site.
pub data Need {
  // All the room that urgent traffic needs at a host where it has to take some, or else 0.
  room: List<Size>,
  // Whether requests would still be refused that more room there would serve.
  is_short: List<Bool>,
}

// Works out what to take. First it counts the home's capacity and all that's available, which
// includes the room of the site's own ordinary traffic. The plan gets the rest once it's promised.
// `asked` is the room that it needed in the tick before.
pub fn need(traffic: [Traffic], room: Room, asked: [Size] = []) -> Need {
  site_count = room.available.size
  var found = Need { room: List.filled(site_count, 0), is_short: List.filled(site_count, false) }
  urgent = traffic.filter(each => each.is_urgent)
  if urgent.sum(each => each.demand) <= room.capacity { return found }

  var everywhere = room.available
  everywhere[room.home] = room.capacity
  var seating = Seating.new(urgent.map(each => [room.home] + each.hosts), everywhere)
  var refused = List<Size>.filled_by(urgent.size, flow => {
    urgent[flow].demand - seating.seat(flow, urgent[flow].demand)
  })

  // What it's already waiting for comes next, since a change of host would start the wait again.
  var takeable = room.takeable
  for host, amount in asked {
    awaited = min(max(amount - everywhere[host], 0), takeable[host])
    seating.add_room(host, awaited)
    takeable[host] -= awaited
  }

  for flow in 0..urgent.size { refused[flow] -= seating.seat(flow, refused[flow]) }
  for host, amount in takeable { seating.add_room(host, amount) }
  for flow in 0..urgent.size { refused[flow] -= seating.seat(flow, refused[flow]) }
  for site, had in everywhere {
    seated = seating.seated.sum(amounts => amounts[site])
    if seated > had { found.room[site] = seated }
  }

  if refused.sum() == 0 { return found }

  // A flow that's served at home could leave, to make room there.
  for flow, each in urgent {
    if refused[flow] == 0 and seating.seated[flow][room.home] == 0 { continue }
    for host in each.hosts { found.is_short[host] = true }
  }

  found
}
