// What a site's plan adds for its urgent traffic.
import ./planner { Room, Traffic }
import ./seating { Seating }

// Returns the room that urgent traffic needs at each host where it has to take some, and 0 for the
// other sites. First it counts the home's capacity and all that's available, which includes the
// room of the site's own ordinary traffic. The plan gets the rest only once that's been promised.
pub fn room_needed(traffic: [Traffic], room: Room) -> List<Size> {
  claim result.size == room.available.size

  urgent = traffic.filter(each => each.is_urgent)
  if urgent.sum(each => each.demand) <= room.capacity { return List.filled(room.available.size, 0) }

  var everywhere = room.available
  everywhere[room.home] = room.capacity
  var seating = Seating.new(urgent.map(each => [room.home] + each.hosts), everywhere)
  refused = List<Size>.filled_by(urgent.size, flow => {
    urgent[flow].demand - seating.seat(flow, urgent[flow].demand)
  })

  for host, amount in room.takeable { seating.add_room(host, amount) }
  for flow, amount in refused { _ = seating.seat(flow, amount) }
  List.filled_by(everywhere.size, site => {
    seated = seating.seated.sum(amounts => amounts[site])
    if seated > everywhere[site] { seated } else { 0 }
  })
}
