// What a site's plan adds for its urgent traffic.
import ./planner { Room, Traffic }
import ./scenario { SiteId }
import ./seating { Seating }

// Returns the room that urgent traffic needs at each host where it has to take some, and 0 for the
// other sites. First it counts the home's capacity and all that's available, which includes the
// room of the site's own ordinary traffic. The plan gets the rest only once that's been promised.
pub fn room_needed(traffic: [Traffic], room: Room) -> List<Size> {
  claim result.size == room.available.size

  urgent = traffic.filter(each => each.is_urgent)
  if urgent.sum(each => each.demand) <= room.capacity { return List.filled(room.available.size, 0) }

  var everywhere = room.available
  everywhere[room.home] = room.capacity
  var seating = Seating.new(urgent.map(each => [room.home] + each.hosts), everywhere)
  refused = List<Size>.filled_by(urgent.size, flow => {
    urgent[flow].demand - seating.seat(flow, urgent[flow].demand)
  })

  for host, amount in room.takeable { seating.add_room(host, amount) }
  for flow, amount in refused { _ = seating.seat(flow, amount) }
  List.filled_by(everywhere.size, site => {
    seated = seating.seated.sum(amounts => amounts[site])
    if seated > everywhere[site] { seated } else { 0 }
  })
}

// A plan would sooner have urgent traffic at home than ordinary traffic. But where a host has cut
// this site's room, it's the ordinary traffic that leaves, so urgent traffic keeps its place there.
pub fn keep_at_cut_hosts(edit goals: [List<Size>], traffic: [Traffic], room: Room) {
  claim goals.sum(goal => goal.sum()) == (old goals).sum(goal => goal.sum())

  for flow, each in traffic {
    if not each.is_urgent { continue }
    var returning = each.returning(goals[flow])
    for host in each.hosts {
      if returning <= 0 { break }
      is_cut = 0 < room.available[host] < traffic.sum(other => other.routed[host])
      if not is_cut { continue }
      for other in reverse 0..traffic.size {
        leaving = min(returning, each.routed[host] - goals[flow][host])
        amount = min(leaving, goals[other][host])
        if traffic[other].is_urgent or amount <= 0 { continue }
        goals[other][host] -= amount
        goals[flow][host] += amount
        returning -= amount
      }
    }
  }
}

// A plan would leave urgent traffic at a closing host, and send ordinary traffic from home to the
// room that was taken for it. So urgent traffic that won't fit at home gets that room instead.
pub fn leave_closing_hosts(edit goals: [List<Size>], traffic: [Traffic], room: Room) {
  claim goals.sum(goal => goal.sum()) <= (old goals).sum(goal => goal.sum())

  var homeless = -room.capacity
  for flow, each in traffic {
    if not each.is_urgent { continue }
    homeless += each.demand - each.hosts.sum(host => {
      if room.available[host] > 0 { goals[flow][host] } else { 0 }
    })
  }

  for flow, each in traffic {
    if not each.is_urgent or homeless <= 0 { continue }

    // If the plan brings some of this flow home, what left the closing host would go there.
    if each.returning(goals[flow]) > 0 { continue }
    for closing in each.hosts {
      if room.may_keep[closing] == 0 { continue }
      for host in each.hosts {
        amount = hold_back_ordinary(edit goals, traffic, host, min(goals[flow][closing], homeless))
        goals[flow][closing] -= amount
        goals[flow][host] += amount
        homeless -= amount
      }
    }
  }
}

// Keeps at home up to `most` of the ordinary traffic that was still to leave it for `host`, the
// least sensitive first. Returns how much that was.
fn hold_back_ordinary(
  edit goals: [List<Size>],
  traffic: [Traffic],
  host: SiteId,
  most: Size,
) -> Size {
  claim result <= most
  claim goals.sum(goal => goal.sum()) <= (old goals).sum(goal => goal.sum())

  var left = most
  for flow, each in reverse traffic {
    to_come = min(goals[flow][host] - each.routed[host], left)
    if each.is_urgent or to_come <= 0 { continue }
    amount = max(min(to_come, goals[flow].sum() - each.routed.sum()), 0)
    goals[flow][host] -= amount
    left -= amount
  }

  most - left
}
