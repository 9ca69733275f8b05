// What a site's plan adds for its urgent traffic.
import ./vanishing
import ./planner { Room, Traffic }
import ./scenario { SiteId }
import ./seating { Seating }

// Each list has an entry for each site.
pub data Need {
  // All the room that urgent traffic needs at a host where it has to take some, or else 0.
  room: List<Size>,
  // Whether requests would still be refused that more room there would serve.
  is_short: List<Bool>,
}

// Works out what to take. First it counts the home's capacity and all that's available, which
// includes the room of the site's own ordinary traffic. The plan gets the rest once it's promised.
// `asked` is the room that it needed in the tick before.
pub fn need(traffic: [Traffic], room: Room, asked: [Size] = []) -> Need {
  site_count = room.available.size
  var found = Need { room: List.filled(site_count, 0), is_short: List.filled(site_count, false) }
  urgent = traffic.filter(each => each.is_urgent)
  if urgent.sum(each => each.demand) <= room.capacity { return found }

  var everywhere = room.available
  everywhere[room.home] = room.capacity
  var seating = Seating.new(urgent.map(each => [room.home] + each.hosts), everywhere)
  var refused = List<Size>.filled_by(urgent.size, flow => {
    urgent[flow].demand - seating.seat(flow, urgent[flow].demand)
  })

  // What it's already waiting for comes next, since a change of host would start the wait again.
  var takeable = room.takeable
  for host, amount in asked {
    awaited = min(max(amount - everywhere[host], 0), takeable[host])
    seating.add_room(host, awaited)
    takeable[host] -= awaited
  }

  for flow in 0..urgent.size { refused[flow] -= seating.seat(flow, refused[flow]) }
  for host, amount in takeable { seating.add_room(host, amount) }
  for flow in 0..urgent.size { refused[flow] -= seating.seat(flow, refused[flow]) }
  for site, had in everywhere {
    seated = seating.seated.sum(amounts => amounts[site])
    if seated > had { found.room[site] = seated }
  }

  if refused.sum() == 0 { return found }

  // A flow that's served at home could leave, to make room there.
  for flow, each in urgent {
    if refused[flow] == 0 and seating.seated[flow][room.home] == 0 { continue }
    for host in each.hosts { found.is_short[host] = true }
  }

  found
}

// The same as `vanishing.plan`, but it keeps ordinary traffic out of room that urgent traffic
// needs.
pub fn plan(traffic: [Traffic], room: Room) -> List<List<Size>> {
  claim if vanishing.uses_lasting_room_only(traffic, room) {
    result.sum(goal => goal.sum()) <= max(traffic.sum(each => each.demand) - room.target, 0)
  }

  goals = plan_freely(traffic, room)
  if room.contested.all(host => urgent_at(host, traffic, goals) == goals.sum(goal => goal[host])) {
    return goals
  }

  // Ordinary traffic at a contested host would only be sent back, so it plans again without any.
  barred = traffic.map(each => {
    Traffic {
      ..each,
      hosts: each.hosts.filter(host => each.is_urgent or not room.contested.has(host)),
    }
  })

  // Urgent traffic keeps the place that it was to give up, as far as its site needs that.
  var available = room.available, going = room.vanishing
  for host in room.contested {
    has = urgent_routed_at(host, traffic)
    available[host] =
      max(urgent_at(host, traffic, goals), min(has, worth_keeping(host, traffic, room)))
    going[host] = none
  }

  plan_freely(barred, Room { ..room, available, vanishing: going })
}

fn plan_freely(traffic: [Traffic], room: Room) -> List<List<Size>> {
  claim if vanishing.uses_lasting_room_only(traffic, room) {
    result.sum(goal => goal.sum()) <= max(traffic.sum(each => each.demand) - room.target, 0)
  }

  var goals = vanishing.plan(traffic, room)
  leave_vanishing_room(edit goals, traffic, room)
  goals
}

fn urgent_routed_at(host: SiteId, traffic: [Traffic]) -> Size {
  traffic.sum(each => if each.is_urgent { each.routed[host] } else { 0 })
}

fn urgent_at(host: SiteId, traffic: [Traffic], goals: [List<Size>]) -> Size {
  var amount: Size = 0
  for flow, each in traffic {
    if each.is_urgent { amount += goals[flow][host] }
  }

  amount
}

// What urgent traffic would need at a contested host, even with all the ordinary traffic away that
// could go there. If this went by where traffic is, each loss of room could lead to another.
fn worth_keeping(host: SiteId, traffic: [Traffic], room: Room) -> Size {
  rest =
    traffic.sum(each => if each.is_urgent or not each.hosts.has(host) { each.demand } else { 0 })
  max(rest - room.target, 0)
}

// The room that's available at each host, less what urgent traffic is to give up at contested ones.
pub fn room_to_keep(traffic: [Traffic], room: Room) -> List<Size> {
  var kept = room.available
  for host in room.contested {
    ordinary = traffic.sum(each => each.routed[host]) - urgent_routed_at(host, traffic)
    kept[host] = min(kept[host], ordinary + worth_keeping(host, traffic, room))
  }

  kept
}

// A plan would sooner have urgent traffic at home than ordinary traffic. But where a host has cut
// this site's room, it's the ordinary traffic that leaves, so urgent traffic keeps its place there.
pub fn keep_at_cut_hosts(edit goals: [List<Size>], traffic: [Traffic], room: Room) {
  claim goals.sum(goal => goal.sum()) == (old goals).sum(goal => goal.sum())

  for flow, each in traffic {
    if not each.is_urgent { continue }
    var returning = each.returning(goals[flow])
    for host in each.hosts {
      if returning <= 0 { break }
      if not is_cut(host, traffic, room) { continue }
      for other in reverse 0..traffic.size {
        leaving = min(returning, each.routed[host] - goals[flow][host])
        amount = min(leaving, goals[other][host])
        if traffic[other].is_urgent or amount <= 0 { continue }

        // A flow that's on its way from a closing host would come home from there.
        if is_leaving_closing_host(traffic[other], goals[other], room) { continue }
        goals[other][host] -= amount
        goals[flow][host] += amount
        returning -= amount
      }
    }
  }
}

// Ordinary traffic can be slow to leave a host that has cut its room, while it waits for its next
// one. Urgent traffic doesn't leave in its place, so this returns the goals for the meantime.
pub fn wait_for_ordinary(
  take goals: List<List<Size>>,
  traffic: [Traffic],
  room: Room,
) -> List<List<Size>> {
  claim if every host, amount in room.available { vanishing.routed_at(traffic, host) <= amount } {
    result == old goals
  }

  for flow, each in traffic {
    if not each.is_urgent { continue }
    for host in each.hosts {
      surplus = each.routed[host] - goals[flow][host]
      if surplus <= 0 or not is_cut(host, traffic, room) { continue }
      var unclaimed = Int(room.available[host]), is_waiting = false
      for at, other in traffic {
        unclaimed -= min(other.routed[host], goals[at][host])
        if not other.is_urgent and other.routed[host] > goals[at][host] { is_waiting = true }
      }

      if not is_waiting { continue }

      // At a contested host it doesn't move on either, since it would never get that room back.
      most = if room.contested.has(host) { surplus } else { each.returning(goals[flow]) }
      amount = min(min(surplus, most), unclaimed)
      if amount <= 0 { continue }
      var moving_on = amount - max(each.returning(goals[flow]), 0)
      goals[flow][host] += amount
      for next in each.hosts {
        put_off = min(moving_on, goals[flow][next] - each.routed[next])
        if put_off <= 0 { continue }
        goals[flow][next] -= put_off
        moving_on -= put_off
      }
    }
  }

  goals
}

fn is_cut(host: SiteId, traffic: [Traffic], room: Room) -> Bool {
  0 < room.available[host] < traffic.sum(each => each.routed[host])
}

fn is_leaving_closing_host(traffic: Traffic, goal: [Size], room: Room) -> Bool {
  traffic.hosts.any(
    host => room.is_closing(host) and room.may_keep(host) > 0 and traffic.routed[host] > goal[host]
  )
}

// A plan would leave urgent traffic in vanishing room, and send ordinary traffic from home to the
// room that was taken for it. So urgent traffic that won't fit at home gets that room instead.
fn leave_vanishing_room(edit goals: [List<Size>], traffic: [Traffic], room: Room) {
  claim goals.sum(goal => goal.sum()) <= (old goals).sum(goal => goal.sum())

  if traffic.all(each => not each.is_urgent) { return }

  // How much urgent traffic is planned for each host, beyond the room that's staying open there.
  var over = room.available.map(amount => -amount), homeless = -room.capacity
  for flow, each in traffic {
    if not each.is_urgent { continue }
    homeless += each.demand - goals[flow].sum()
    for host in each.hosts { over[host] += goals[flow][host] }
  }

  homeless += over.sum(amount => max(amount, 0))
  for flow, each in traffic {
    if not each.is_urgent or homeless <= 0 { continue }

    // If the plan brings some of this flow home, what left the vanishing room would go there.
    if each.returning(goals[flow]) > 0 { continue }
    for from in each.hosts {
      if over[from] <= 0 { continue }
      for host in each.hosts {
        most = min(goals[flow][from], min(over[from], homeless))
        amount = hold_back_ordinary(edit goals, traffic, host, most)
        goals[flow][from] -= amount
        goals[flow][host] += amount
        over[from] -= amount
        homeless -= amount
      }
    }
  }
}

// Keeps at home up to `most` of the ordinary traffic that was still to leave it for `host`, the
// least sensitive first. Returns how much that was.
fn hold_back_ordinary(
  edit goals: [List<Size>],
  traffic: [Traffic],
  host: SiteId,
  most: Size,
) -> Size {
  claim result <= most
  claim goals.sum(goal => goal.sum()) + result == (old goals).sum(goal => goal.sum())

  var left = most
  for flow, each in reverse traffic {
    to_come = min(goals[flow][host] - each.routed[host], left)
    if each.is_urgent or to_come <= 0 { continue }
    amount = max(min(to_come, goals[flow].sum() - each.routed.sum()), 0)
    goals[flow][host] -= amount
    left -= amount
  }

  most - left
}
