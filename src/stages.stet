// The stages of a site's plan, in their order, each with the rule that it serves. Stage 2 knows
// only which traffic is more sensitive, so it would sooner have urgent traffic at home than
// ordinary traffic. The others correct for that, and do nothing in a scenario with no urgent class.
// A host has cut a site's room if it has taken some back that the site is using.
//
// 1. `claim_urgent_room`: urgent traffic keeps room that was cut before its host heard of it.
//    This corrects the offers, so it's first. It's done once in a tick, and `plan` runs the rest.
// 2. `vanishing.plan`: the least sensitive traffic is shed, and none leaves vanishing room only to
//    be refused.
// 3. `leave_vanishing_room`: urgent traffic gets the room that lasts, if it won't fit at home.
//    This takes ordinary traffic off hosts, so it comes before stage 4 looks for any there.
// 4. `avoid_contested_hosts`: no ordinary traffic goes where it would only be sent back.
//    This starts again from stage 2, so it would undo any later stage that came before it.
// 5. `keep_at_cut_hosts`: where a host has cut the site's room, ordinary traffic is what leaves.
//    The need that a calm is counted by is taken before this, since a cut doesn't add to it.
// 6. `wait_for_ordinary`: urgent traffic doesn't leave a cut host ahead of ordinary traffic.
//    This only puts moves off, so it's last, and room is asked for without it.
import ./messages { Offer }
import ./planner { Room, Traffic }
import ./route { Route }
import ./scenario { SiteId }
import ./vanishing

// Each list has an entry for each flow. A flow's goal is how much of it should be at each host.
pub data Plan {
  // How much has to be away from home. Traffic comes home once this has been lower for a calm.
  needed_away: List<Size>,
  // Where traffic should end up. The site asks for room by these, so that urgent traffic claims
  // none that it's to leave.
  goals: List<List<Size>>,
  // What this tick's steps head for.
  goals_for_now: List<List<Size>>,
}

// The routes as the planner sees them.
pub fn traffic_of(routes: [Route], demand: [Size]) -> List<Traffic> {
  List.filled_by(routes.size, flow => {
    route = routes[flow]
    Traffic {
      demand: demand[flow],
      hosts: route.hosts,
      routed: route.routed,
      is_urgent: route.flow.is_urgent,
    }
  })
}

// Stages 2 to 6. A new stage belongs here, where both a real tick and a trial of one will get it.
pub fn plan(traffic: [Traffic], room: Room) -> Plan {
  // A site sheds no more than it's over its target, unless it has traffic in vanishing room.
  claim if vanishing.uses_lasting_room_only(traffic, room) {
    result.goals.sum(goal => goal.sum()) <= max(traffic.sum(each => each.demand) - room.target, 0)
  }

  // Nothing is put off while no host has cut room that's in use.
  claim if every host, amount in room.available { vanishing.routed_at(traffic, host) <= amount } {
    result.goals_for_now == result.goals
  }

  var goals = avoid_contested_hosts(first_goals(traffic, room), traffic, room)
  needed_away: List<Size> = goals.map(goal => goal.sum())
  keep_at_cut_hosts(edit goals, traffic, room)
  goals_for_now = wait_for_ordinary(goals, traffic, room)
  Plan { needed_away, goals, goals_for_now }
}

// Stage 1. A host offers the room of what it thinks is ordinary traffic as takeable. As far as
// that's in fact `urgent_routed`, it counts as available, so the traffic stays.
pub fn claim_urgent_room(edit offers: [Offer], urgent_routed: [Size]) {
  for host, urgent in urgent_routed {
    edit offer = offers[host]
    kept = min(urgent - offer.available, offer.takeable)
    if kept <= 0 { continue }
    offer.available += kept
    offer.takeable -= kept
  }
}

// Stages 2 and 3.
fn first_goals(traffic: [Traffic], room: Room) -> List<List<Size>> {
  claim if vanishing.uses_lasting_room_only(traffic, room) {
    result.sum(goal => goal.sum()) <= max(traffic.sum(each => each.demand) - room.target, 0)
  }

  var goals = vanishing.plan(traffic, room)
  leave_vanishing_room(edit goals, traffic, room)
  goals
}

// Stage 3. The planner would leave urgent traffic in vanishing room, and send ordinary traffic from
// home to the room that was taken for it. So urgent traffic that won't fit at home gets that room.
fn leave_vanishing_room(edit goals: [List<Size>], traffic: [Traffic], room: Room) {
  claim goals.sum(goal => goal.sum()) <= (old goals).sum(goal => goal.sum())

  if traffic.all(each => not each.is_urgent) { return }

  // How much urgent traffic is planned for each host, beyond the room that's staying open there.
  var over = room.available.map(amount => -amount), homeless = -room.capacity
  for flow, each in traffic {
    if not each.is_urgent { continue }
    homeless += each.demand - goals[flow].sum()
    for host in each.hosts { over[host] += goals[flow][host] }
  }

  homeless += over.sum(amount => max(amount, 0))
  for flow, each in traffic {
    if not each.is_urgent or homeless <= 0 { continue }

    // If the plan brings some of this flow home, what left the vanishing room would go there.
    if each.returning(goals[flow]) > 0 { continue }
    for from in each.hosts {
      if over[from] <= 0 { continue }
      for host in each.hosts {
        most = min(goals[flow][from], min(over[from], homeless))
        amount = hold_back_ordinary(edit goals, traffic, host, most)
        goals[flow][from] -= amount
        goals[flow][host] += amount
        over[from] -= amount
        homeless -= amount
      }
    }
  }
}

// Keeps at home up to `most` of the ordinary traffic that was still to leave it for `host`, the
// least sensitive first. Returns how much that was.
fn hold_back_ordinary(
  edit goals: [List<Size>],
  traffic: [Traffic],
  host: SiteId,
  most: Size,
) -> Size {
  claim result <= most
  claim goals.sum(goal => goal.sum()) + result == (old goals).sum(goal => goal.sum())

  var left = most
  for flow, each in reverse traffic {
    to_come = min(goals[flow][host] - each.routed[host], left)
    if each.is_urgent or to_come <= 0 { continue }
    amount = max(min(to_come, goals[flow].sum() - each.routed.sum()), 0)
    goals[flow][host] -= amount
    left -= amount
  }

  most - left
}

// Stage 4. If `goals` have ordinary traffic at a contested host, this plans again without any.
fn avoid_contested_hosts(
  take goals: List<List<Size>>,
  traffic: [Traffic],
  room: Room,
) -> List<List<Size>> {
  spec excess = max(traffic.sum(each => each.demand) - room.target, 0)
  claim if vanishing.uses_lasting_room_only(traffic, room) {
    result == old goals or result.sum(goal => goal.sum()) <= excess
  }

  if room.contested.all(host => urgent_at(host, traffic, goals) == goals.sum(goal => goal[host])) {
    return goals
  }

  barred = traffic.map(each => {
    Traffic {
      ..each,
      hosts: each.hosts.filter(host => each.is_urgent or not room.contested.has(host)),
    }
  })

  // Urgent traffic keeps the place that it was to give up, as far as its site needs that.
  var available = room.available, going = room.vanishing
  for host in room.contested {
    has = urgent_routed_at(host, traffic)
    available[host] =
      max(urgent_at(host, traffic, goals), min(has, worth_keeping(host, traffic, room)))
    going[host] = none
  }

  first_goals(barred, Room { ..room, available, vanishing: going })
}

fn urgent_routed_at(host: SiteId, traffic: [Traffic]) -> Size {
  traffic.sum(each => if each.is_urgent { each.routed[host] } else { 0 })
}

fn urgent_at(host: SiteId, traffic: [Traffic], goals: [List<Size>]) -> Size {
  var amount: Size = 0
  for flow, each in traffic {
    if each.is_urgent { amount += goals[flow][host] }
  }

  amount
}

// What urgent traffic would need at a contested host, even with all the ordinary traffic away that
// could go there. If this went by where traffic is, each loss of room could lead to another.
fn worth_keeping(host: SiteId, traffic: [Traffic], room: Room) -> Size {
  rest =
    traffic.sum(each => if each.is_urgent or not each.hosts.has(host) { each.demand } else { 0 })
  max(rest - room.target, 0)
}

// The room that's available at each host, less what stage 4 has urgent traffic give up.
pub fn room_to_keep(traffic: [Traffic], room: Room) -> List<Size> {
  var kept = room.available
  for host in room.contested {
    ordinary = traffic.sum(each => each.routed[host]) - urgent_routed_at(host, traffic)
    kept[host] = min(kept[host], ordinary + worth_keeping(host, traffic, room))
  }

  kept
}

// Stage 5. Urgent traffic that was to come home from a cut host keeps its place there, and ordinary
// traffic gives up as much.
fn keep_at_cut_hosts(edit goals: [List<Size>], traffic: [Traffic], room: Room) {
  claim goals.sum(goal => goal.sum()) == (old goals).sum(goal => goal.sum())

  for flow, each in traffic {
    if not each.is_urgent { continue }
    var returning = each.returning(goals[flow])
    for host in each.hosts {
      if returning <= 0 { break }
      if not is_cut(host, traffic, room) { continue }
      for other in reverse 0..traffic.size {
        leaving = min(returning, each.routed[host] - goals[flow][host])
        amount = min(leaving, goals[other][host])
        if traffic[other].is_urgent or amount <= 0 { continue }

        // A flow that's on its way from a closing host would come home from there.
        if is_leaving_closing_host(traffic[other], goals[other], room) { continue }
        goals[other][host] -= amount
        goals[flow][host] += amount
        returning -= amount
      }
    }
  }
}

// Stage 6. Ordinary traffic can be slow to leave a cut host, while it waits for its next one.
// Urgent traffic doesn't leave in its place, so this returns the goals for the meantime.
fn wait_for_ordinary(
  take goals: List<List<Size>>,
  traffic: [Traffic],
  room: Room,
) -> List<List<Size>> {
  claim if every host, amount in room.available { vanishing.routed_at(traffic, host) <= amount } {
    result == old goals
  }

  for flow, each in traffic {
    if not each.is_urgent { continue }
    for host in each.hosts {
      surplus = each.routed[host] - goals[flow][host]
      if surplus <= 0 or not is_cut(host, traffic, room) { continue }
      var unclaimed = Int(room.available[host]), is_waiting = false
      for at, other in traffic {
        unclaimed -= min(other.routed[host], goals[at][host])
        if not other.is_urgent and other.routed[host] > goals[at][host] { is_waiting = true }
      }

      if not is_waiting { continue }

      // At a contested host it doesn't move on either, since it would never get that room back.
      most = if room.contested.has(host) { surplus } else { each.returning(goals[flow]) }
      amount = min(min(surplus, most), unclaimed)
      if amount <= 0 { continue }
      var moving_on = amount - max(each.returning(goals[flow]), 0)
      goals[flow][host] += amount
      for next in each.hosts {
        put_off = min(moving_on, goals[flow][next] - each.routed[next])
        if put_off <= 0 { continue }
        goals[flow][next] -= put_off
        moving_on -= put_off
      }
    }
  }

  goals
}

fn is_cut(host: SiteId, traffic: [Traffic], room: Room) -> Bool {
  0 < room.available[host] < traffic.sum(each => each.routed[host])
}

// Unlike the other rules for vanishing room, this one leaves out a host whose limit is falling.
fn is_leaving_closing_host(traffic: Traffic, goal: [Size], room: Room) -> Bool {
  traffic.hosts.any(
    host => room.is_closing(host) and room.may_keep(host) > 0 and traffic.routed[host] > goal[host]
  )
}
