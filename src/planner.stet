// Works out where a site would like its own traffic to be, if it could move all of it at once.
import ./messages { Vanishing }
import ./scenario { SiteId }
import ./seating { Seating }

// One flow, as the planner sees it.
pub data Traffic {
  demand: Size,
  // The other sites within its delay limit, nearest first.
  hosts: List<SiteId>,
  // How much of it goes to each site now.
  routed: List<Size>,
  is_urgent: Bool = false,
}

// How many of its requests `goal` brings home. It's negative if more of them are to leave.
pub fn Traffic.returning(self, goal: [Size]) -> Int { min(@routed.sum(), @demand) - goal.sum() }

pub data Room {
  home: SiteId,
  capacity: Size,
  // What the home can serve in this tick. That's more than `capacity` while it's emptying.
  capacity_now: Size,
  // The load that the site tries to stay under, which is at most its capacity.
  target: Size,
  // What each other site could lend.
  available: List<Size>,
  // How much more each host could take from ordinary traffic, for this site's urgent traffic.
  takeable: List<Size>,
  // The hosts where another site would take any room that ordinary traffic moved into.
  contested: List<SiteId> = [],
  // The room that's about to go at each host, if any is.
  vanishing: List<Vanishing?>,
  // The room at home that the site's own guests are using.
  guests: Size = 0,
}
  where vanishing.size == available.size,
    every site, each in vanishing { each?.cause != :closure or available.get(site) == 0 }

// How much of the traffic that's already at a host may stay there until its room goes.
pub fn Room.may_keep(self, host: SiteId) -> Size { @vanishing[host]?.may_keep else 0 }

pub fn Room.is_closing(self, host: SiteId) -> Bool { @vanishing[host]?.cause == :closure }

// Returns how much of each flow should go to each host. The rest stays home, to be served or
// refused. `traffic` is in order of class, the most delay-sensitive first.
pub fn plan(traffic: [Traffic], room: Room) -> List<List<Size>> {
  // A site sheds no more than it's over its target.
  claim result.sum(goal => goal.sum()) <= max(traffic.sum(each => each.demand) - room.target, 0)

  served = choose_served(traffic, room)
  shed = choose_shed(traffic, served, room)
  choose_hosts(traffic, shed, room)
}

// If there isn't room for everything, the most sensitive traffic gets what there is.
fn choose_served(traffic: [Traffic], room: Room) -> List<Size> {
  claim result.size == traffic.size
    and every flow, amount in result { amount <= traffic[flow].demand }

  var everywhere = room.available
  everywhere[room.home] = room.capacity
  var seating = Seating.new(traffic.map(each => [room.home] + each.hosts), everywhere)
  List.filled_by(traffic.size, flow => seating.seat(flow, traffic[flow].demand))
}

// Sheds the least sensitive traffic that has somewhere to go, until the site is down to its target.
fn choose_shed(traffic: [Traffic], served: [Size], room: Room) -> List<Size> {
  claim result.sum() <= max(served.sum() - room.target, 0)

  var seating = Seating.new(traffic.map(each => each.hosts), room.available)
  var shed = List<Size>.filled(traffic.size, 0), excess = max(served.sum() - room.target, 0)
  for flow in reverse 0..traffic.size {
    shed[flow] = seating.seat(flow, min(served[flow], excess))
    excess -= shed[flow]
  }

  shed
}

// Traffic that's already away stays where it is, even if a nearer host now has room.
fn choose_hosts(traffic: [Traffic], shed: [Size], room: Room) -> List<List<Size>> {
  claim result.sum(goal => goal.sum()) <= shed.sum()

  var seating = Seating.new(traffic.map(each => each.hosts), room.available), left = copy shed
  for flow, each in traffic {
    invariant seating.total() + left.sum() == shed.sum()

    for host in each.hosts {
      left[flow] -= seating.seat_at(flow, host, min(each.routed[host], left[flow]))
    }
  }

  for flow, amount in left {
    invariant seating.total() + left[flow..].sum() <= shed.sum()

    _ = seating.seat(flow, amount)
  }

  seating.seated
}
