import ./helpers { closure, lower_limit, plain_room }
import ./messages { Vanishing }
import ./scenario { SiteId }

// In these tests, site 0 is home, site 1 is open, and sites 2 and 3 are closing.

fn room_with(capacity: Size, open: Size, may_keep: [Size; 2]) -> Room {
  vanishing: List<Vanishing?> = [none, none, closure(may_keep[0]), closure(may_keep[1])]
  Room { ..plain_room(capacity, [open, 0, 0]), vanishing }
}

// A flow that has traffic at site 2 alone.
fn at_closing_host(demand: Size, hosts: List<SiteId>, routed: Size) -> Traffic {
  Traffic { demand, hosts, routed: [0, 0, routed, 0] }
}

test "the least sensitive traffic stays at a closing host, and the rest goes home or elsewhere" {
  traffic = [at_closing_host(100, [2, 1], 30), at_closing_host(40, [2, 1], 30)]
  expect plan(traffic, room_with(100, 0, [99, 0])) == [[0, 0, 10, 0], [0, 0, 30, 0]]

  // With an open host, the sensitive traffic waits only until the rest has left home.
  expect plan(traffic, room_with(100, 25, [99, 0])) == [[0, 0, 10, 0], [0, 25, 15, 0]]
  later = [traffic[0], Traffic { ..traffic[1], routed: [0, 10, 30, 0] }]
  expect plan(later, room_with(100, 25, [99, 0])) == [[0, 0, 0, 0], [0, 25, 15, 0]]
}

test "at a busy closing host, sensitive traffic stays if it would be refused at home" {
  traffic = [at_closing_host(115, [2], 20), at_closing_host(20, [2], 20)]
  expect plan(traffic, room_with(100, 0, [20, 0])) == [[0, 0, 15, 0], [0, 0, 5, 0]]
}

test "sensitive traffic stays at a closing host sooner than push the rest out of an open one" {
  traffic = [
    at_closing_host(140, [2, 1], 40),
    Traffic { demand: 40, hosts: [2, 1], routed: [0, 40, 0, 0] },
  ]
  expect plan(traffic, room_with(100, 40, [99, 0])) == [[0, 0, 40, 0], [0, 40, 0, 0]]
}

test "sensitive traffic stays at the closing host that leaves room for the least sensitive" {
  traffic = [
    Traffic { demand: 110, hosts: [2, 3], routed: [0, 0, 10, 10] },
    Traffic { demand: 10, hosts: [3, 1], routed: [0, 0, 0, 10] },
    Traffic { demand: 10, hosts: [2, 1], routed: [0, 0, 10, 0] },
  ]
  expect choose_staying(traffic, room_with(100, 10, [10, 10]), [0, 0, 10, 10])
    == [[0, 0, 0, 10], [0, 0, 0, 0], [0, 0, 10, 0]]
}

test "traffic waits at a closing host while the home's own guests are using its room" {
  traffic = [at_closing_host(90, [2], 40)]
  expect plan(traffic, Room { ..room_with(100, 0, [99, 0]), guests: 25 }) == [[0, 0, 15, 0]]
  expect plan(traffic, Room { ..room_with(100, 0, [10, 0]), guests: 25 }) == [[0, 0, 10, 0]]
}

type Tiny = Int where 0 <= it <= 2
type Small = Int where 0 <= it <= 5
data Drawn { demand: Small, may_use_open: Bool, routed: [Tiny; 2] }

// How much of each flow, with those before it, can be served once `staying` has been. A flow that
// can't use the open host has only its home.
fn most_served(drawn: [Drawn], staying: [Int], room: Room) -> List<Int> {
  List.filled_by(drawn.size, last => {
    var homebound = 0, mobile = 0
    for flow, each in drawn[..last + 1] {
      rest = each.demand - staying[flow]
      if each.may_use_open { mobile += rest } else { homebound += rest }
    }

    staying[..last + 1].sum()
      + min(min(homebound, room.capacity) + mobile, room.capacity + room.available[1])
  })
}

// Tries every way to leave traffic where it is, and returns how much of each flow the best one
// leaves. It serves the most, class by class, then leaves the least, and then the least sensitive.
fn best_staying(drawn: [Drawn; 3], room: Room) -> List<Int> {
  var allowed = List<List<Int>>()
  for way in 0..3.pow(6) {
    amounts = List.filled_by(3, flow => [0, 1].map(host => way / 3.pow(2 * flow + host) % 3))
    is_allowed = [0, 1].all(host => {
      amounts.sum(each => each[host]) <= room.may_keep(2 + host)
        and [0, 1, 2].all(flow => amounts[flow][host] <= drawn[flow].routed[host])
    })

    staying = amounts.map(each => each.sum())
    if is_allowed and [0, 1, 2].all(flow => staying[flow] <= drawn[flow].demand) {
      allowed.push(staying)
    }
  }

  allowed.min_by(staying => {
    (most_served(drawn, staying, room).map(amount => -amount), staying.sum(), copy staying)
  }) else panic("nothing has to stay")
}

test "what stays at closing hosts is the best of all the ways to leave traffic where it is" (
  drawn: [Drawn; 3],
  capacity: Small,
  open: Small,
  may_keep: [Small; 2],
) {
  traffic = drawn.map(each => Traffic {
    demand: each.demand,
    hosts: if each.may_use_open { [2, 1, 3] } else { [3, 2] },
    routed: [0, 0, each.routed[0], each.routed[1]],
  })

  room = room_with(capacity, open, [may_keep[0], may_keep[1]])
  may_stay = room_to_stay_in(hosts_over_share(traffic, room), room)
  staying = choose_staying(traffic, room, may_stay)
  expect staying.map(amounts => Int(amounts.sum())) == best_staying(drawn, room)
  for site in 0..4 {
    expect staying.sum(amounts => amounts[site]) <= room.may_keep(site)
    for flow, each in traffic { expect staying[flow][site] <= each.routed[site] }
  }
}

// Site 1's guest limit is about to fall to 10. Each flow is its demand, and how much of it is
// there. Returns how much of each is planned to be there.
fn planned_before_limit(flows: [(Size, Size)], may_keep: Size) -> List<Size> {
  traffic =
    flows.map(((demand, routed)) => Traffic { demand, hosts: [1], routed: [0, routed, 0, 0] })
  var room = Room { ..plain_room(100, [10, 0, 0]), target: 80 }
  room.vanishing[1] = lower_limit(may_keep)
  plan(traffic, room).map(goal => goal[1])
}

test "before a limit falls, what fits at home leaves, and the least sensitive traffic stays" {
  expect planned_before_limit([(110, 30), (20, 20)], 99) == [10, 20]
  expect planned_before_limit([(105, 25)], 99) == [10]
}

test "at a busy host whose limit is about to fall, the most sensitive traffic stays" {
  expect planned_before_limit([(130, 30), (20, 20)], 35) == [30, 5]
  expect planned_before_limit([(130, 30), (20, 20)], 10) == [10, 0]
}

test "traffic over a coming limit makes way for more sensitive traffic, if that lets any in" {
  expect planned_before_limit([(130, 0), (40, 40)], 99) == [10, 0]
  expect planned_before_limit([(130, 10), (40, 40)], 99) == [10, 40]
}
