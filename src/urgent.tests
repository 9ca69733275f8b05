import ./helpers { lower_limit, plain_room }

// In these tests, site 0 is home, with room for 100.

fn room_with(available: [Size; 2], takeable: [Size; 2]) -> Room {
  Room { ..plain_room(100, available), target: 80, takeable: [0, takeable[0], takeable[1]] }
}

fn api(demand: Size, hosts: List<SiteId>) -> Traffic {
  Traffic { demand, hosts, routed: [0, 0, 0], is_urgent: true }
}

test "nothing is taken for ordinary traffic, or just to get under the target" {
  traffic = [api(100, [1, 2]), Traffic { ..api(50, [1, 2]), is_urgent: false }]
  expect need(traffic, room_with([0, 0], [99, 99])).room == [0, 0, 0]
}

test "free room at any host counts first, and the rest is taken from the nearest" {
  expect need([api(130, [1, 2])], room_with([0, 30], [99, 99])).room == [0, 0, 0]
  expect need([api(130, [1, 2])], room_with([5, 10], [99, 99])).room == [0, 20, 0]
  expect need([api(130, [2, 1])], room_with([0, 0], [99, 25])).room == [0, 5, 25]
}

test "a site keeps waiting for room that it has asked for, unless there's free room" {
  expect need([api(130, [1, 2])], room_with([0, 0], [99, 99]), [0, 0, 20]).room == [0, 10, 20]
  expect need([api(130, [1, 2])], room_with([25, 0], [99, 99]), [0, 0, 20]).room == [0, 0, 5]
}

test "room is taken for urgent traffic that can move, if that serves some that can't" {
  expect need([api(50, [1]), api(80, [])], room_with([0, 0], [99, 99])).room == [0, 30, 0]
}

test "a site is short at the hosts that would help, if it can't take enough" {
  traffic = [api(50, [1]), api(80, [])]
  expect need(traffic, room_with([0, 0], [30, 0])).is_short == [false, false, false]
  expect need(traffic, room_with([0, 0], [29, 0])).is_short == [false, true, false]
}

type Small = Int where 0 <= it <= 12
data Drawn { demand: Small, may_use: [Bool; 2] }

// The most that can be served, by the min-cut theorem, with `rooms` at the two hosts.
fn most_served(drawn: [Drawn], capacity: Int, rooms: [Int]) -> Int {
  var best = drawn.sum(each => each.demand)
  for is_full in [[false, false], [false, true], [true, false], [true, true]] {
    escaping = drawn.filter(each => [0, 1].any(host => each.may_use[host] and not is_full[host]))
    full = [0, 1].sum(host => if is_full[host] { rooms[host] } else { 0 })
    best = min(best, capacity + full + escaping.sum(each => each.demand))
  }

  best
}

test "what's taken serves all that taking could, and every unit of it is needed" (
  drawn: [Drawn; 4],
  capacity: Small,
  available: [Small; 2],
  takeable: [Small; 2],
  asked: [Small; 2],
) {
  traffic = drawn.map(each => {
    api(each.demand, List<SiteId>.filled_by(2, at => at + 1).filter(host => each.may_use[host - 1]))
  })

  room = room_with([available[0], available[1]], [takeable[0], takeable[1]])
  needed = need(traffic, Room { ..room, capacity }, [0, asked[0], asked[1]]).room
  without = [0, 1].map(host => Int(available[host]))
  taken = [0, 1].map(host => max(needed[host + 1] - available[host], 0))
  served = most_served(drawn, capacity, [0, 1].map(host => available[host] + taken[host]))
  expect needed[0] == 0 and [0, 1].all(host => taken[host] <= takeable[host])
  expect served == most_served(drawn, capacity, [0, 1].map(at => available[at] + takeable[at]))
  expect served == most_served(drawn, capacity, without) + taken.sum()
}

test "urgent traffic that's over a coming guest limit gets open room before ordinary traffic" {
  traffic = [
    Traffic { demand: 130, hosts: [1, 2], routed: [0, 30, 0], is_urgent: true },
    Traffic { demand: 50, hosts: [1, 2], routed: [0, 0, 0] },
  ]
  expect plan(traffic, Room {
    ..room_with([10, 25], [0, 0]),
    vanishing: [none, lower_limit(99), none],
  }) == [[0, 10, 20], [0, 0, 5]]
}

// Carries out a plan, after which another site takes all of host 1 that urgent traffic isn't using.
// Returns how much is left there.
fn lose_round(edit traffic: [Traffic], edit room: Room) -> Size {
  var left: Size = 0
  for flow, goal in plan(traffic, room) {
    traffic[flow].routed = goal
    if traffic[flow].is_urgent { left += goal[1] } else { traffic[flow].routed[1] = 0 }
  }

  room.available[1] = left
  left
}

test "at a contested host, urgent traffic doesn't lose room round after round" (
  drawn: [Drawn; 4],
  capacity: Small,
  available: [Small; 2],
) {
  var traffic = List.filled_by(4, flow => {
    hosts = List<SiteId>.filled_by(2, at => at + 1).filter(host => drawn[flow].may_use[host - 1])
    Traffic { ..api(drawn[flow].demand, hosts), is_urgent: flow < 2 }
  })

  var room = Room { ..room_with([available[0], available[1]], [0, 0]), capacity, target: capacity }
  _ = lose_round(edit traffic, edit room)
  room.contested = [1]
  kept = lose_round(edit traffic, edit room)
  for _ in 0..3 { expect lose_round(edit traffic, edit room) == kept }
}

test "at a contested host, urgent traffic keeps what its site would need with its video away" {
  room = Room { ..room_with([30, 0], [0, 0]), target: 100, contested: [1] }
  calls = Traffic { ..api(50, [1]), routed: [0, 30, 0] }
  video = Traffic { ..api(40, [1]), is_urgent: false }
  kept = [90, 60, 40].map(homebound => {
    plan([calls, video, Traffic { ..video, demand: homebound, hosts: [] }], room)
      .map(goal => goal[1])
  })

  expect kept == [[30, 0, 0], [10, 0, 0], [0, 0, 0]]
}
