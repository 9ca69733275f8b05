import ./helpers { plain_room }
import ./scenario { SiteId }

// In these tests, site 0 is home, with room for 100.

fn room_with(available: [Size; 2], takeable: [Size; 2]) -> Room {
  Room { ..plain_room(100, available), target: 80, takeable: [0, takeable[0], takeable[1]] }
}

pub fn api(demand: Size, hosts: List<SiteId>) -> Traffic {
  Traffic { demand, hosts, routed: [0, 0, 0], is_urgent: true }
}

test "nothing is taken for ordinary traffic, or just to get under the target" {
  traffic = [api(100, [1, 2]), Traffic { ..api(50, [1, 2]), is_urgent: false }]
  expect need(traffic, room_with([0, 0], [99, 99])).room == [0, 0, 0]
}

test "free room at any host counts first, and the rest is taken from the nearest" {
  expect need([api(130, [1, 2])], room_with([0, 30], [99, 99])).room == [0, 0, 0]
  expect need([api(130, [1, 2])], room_with([5, 10], [99, 99])).room == [0, 20, 0]
  expect need([api(130, [2, 1])], room_with([0, 0], [99, 25])).room == [0, 5, 25]
}

test "a site keeps waiting for room that it has asked for, unless there's free room" {
  expect need([api(130, [1, 2])], room_with([0, 0], [99, 99]), [0, 0, 20]).room == [0, 10, 20]
  expect need([api(130, [1, 2])], room_with([25, 0], [99, 99]), [0, 0, 20]).room == [0, 0, 5]
}

test "room is taken for urgent traffic that can move, if that serves some that can't" {
  expect need([api(50, [1]), api(80, [])], room_with([0, 0], [99, 99])).room == [0, 30, 0]
}

test "a site is short at the hosts that would help, if it can't take enough" {
  traffic = [api(50, [1]), api(80, [])]
  expect need(traffic, room_with([0, 0], [30, 0])).is_short == [false, false, false]
  expect need(traffic, room_with([0, 0], [29, 0])).is_short == [false, true, false]
}

pub type Small = Int where 0 <= it <= 12
pub data Drawn { demand: Small, may_use: [Bool; 2] }

// The most that can be served, by the min-cut theorem, with `rooms` at the two hosts.
fn most_served(drawn: [Drawn], capacity: Int, rooms: [Int]) -> Int {
  var best = drawn.sum(each => each.demand)
  for is_full in [[false, false], [false, true], [true, false], [true, true]] {
    escaping = drawn.filter(each => [0, 1].any(host => each.may_use[host] and not is_full[host]))
    full = [0, 1].sum(host => if is_full[host] { rooms[host] } else { 0 })
    best = min(best, capacity + full + escaping.sum(each => each.demand))
  }

  best
}

test "what's taken serves all that taking could, and every unit of it is needed" (
  drawn: [Drawn; 4],
  capacity: Small,
  available: [Small; 2],
  takeable: [Small; 2],
  asked: [Small; 2],
) {
  traffic = drawn.map(each => {
    api(each.demand, List<SiteId>.filled_by(2, at => at + 1).filter(host => each.may_use[host - 1]))
  })

  room = room_with([available[0], available[1]], [takeable[0], takeable[1]])
  needed = need(traffic, Room { ..room, capacity }, [0, asked[0], asked[1]]).room
  without = [0, 1].map(host => Int(available[host]))
  taken = [0, 1].map(host => max(needed[host + 1] - available[host], 0))
  served = most_served(drawn, capacity, [0, 1].map(host => available[host] + taken[host]))
  expect needed[0] == 0 and [0, 1].all(host => taken[host] <= takeable[host])
  expect served == most_served(drawn, capacity, [0, 1].map(at => available[at] + takeable[at]))
  expect served == most_served(drawn, capacity, without) + taken.sum()
}
