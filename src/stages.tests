import ./helpers { lower_limit, plain_room }
import ./urgent { Drawn, Small, api }

// In these tests, site 0 is home.

test "urgent traffic that's over a coming guest limit gets open room before ordinary traffic" {
  traffic = [
    Traffic { demand: 130, hosts: [1, 2], routed: [0, 30, 0], is_urgent: true },
    Traffic { demand: 50, hosts: [1, 2], routed: [0, 0, 0] },
  ]
  var room = Room { ..plain_room(100, [10, 25]), target: 80 }
  room.vanishing[1] = lower_limit(99)
  expect plan(traffic, room).goals == [[0, 10, 20], [0, 0, 5]]
}

// Carries out a plan, after which another site takes all of host 1 that urgent traffic isn't using.
// Returns how much is left there.
fn lose_round(edit traffic: [Traffic], edit room: Room) -> Size {
  var left: Size = 0
  for flow, goal in plan(traffic, room).goals {
    traffic[flow].routed = goal
    if traffic[flow].is_urgent { left += goal[1] } else { traffic[flow].routed[1] = 0 }
  }

  room.available[1] = left
  left
}

test "at a contested host, urgent traffic doesn't lose room round after round" (
  drawn: [Drawn; 4],
  capacity: Small,
  available: [Small; 2],
) {
  var traffic = List.filled_by(4, flow => {
    hosts = List<SiteId>.filled_by(2, at => at + 1).filter(host => drawn[flow].may_use[host - 1])
    Traffic { ..api(drawn[flow].demand, hosts), is_urgent: flow < 2 }
  })

  var room = plain_room(capacity, [available[0], available[1]])
  _ = lose_round(edit traffic, edit room)
  room.contested = [1]
  kept = lose_round(edit traffic, edit room)
  for _ in 0..3 { expect lose_round(edit traffic, edit room) == kept }
}

test "at a contested host, urgent traffic keeps what its site would need with its video away" {
  room = Room { ..plain_room(100, [30, 0]), contested: [1] }
  calls = Traffic { ..api(50, [1]), routed: [0, 30, 0] }
  video = Traffic { ..api(40, [1]), is_urgent: false }
  kept = [90, 60, 40].map(homebound => {
    plan([calls, video, Traffic { ..video, demand: homebound, hosts: [] }], room).goals
      .map(goal => goal[1])
  })

  expect kept == [[30, 0, 0], [10, 0, 0], [0, 0, 0]]
}
