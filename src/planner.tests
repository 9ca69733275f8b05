import ./helpers { plain_room }

// In these tests, site 0 is home.

fn at_home(demand: Size, hosts: List<SiteId>) -> Traffic {
  Traffic { demand, hosts, routed: [0, 0, 0] }
}

fn room(capacity: Size, target: Size, near: Size, far: Size) -> Room {
  Room { ..plain_room(capacity, [near, far]), target }
}

test "only the excess is shed, from the least sensitive class, to the nearest host" {
  traffic = [at_home(60, [1, 2]), at_home(50, [1, 2])]
  expect plan(traffic, room(120, 110, 99, 99)) == [[0, 0, 0], [0, 0, 0]]
  expect plan(traffic, room(100, 90, 99, 99)) == [[0, 0, 0], [0, 20, 0]]
  expect plan(traffic, room(100, 90, 15, 99)) == [[0, 0, 0], [0, 15, 5]]
}

test "the near host is left for the traffic that can't go farther" {
  traffic = [at_home(40, [1]), at_home(50, [1, 2])]
  expect plan(traffic, room(0, 0, 40, 99)) == [[0, 40, 0], [0, 0, 50]]
}

test "when room is short, it goes to the sensitive traffic" {
  traffic = [at_home(100, [1]), at_home(50, [1])]
  expect plan(traffic, room(60, 60, 50, 0)) == [[0, 40, 0], [0, 10, 0]]
}

test "sensitive traffic moves if the rest has nowhere to go" {
  traffic = [at_home(60, [1]), at_home(50, [])]
  expect plan(traffic, room(100, 100, 99, 0)) == [[0, 10, 0], [0, 0, 0]]
}

test "traffic stays at a far host when a nearer one has room again" {
  traffic = [Traffic { demand: 130, hosts: [1, 2], routed: [0, 0, 20] }]
  expect plan(traffic, room(100, 100, 99, 99)) == [[0, 10, 20]]
}

type Small = Int where 0 <= it <= 12
data Drawn { demand: Small, may_use: [Bool; 3], routed: [Small; 3] }

// The most of `amounts` that fits, by the min-cut theorem: whichever sites are taken to be full, no
// more fits than their room plus the flows that can use some other site.
fn most_that_fits(amounts: [Size], choices: [List<SiteId>], rooms: [Size]) -> Int {
  var best = Int.max_value()
  for full in 0..16 {
    var bound = 0
    for site, amount in rooms {
      if ((full >> site) & 1) == 1 { bound += amount }
    }

    for flow, amount in amounts {
      if choices[flow].any(site => ((full >> site) & 1) == 0) { bound += amount }
    }

    best = min(best, bound)
  }

  best
}

test "a plan is the best possible, and doesn't change once it's carried out" (
  drawn: [Drawn; 5],
  lent: [Small; 3],
  target: Small,
  headroom: Small,
) {
  traffic = drawn.map(each => Traffic {
    demand: each.demand,
    hosts: List<SiteId>.filled_by(3, index => index + 1).filter(host => each.may_use[host - 1]),
    routed: [0, each.routed[0], each.routed[1], each.routed[2]],
  })

  given = Room { ..plain_room(target + headroom, [lent[0], lent[1], lent[2]]), target }
  goals = plan(traffic, given)

  for site in 0..4 {
    expect goals.sum(goal => goal[site]) <= given.available[site]
    for flow, goal in goals { expect goal[site] == 0 or traffic[flow].hosts.has(site) }
  }

  // With the home serving the most sensitive of what's left, each class and those above it are
  // served as fully as they could be.
  var served = List<Size>(), home_left = given.capacity
  for flow, each in traffic {
    stays = min(each.demand - goals[flow].sum(), home_left)
    home_left -= stays
    served.push(stays + goals[flow].sum())
    expect served.sum()
      == most_that_fits(
        traffic[..flow + 1].map(other => other.demand),
        traffic.map(other => [Size(0)] + other.hosts),
        [given.capacity, lent[0], lent[1], lent[2]],
      )
  }

  // Each class and those below it shed as much of the excess as they could.
  for flow in 0..traffic.size {
    movable =
      most_that_fits(served[flow..], traffic[flow..].map(each => each.hosts), given.available)
    expect goals[flow..].sum(goal => goal.sum()) == min(movable, max(served.sum() - target, 0))
  }

  arrived = List.filled_by(traffic.size, flow => Traffic { ..traffic[flow], routed: goals[flow] })
  expect plan(arrived, given) == goals
}
