import ./helpers { flow }

// Site 0 is home, with room for 100. Chat can go to site 1, and bulk to site 1 or 2.
fn chat_and_bulk() -> Router {
  policy = Policy { step: 20, return_step: 5, calm_ticks: 2 }
  Router.new(policy, [flow(0, 30, [5, 20, 90]), flow(0, 200, [5, 20, 90])])
}

fn room_with(near: Size, far: Size) -> Room {
  Room { home: 0, capacity: 100, target: 100, available: [0, near, far] }
}

fn steady(amounts: [Size]) -> List<Lease> { amounts.map(held => Lease { held, renewed: held }) }

// Steers for some ticks with all of the hosts' room promised. Returns how much chat and bulk is
// away after each.
fn Router.run(edit self, ticks: Size, demand: [Size], near: Size, far: Size) -> List<(Int, Int)> {
  List.filled_by(ticks, _ => {
    _ = @steer(demand, room_with(near, far), steady([0, near, far]))
    (@routes[0].away(), @routes[1].away())
  })
}

test "room is asked for, and nothing moves until it's promised" {
  var router = chat_and_bulk()
  expect router.steer([60, 90], room_with(30, 99), steady([0, 0, 0])) == [0, 30, 20]
  expect router.routes.all(route => route.away() == 0)
}

test "traffic leaves in steps, the least sensitive first" {
  var router = chat_and_bulk()
  expect router.run(4, [125, 30], 99, 99) == [(0, 20), (10, 30), (25, 30), (25, 30)]
}

test "traffic waits for calm, and comes home in small steps, the most sensitive first" {
  var router = chat_and_bulk()
  expect router.run(1, [107, 8], 99, 99) == [(7, 8)]
  expect router.run(6, [50, 8], 99, 99) == [(7, 8), (7, 8), (2, 8), (0, 5), (0, 0), (0, 0)]
}

test "short dips in demand bring nothing home" {
  var router = chat_and_bulk()
  for _ in 0..5 {
    expect router.run(1, [60, 55], 99, 99) == [(0, 15)]
    expect router.run(2, [60, 1], 99, 99) == [(0, 15), (0, 15)]
  }
}

test "room with no traffic to fill it is given up all at once" {
  var router = chat_and_bulk()
  expect router.run(2, [100, 40], 99, 99) == [(0, 20), (0, 40)]
  expect router.run(3, [100, 0], 99, 99) == [(0, 40), (0, 40), (0, 0)]
}

test "traffic whose promise has run out comes home at once" {
  var router = chat_and_bulk()
  _ = router.run(3, [120, 40], 99, 0)
  expect router.run(1, [120, 40], 25, 0) == [(20, 5)]
  expect router.run(1, [120, 40], 0, 0) == [(0, 0)]
}

test "traffic leaves a host that wants its room back for another, without going home" {
  var router = chat_and_bulk()
  _ = router.run(2, [100, 30], 99, 99)
  leases = [
    Lease { held: 0, renewed: 0 },
    Lease { held: 30, renewed: 0 },
    Lease { held: 30, renewed: 30 },
  ]
  _ = router.steer([100, 30], room_with(0, 99), leases)
  expect router.routes[1].routed == [0, 10, 20]
  expect router.steer([100, 30], room_with(0, 99), leases) == [0, 0, 30]
}

test "sensitive traffic takes over room from the rest, without waiting for calm" {
  var router = chat_and_bulk()
  expect router.run(2, [100, 40], 40, 0) == [(0, 20), (0, 40)]
  expect router.run(2, [130, 40], 40, 0) == [(20, 20), (30, 10)]
}
