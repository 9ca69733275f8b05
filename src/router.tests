import ./helpers { flow, plain_room, urgent_flow }

// When requests run out. The router only passes this on.
const until = 8

// Site 0 is home, with room for 100. Chat can go to site 1, and bulk to site 1 or 2.
fn chat_and_bulk() -> Router {
  policy = Policy { step: 20, return_step: 5, calm_ticks: 2 }
  Router.new(policy, [flow(0, 30, [5, 20, 90]), flow(0, 200, [5, 20, 90])])
}

fn room_with(near: Size, far: Size) -> Room { plain_room(100, [near, far]) }

fn steady(amounts: [Size]) -> List<Lease> { amounts.map(held => Lease { held, renewed: held }) }

// Steers for some ticks with all of the hosts' room promised. Returns how much chat and bulk is
// away after each.
fn Router.run(edit self, ticks: Size, demand: [Size], near: Size, far: Size) -> List<(Int, Int)> {
  List.filled_by(ticks, _ => {
    _ = @steer(demand, room_with(near, far), steady([0, near, far]), until)
    (@routes[0].away(), @routes[1].away())
  })
}

test "room is asked for, and nothing moves until it's promised" {
  var router = chat_and_bulk()
  expect router.steer([60, 90], room_with(30, 99), steady([0, 0, 0]), until)
      .map(request => request.wanted)
    == [0, 30, 20]
  expect router.routes.all(route => route.away() == 0)
}

test "traffic leaves in steps, the least sensitive first" {
  var router = chat_and_bulk()
  expect router.run(4, [125, 30], 99, 99) == [(0, 20), (10, 30), (25, 30), (25, 30)]
}

test "traffic waits for calm, and comes home in small steps, the most sensitive first" {
  var router = chat_and_bulk()
  expect router.run(1, [107, 8], 99, 99) == [(7, 8)]
  expect router.run(6, [50, 8], 99, 99) == [(7, 8), (7, 8), (2, 8), (0, 5), (0, 0), (0, 0)]
}

test "short dips in demand bring nothing home" {
  var router = chat_and_bulk()
  for _ in 0..5 {
    expect router.run(1, [60, 55], 99, 99) == [(0, 15)]
    expect router.run(2, [60, 1], 99, 99) == [(0, 15), (0, 15)]
  }
}

test "room with no traffic to fill it is given up all at once" {
  var router = chat_and_bulk()
  expect router.run(2, [100, 40], 99, 99) == [(0, 20), (0, 40)]
  expect router.run(3, [100, 0], 99, 99) == [(0, 40), (0, 40), (0, 0)]
}

test "traffic whose promise has run out comes home at once" {
  var router = chat_and_bulk()
  _ = router.run(3, [120, 40], 99, 0)
  expect router.run(1, [120, 40], 25, 0) == [(20, 5)]
  expect router.run(1, [120, 40], 0, 0) == [(0, 0)]
}

test "traffic leaves a host that wants its room back for another, without going home" {
  var router = chat_and_bulk()
  _ = router.run(2, [100, 30], 99, 99)
  leases = [
    Lease { held: 0, renewed: 0 },
    Lease { held: 30, renewed: 0 },
    Lease { held: 30, renewed: 30 },
  ]
  _ = router.steer([100, 30], room_with(0, 99), leases, until)
  expect router.routes[1].routed == [0, 10, 20]
  expect router.steer([100, 30], room_with(0, 99), leases, until).map(request => request.wanted)
    == [0, 0, 30]
}

test "sensitive traffic takes over room from the rest, without waiting for calm" {
  var router = chat_and_bulk()
  expect router.run(2, [100, 40], 40, 0) == [(0, 20), (0, 40)]
  expect router.run(2, [130, 40], 40, 0) == [(20, 20), (30, 10)]
}

test "at a full host, sensitive traffic hands over empty room at once, and the rest after calm" {
  var router = chat_and_bulk()
  expect router.run(2, [140, 150], 40, 0) == [(20, 0), (40, 0)]
  expect router.run(4, [25, 150], 40, 0) == [(25, 15), (25, 15), (20, 20), (15, 25)]
}

test "a full host that wants room back gets just that much from sensitive traffic" {
  var router = chat_and_bulk()
  _ = router.run(2, [140, 40], 40, 0)
  _ = router.steer([100, 40], room_with(30, 0), steady([0, 40, 0]), until)
  expect router.routes[0].away() == 30
}

test "a host that wants its room back loses the least sensitive traffic first" {
  var router = chat_and_bulk()
  _ = router.run(3, [125, 30], 99, 0)
  away = List.filled_by(2, _ => {
    _ = router.steer([50, 30], room_with(0, 0), steady([0, 99, 0]), until)
    router.routes.map(route => route.away())
  })

  expect away == [[25, 10], [15, 0]]
}

test "traffic leaves a host in steps, even for room that it's already routed to" {
  var router = chat_and_bulk()
  _ = router.run(10, [100, 200], 100, 100)
  expect router.routes[1].routed == [0, 100, 100]

  // Bulk halves, so the near host serves all of it. Then that host wants its room back.
  served = List.filled_by(5, _ => {
    _ = router.steer([100, 100], room_with(0, 100), steady([0, 100, 100]), until)
    router.routes[1].dispatch(100).served
  })

  expect served == [[0, 80, 20], [0, 60, 40], [0, 40, 60], [0, 20, 80], [0, 0, 100]]
}

// Site 0 is home. Api and video are urgent, and can go only to site 1. Bulk can also go to site 2.
fn api_video_and_bulk() -> Router {
  delays_ms: List<Size?> = [5, 20, 90]
  flows = [urgent_flow(0, 30, delays_ms), urgent_flow(0, 60, delays_ms), flow(0, 200, delays_ms)]
  Router.new(Policy { step: 20, return_step: 5, calm_ticks: 2 }, flows)
}

// Steers for a tick with all of the hosts' room promised. Returns how much of each flow is away.
fn Router.tick(edit self, demand: [Size], room: Room) -> List<Int> {
  _ = @steer(demand, room, steady(room.available), until)
  @routes.map(route => route.away())
}

test "urgent traffic moves first only as far as it exceeds its home's capacity" {
  var router = api_video_and_bulk()
  room = Room { ..room_with(99, 99), target: 70 }
  expect List.filled_by(4, _ => router.tick([90, 15, 25], room))
    == [[5, 0, 15], [5, 10, 25], [20, 15, 25], [20, 15, 25]]
}

test "a home that's emptying moves urgent traffic first only once it's short of capacity" {
  var router = api_video_and_bulk()
  room = Room { ..room_with(99, 99), capacity: 0, target: 0 }
  expect router.tick([30, 30, 40], room) == [0, 0, 20]
  expect router.tick([30, 30, 40], Room { ..room, capacity_now: 0 }) == [20, 0, 20]
}

test "urgent traffic that has no promised room leaves the step to the rest" {
  var router = api_video_and_bulk()
  _ = router.steer([130, 0, 40], room_with(30, 99), steady([0, 5, 99]), until)
  expect router.routes.map(route => route.routed) == [[0, 5, 0], [0, 0, 0], [0, 0, 15]]
}

test "after an outage, urgent traffic doesn't wait for the site's own downloads to leave its host" {
  var router = api_video_and_bulk()
  for _ in 0..2 { _ = router.tick([30, 0, 100], room_with(30, 200)) }
  expect router.routes[2].routed == [0, 30, 0]

  failed = Room { ..room_with(30, 200), capacity: 0, capacity_now: 0, target: 0 }
  expect List.filled_by(3, _ => router.tick([30, 0, 100], failed))
    == [[20, 0, 10], [30, 0, 10], [30, 0, 30]]
}

test "downloads that are all away give urgent traffic their room without coming home" {
  var router = api_video_and_bulk()
  _ = router.tick([100, 0, 20], room_with(20, 99))
  expect List.filled_by(2, _ => router.tick([120, 0, 20], room_with(20, 99)))
    == [[0, 0, 20], [20, 0, 20]]
}

test "a request says how much of it is for urgent traffic" {
  var router = api_video_and_bulk()
  expect router.steer([90, 25, 40], room_with(30, 99), steady([0, 0, 0]), until)[1..]
    == [Request { wanted: 30, until, urgent: 15 }, Request { wanted: 25, until, urgent: 0 }]
}

test "ordinary traffic leaves a host that cuts, even if the urgent traffic would fit at home" {
  var router = api_video_and_bulk()
  room = Room { ..room_with(70, 0), target: 80 }
  for _ in 0..4 { _ = router.tick([100, 0, 50], room) }
  var leases = steady([0, 70, 0])
  leases[1].renewed = 40
  away = List.filled_by(4, _ => {
    _ = router.steer([100, 0, 50], Room { ..room, available: [0, 40, 0] }, leases, until)
    router.routes.map(route => route.away())
  })

  // After the calm, they start to change places, so that the least sensitive traffic is away.
  expect away == [[20, 0, 30], [20, 0, 20], [15, 0, 25], [10, 0, 30]]
}

test "however little ordinary traffic waits at a host that cuts, urgent traffic doesn't go first" {
  var router = api_video_and_bulk()
  router.routes[0].raise(1, 30)
  router.routes[2].raise(1, 10)
  var leases = steady([0, 40, 0])
  leases[1].renewed = 30
  _ = router.steer([100, 0, 10], Room { ..room_with(30, 99), contested: [1] }, leases, until)
  expect router.routes[0].routed[1] == 30
}

test "ordinary traffic stays at a contested host until it's cut, sooner than be refused" {
  var router = api_video_and_bulk()
  router.routes[2].raise(1, 20)
  room = Room { ..room_with(20, 0), contested: [1] }
  expect router.tick([100, 0, each(20, 40)], room) == [0, 0, 20]
}

// Chat can go only to site 1, which video fills. Video can also go to site 2, which bulk fills. So
// when chat rises, all three have to move. Returns what's at home after each tick from then on.
fn chain_of_moves(step: Size, amount: Size, ticks: Size) -> List<List<Int>> {
  flows = [flow(0, 30, [5, 20, 90]), flow(0, 60, [5, 20, 50]), flow(0, 200, [5, none, 50])]
  var router = Router.new(Policy { step, return_step: step, calm_ticks: 0 }, flows)
  router.routes[1].raise(1, amount)
  router.routes[2].raise(2, amount)
  demand: List<Size> = [100 + amount, amount, amount]
  List.filled_by(ticks, _ => {
    away = router.tick(demand, room_with(amount, amount))
    List.filled_by(3, flow => demand[flow] - away[flow])
  })
}

test "a chain of moves shares the step, so that what comes home is replaced in the same tick" {
  expect chain_of_moves(20, 30, 3) == [[120, 0, 10], [110, 0, 20], [100, 0, 30]]
}

test "a chain that's longer than the step goes one request at a time" {
  expect chain_of_moves(1, 2, 4) == [[102, 0, 1], [101, 0, 1], [101, 0, 2], [100, 0, 2]]
}

test "bulk keeps its room until chat's turn to move, even while other bulk leaves home" {
  flows = [flow(0, 30, [5, 20, 90]), flow(0, 200, [5, 20, none]), flow(0, 200, [5, none, 90])]
  var router = Router.new(Policy { step: 20, return_step: 5 }, flows)
  router.routes[1].raise(1, 40)
  expect List.filled_by(3, _ => router.tick([140, 40, 40], room_with(40, 40)))
    == [[0, 40, 20], [0, 40, 40], [20, 20, 40]]
}

type Amount = Int where 0 <= it <= 120
data Pressure { chat: Amount, bulk: Amount, near: Amount, far: Amount }

// The requests that each route would send away, if its demand were as given.
fn Router.traffic_away(self, demand: [Size]) -> List<Int> {
  List.filled_by(demand.size, flow => min(@routes[flow].away(), demand[flow]))
}

test "while promises hold, at most a step comes home in a tick" (ticks: List<Pressure>) {
  var router = chat_and_bulk()
  _ = router.run(6, [120, 120], 120, 120)
  for tick in ticks {
    demand: List<Size> = [tick.chat, tick.bulk]
    before = router.traffic_away(demand)
    _ = router.steer(demand, room_with(tick.near, tick.far), steady([0, 120, 120]), until)
    after = router.traffic_away(demand)
    expect max(before[0] - after[0], 0) + max(before[1] - after[1], 0) <= 20
  }
}

test "while promises hold, at most a step out and a step back change sites in a tick" (
  ticks: List<Pressure>,
) {
  var router = chat_and_bulk()
  _ = router.run(12, [100, 240], 120, 120)
  for tick in ticks {
    demand: List<Size> = [tick.chat, tick.bulk]
    before = router.routes
    _ = router.steer(demand, room_with(tick.near, tick.far), steady([0, 120, 120]), until)
    var moved = 0
    for flow, route in router.routes {
      was = before[flow].dispatch(demand[flow]).served
      for site, amount in route.dispatch(demand[flow]).served {
        moved += max(amount - was[site], 0)
      }
    }

    expect moved <= 40
  }
}

test "while hosts have room, traffic comes home slowly, and never just after it left" (
  ticks: List<(Amount, Amount)>,
) {
  var router = chat_and_bulk(), last_left = [0, 0]
  _ = router.run(6, [120, 120], 240, 240)
  for index, (chat, bulk) in ticks {
    demand: List<Size> = [chat, bulk]
    before = router.traffic_away(demand)
    _ = router.run(1, demand, 240, 240)
    after = router.traffic_away(demand)
    expect max(before[0] - after[0], 0) + max(before[1] - after[1], 0) <= 5

    now = index + 1
    for flow in 0..2 {
      if after[flow] > before[flow] { last_left[flow] = now }
      if after[flow] < before[flow] { expect now - last_left[flow] > 2 }
    }
  }
}
