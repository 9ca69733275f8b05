// Fits flows into the room of several sites, where each flow can use only some of them. This is a
// maximum flow by shortest augmenting paths: a flow that finds its sites full makes others shift to
// theirs, but never makes them lose their place.
import ./scenario { SiteId }

pub type Seating {
  // For each flow, the sites that it can use, best first.
  choices: List<List<SiteId>>,
  free: List<Size>,
  // The most of a flow that may be at a site, where that's limited.
  limits: Map<(Size, SiteId), Size>,
  // For each flow, how much of it is at each site.
  pub readonly seated: List<List<Size>>,
}

// One link of a chain that makes room. The flow that's being seated comes from nowhere.
data Shift { flow: Size, from: SiteId?, to: SiteId }

pub fn Seating.new(take choices: List<List<SiteId>>, take room: List<Size>) -> Seating {
  claim result.total() == 0

  seated = List.filled(choices.size, List<Size>.filled(room.size, 0))
  Seating { choices, free: room, limits: Map(), seated }
}

pub spec fn Seating.total(self) -> Int { @seated.sum(amounts => amounts.sum()) }

// No more than `most` of the flow may be at the site already.
pub fn Seating.limit(edit self, flow: Size, site: SiteId, most: Size) {
  @limits[(flow, site)] = most
}

pub fn Seating.add_room(edit self, site: SiteId, amount: Size) { @free[site] += amount }

// How much of `amount` a flow's limit lets it add at a site.
fn Seating.allowed(self, flow: Size, site: SiteId, amount: Size) -> Size {
  claim result <= amount

  most = @limits.get((flow, site)) else return amount
  min(amount, most - @seated[flow][site])
}

// Seats as much of `amount` as is free at one site, and returns how much that was.
pub fn Seating.seat_at(edit self, flow: Size, site: SiteId, amount: Size) -> Size {
  claim result <= amount and @total() == (old self).total() + result

  if amount == 0 { return 0 }
  placed = @allowed(flow, site, min(amount, @free[site]))
  @free[site] -= placed
  @seated[flow][site] += placed
  placed
}

// Seats as much of `amount` as possible, and returns how much that was.
pub fn Seating.seat(edit self, flow: Size, amount: Size) -> Size {
  claim result <= amount and @total() == (old self).total() + result

  var left = amount
  while left > 0 {
    chain = @shortest_chain(flow) else break
    var moved = min(left, @free[chain[0].to])
    for shift in chain {
      moved = @allowed(shift.flow, shift.to, moved)
      if shift.from is some(from) { moved = min(moved, @seated[shift.flow][from]) }
    }

    @free[chain[0].to] -= moved
    spec before = @total()
    for link, shift in chain {
      invariant @total() == before + if link == chain.size { moved } else { 0 }

      @seated[shift.flow][shift.to] += moved
      if shift.from is some(from) { @seated[shift.flow][from] -= moved }
    }

    left -= moved
  }

  amount - left
}

// Takes a flow off a site for good, and returns how much of it was there.
pub fn Seating.unseat(edit self, flow: Size, site: SiteId) -> Size {
  amount = replace(edit @seated[flow][site], 0)
  @free[site] += amount
  @limit(flow, site, 0)
  amount
}

// Returns the fewest shifts that make room for `flow`, starting with the one into free room. Where
// there's a choice, flows later in the list are the ones to shift.
fn Seating.shortest_chain(self, flow: Size) -> List<Shift>? {
  claim if result is some(chain) { seats_one_more(chain) }

  var shift_into = List<Shift?>.filled(@free.size, none)
  var is_queued = List.filled_by(@choices.size, other => other == flow)
  var queue = Deque<(Size, SiteId?)>()
  queue.push_back((flow, none))
  while queue.pop_front() is some((mover, from)) {
    for site in @choices[mover] {
      if shift_into[site] is not none or @allowed(mover, site, 1) == 0 { continue }
      shift_into[site] = Shift { flow: mover, from, to: site }
      if @free[site] > 0 { return trace_back(shift_into, site) }

      for other in reverse 0..@choices.size {
        if not is_queued[other] and @seated[other][site] > 0 {
          is_queued[other] = true
          queue.push_back((other, site))
        }
      }
    }
  }

  none
}

// Only a chain's last link brings in a flow from nowhere.
spec fn seats_one_more(chain: [Shift]) -> Bool {
  chain.size > 0 and every link, shift in chain { (shift.from is none) == (link == chain.size - 1) }
}

fn trace_back(shift_into: [Shift?], end: SiteId) -> List<Shift> {
  claim seats_one_more(result)

  var chain = List<Shift>(), site = end
  loop {
    shift = shift_into[site] else panic("the search came through this site")
    chain.push(shift)
    site = shift.from else return chain
  }
}

test "a flow fills its best site first" {
  var seating = Seating.new([[1, 0]], [10, 4])
  expect seating.seat(0, 9) == 9
  expect seating.seated == [[5, 4]]
  expect seating.seat(0, 9) == 5
}

test "others shift along a chain, and only as far as is needed" {
  var seating = Seating.new([[1, 2], [0, 1], [0]], [10, 10, 10])
  expect [0, 1].map(flow => seating.seat(flow, 10)) == [10, 10]
  expect seating.seat(2, 3) == 3
  expect seating.seated == [[0, 7, 3], [7, 3, 0], [3, 0, 0]]
  expect seating.seat(2, 99) == 7
}

test "of two flows that could shift, the later one does" {
  var seating = Seating.new([[0, 1], [0, 1], [0]], [10, 10])
  expect [0, 1, 2].map(flow => seating.seat(flow, 5)) == [5, 5, 5]
  expect seating.seated == [[5, 0], [0, 5], [5, 0]]
}

test "a flow keeps to its limit at a site, even to make room for another" {
  var seating = Seating.new([[0, 1], [0]], [10, 10])
  seating.limit(0, 1, 3)
  expect [0, 1].map(flow => seating.seat(flow, 10)) == [10, 3]
  expect seating.seated == [[7, 3], [3, 0]]
}

test "a flow that's unseated can swap places with another, and doesn't go back" {
  var seating = Seating.new([[0, 1], [1, 0]], [10, 10])
  seating.limit(1, 0, 4)
  expect [0, 1].map(flow => seating.seat(flow, 10)) == [10, 10]
  expect seating.unseat(0, 0) == 10
  expect seating.seat(0, 10) == 4
  expect seating.seated == [[0, 4], [4, 6]]
}
