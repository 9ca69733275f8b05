// What is simulated: the sites, the traffic and how both change. Amounts of traffic are requests
// per tick.
import ./policy { Percent, Policy, Positive }

pub type Tick = Size

// A position in a scenario's list of sites.
pub type SiteId = Size

pub data Scenario {
  ticks: Tick,
  policy: Policy,
  faults: Faults,
  sites: List<SiteSetup>,
  // In the order of the file's regions, and within a region, the most delay-sensitive class first.
  demands: List<Demand>,
  // A class counts even if no region has demand in it.
  has_urgent_class: Bool = false,
}

// How the network treats the sites' messages.
pub data Faults {
  seed: Int = 1,
  loss_percent: Percent = 0,
  repeat_percent: Percent = 0,
  max_delay_ticks: Positive = 1,
  cuts: List<Cut> = [],
}

// No message gets between these sites and the others.
pub data Cut { sites: List<SiteId>, during: Period }

pub data Period { from: Tick, until: Tick } where from < until, "until has to be after from"

pub fn Period.has(self, now: Tick) -> Bool { @from <= now < @until }

// No capacity is larger, so this guest limit never holds a site back.
pub const no_limit: Size = Size.largest()

pub data SiteSetup {
  name: Text,
  capacity: Schedule,
  maintenance: List<Period>,
  // The most requests from other sites that it serves in a tick.
  guest_limit: Schedule = Schedule { changes: [Change { at: 0, amount: no_limit }] },
}

// Whether the site is closed for maintenance in any tick of `from..until`.
pub spec fn SiteSetup.is_closed_during(self, from: Int, until: Int) -> Bool {
  any period in @maintenance { from < period.until and period.from < until }
}

pub spec fn SiteSetup.true_capacity(self, now: Int) -> Size {
  if @is_closed_during(now, now + 1) { 0 } else { @capacity.amount_at(now) }
}

// Whether its capacity is less than in some tick since `from`, maintenance apart.
pub spec fn SiteSetup.has_lost_capacity(self, from: Int, now: Int) -> Bool {
  any earlier in from..now { @capacity.amount_at(earlier) > @capacity.amount_at(now) }
}

pub fn SiteSetup.capacity_at(self, now: Tick) -> Size {
  claim result == @true_capacity(now)

  if @closes_in(now) == 0 { 0 } else { @capacity.at(now) }
}

// Returns the ticks until the site's next maintenance, which is 0 while it's closed.
pub fn SiteSetup.closes_in(self, now: Tick) -> Int? {
  claim if result is some(ticks) { ticks >= 0 }
  claim every span: Int {
    span <= 0 or @is_closed_during(now, now + span) == (result is some(ticks) and ticks < span)
  }

  @maintenance.filter(period => now < period.until).map(period => max(period.from - now, 0)).min()
}

pub data Demand { flow: Frozen<Flow>, requests: Schedule }

// One region's traffic of one class.
pub data Flow {
  region: Text,
  class: Text,
  limit_ms: Size,
  home: SiteId,
  // The travel delay to each site, or none if the region can't reach it.
  delays_ms: List<Size?>,
  // An urgent class has a lower limit than every ordinary one.
  is_urgent: Bool = false,
}

pub fn Flow.may_use(self, site: SiteId) -> Bool {
  site < @delays_ms.size and @delays_ms[site] is some(delay) and delay <= @limit_ms
}

// An amount that changes over time. It's 0 until the first change.
pub data Schedule { changes: List<Change> }
  where every index in 1..changes.size { changes[index - 1].at <= changes[index].at }

pub data Change { at: Tick, amount: Size }

pub spec fn Schedule.amount_at(self, now: Int) -> Size {
  @changes.last_where(change => change.at <= now)?.amount else 0
}

pub fn Schedule.at(self, now: Tick) -> Size {
  claim result == @amount_at(now)

  begun = @count_begun(now)
  if begun == 0 { 0 } else { @changes[begun - 1].amount }
}

// How many of the changes have been made by `now`.
fn Schedule.count_begun(self, now: Tick) -> Size {
  claim result <= @changes.size
  claim every index, change in @changes { (index < result) == (change.at <= now) }

  @changes.partition_point(change => change.at <= now)
}

// The least amount in any tick of `from..until`.
pub spec fn Schedule.least_amount(self, from: Int, until: Int) -> Size {
  claim every tick in from..until { result <= @amount_at(tick) }
  claim until <= from or any tick in from..until { result == @amount_at(tick) }
  decreases until - from

  if until <= from + 1 { return @amount_at(from) }
  min(@least_amount(from, until - 1), @amount_at(until - 1))
}

pub fn Schedule.lowest_during(self, from: Tick, until: Tick) -> Size {
  require from < until
  claim result == @least_amount(from, until)

  var lowest = @at(from)
  begun = @count_begun(from)
  for index in begun..@count_begun(until - 1) { lowest = min(lowest, @at(@changes[index].at)) }

  proof falls_only_at_changes(self, lowest, from, until)
  lowest
}

proof fn falls_only_at_changes(schedule: Schedule, floor: Int, from: Int, until: Int) {
  require floor <= schedule.amount_at(from)
  require every change in schedule.changes {
    if from < change.at < until { floor <= schedule.amount_at(change.at) }
  }

  claim floor <= schedule.least_amount(from, until)
  decreases until - from

  if until <= from + 1 { return }
  falls_only_at_changes(schedule, floor, from, until - 1)
}

pub fn Schedule.peak(self) -> Size { @changes.map(change => change.amount).max() else 0 }

test "a change applies from its own tick until the next change" {
  schedule = Schedule { changes: [Change { at: 2, amount: 7 }, Change { at: 4, amount: 3 }] }
  expect [0, 1, 2, 3, 4, 99].map(now => schedule.at(now)) == [0, 0, 7, 7, 3, 3]
  expect schedule.peak() == 7
}

test "the lowest amount in a period counts a short dip, but no change at its end" {
  schedule = Schedule {
    changes: [
      Change { at: 0, amount: 7 },
      Change { at: 4, amount: 3 },
      Change { at: 5, amount: 9 },
    ],
  }

  expect [1, 2, 3, 4, 5].map(now => schedule.lowest_during(now, now + 3)) == [7, 3, 3, 3, 9]
}

test "a site has no capacity during maintenance, and sees it coming" {
  capacity = Schedule { changes: [Change { at: 0, amount: 7 }] }
  site = SiteSetup { name: "s", capacity, maintenance: [Period { from: 3, until: 5 }] }
  expect [2, 3, 4, 5].map(now => site.capacity_at(now)) == [7, 0, 0, 7]
  expect [0, 2, 4, 5].map(now => site.closes_in(now)) == [3, 1, 0, none]
}

test "a flow may use a site at its limit, but none beyond it or out of reach" {
  flow = Flow { region: "r", class: "c", limit_ms: 30, home: 0, delays_ms: [5, 30, 31, none] }
  expect [0, 1, 2, 3, 4].map(site => flow.may_use(site)) == [true, true, false, false, false]
}
