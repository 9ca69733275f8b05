// Makes small, crowded scenarios in which everything happens before tick `last_change`.
import random { Rng }
import ./policy { Policy }
import ./scenario { Change, Cut, Demand, Faults, Flow, Period, Scenario, Schedule, SiteSetup, Tick }

pub const last_change = 60

pub fn random_scenario(seed: Int) -> Scenario {
  var rng = random.new(seed)
  site_count = rng.between(1, 5)
  sites = List.filled_by(site_count, id => SiteSetup {
    name: "site {id}",
    capacity: random_schedule(edit rng, 150, if rng.below(3) == 0 { 2 } else { 0 }),
    maintenance: if rng.below(3) == 0 { [period(edit rng)] } else { [] },
  })

  var demands = List<Demand>()
  for region in 0..rng.between(1, 6) {
    demands.append(region_demands(edit rng, region, site_count))
  }

  step = rng.between(5, 40)
  policy = Policy {
    step,
    return_step: rng.between(2, step),
    calm_ticks: rng.below(8),
    lease_ticks: rng.between(1, 10),
    notice_ticks: rng.below(15),
    target_percent: rng.between(70, 100),
  }

  faults = Faults {
    seed,
    loss_percent: rng.below(60),
    repeat_percent: rng.below(50),
    max_delay_ticks: rng.between(1, 6),
    cuts: List.filled_by(rng.below(3), _ => {
      Cut { sites: [rng.below(site_count)], during: period(edit rng) }
    }),
  }

  Scenario { ticks: last_change + 20, policy, faults, sites, demands }
}

// Site 0 is the only host of several overloaded guests. Over ten ticks it gets busy, and all the
// demands jump about, so that promises of many sizes and ages overlap.
pub fn busy_host_scenario(seed: Int) -> Scenario {
  var rng = random.new(seed)
  site_count = rng.between(3, 5)
  capacity = Schedule { changes: [Change { at: 0, amount: 100 }] }
  sites =
    List.filled_by(site_count, id => SiteSetup { name: "site {id}", capacity, maintenance: [] })
  demands = List.filled_by(site_count, home => {
    delays_ms =
      List<Size?>.filled_by(site_count, site => if site == 0 or site == home { 5 } else { none })
    flow = Flow { region: "region {home}", class: "video", limit_ms: 50, home, delays_ms }
    requests = if home == 0 { jumpy(edit rng, 0, 0, 100) } else { jumpy(edit rng, 150, 90, 170) }
    Demand { flow: Frozen.of(flow), requests }
  })

  step = rng.between(5, 80)
  policy = Policy {
    step,
    return_step: rng.between(2, step),
    calm_ticks: rng.below(3),
    lease_ticks: rng.between(1, 25),
    target_percent: 100,
  }

  faults = Faults {
    seed,
    loss_percent: rng.below(60),
    repeat_percent: rng.below(50),
    max_delay_ticks: rng.between(1, 3),
  }

  Scenario { ticks: last_change + 40, policy, faults, sites, demands }
}

// Site 0's demands jump about all through the run, and its hosts often have too little room. All
// else is steady and no message is lost, so no promise runs out and no host wants its room back.
pub fn restless_guest_scenario(seed: Int) -> Scenario {
  var scenario = random_scenario(seed), rng = random.new(seed)
  scenario = with_reliable_network(scenario, :from_three_delays)
  for edit site in scenario.sites {
    site.capacity = random_schedule(edit rng, 100, 0)
    site.maintenance = []
  }

  for edit demand in scenario.demands {
    demand.requests = if demand.flow.home == 0 {
      random_schedule(edit rng, 50, 15)
    } else {
      random_schedule(edit rng, 15, 0)
    }
  }

  scenario
}

// Most sites close in the second half of the run, so their notices overlap, and often find guests
// with nowhere else to go. Messages can be late, but none is lost.
pub fn closing_hosts_scenario(seed: Int) -> Scenario {
  var scenario = random_scenario(seed), rng = random.new(seed)
  scenario.faults.max_delay_ticks = rng.between(1, 3)
  scenario = with_reliable_network(scenario, :from_three_delays)
  scenario.policy.notice_ticks = rng.below(25)
  for edit site in scenario.sites {
    from = rng.between(last_change / 2, last_change - 1)
    site.maintenance = if rng.below(3) == 0 { [] } else { [Period { from, until: last_change }] }
  }

  scenario
}

// A drawn lease can be as short as one tick, so a promise could run out even with nothing lost. It
// takes three delays to renew one: an offer, the request that answers it, and the next offer. Tests
// with fixed seeds rely on the lease that they get, so these ways to lengthen it aren't swappable.
pub type Lengthening =
  | to_three_delays  // only if it's less, so that many runs have the shortest lease with no warning
  | from_three_delays  // so that a lease of 1 becomes three delays, and the drawn spread is kept
  | by_one_delay  // so that an offer only has to arrive in time, which is all that settling needs

// Loses no messages, though they can still be late or repeated. A drawn cut is over by
// `last_change`, so a test that looks only at what comes after can keep the cuts.
pub fn with_reliable_network(
  take scenario: Scenario,
  lengthening: Lengthening = :to_three_delays,
  keeps_cuts: Bool = false,
) -> Scenario {
  scenario.faults.loss_percent = 0
  if not keeps_cuts { scenario.faults.cuts = [] }
  (lease, delay) = (scenario.policy.lease_ticks, scenario.faults.max_delay_ticks)
  scenario.policy.lease_ticks = match lengthening {
    :to_three_delays => max(lease, 3 * delay)
    :from_three_delays => lease - 1 + 3 * delay
    :by_one_delay => lease + delay
  }

  scenario
}

// Makes a scenario's most sensitive class urgent, and sometimes the next one too.
pub fn with_urgent_classes(take scenario: Scenario) -> Scenario {
  most_ms = if scenario.faults.seed % 2 == 0 { 20 } else { 40 }
  for edit demand in scenario.demands {
    demand.flow =
      Frozen.of(Flow { ..demand.flow.value, is_urgent: demand.flow.limit_ms <= most_ms })
  }

  Scenario { ..scenario, has_urgent_class: true }
}

// Gives most sites a guest limit, which may change a few times, and is sometimes 0.
pub fn with_guest_limits(take scenario: Scenario) -> Scenario {
  var rng = random.new(scenario.faults.seed)
  for edit site in scenario.sites {
    if rng.below(4) == 0 { continue }
    site.guest_limit = random_schedule(edit rng, 80, rng.below(5))
    for edit change in site.guest_limit.changes {
      if rng.below(6) == 0 { change.amount = 0 }
    }
  }

  scenario
}

// Several sites compete for the first few, whose room is mostly lent to ordinary traffic by the
// time that urgent demand rises.
pub fn contested_scenario(seed: Int) -> Scenario {
  var scenario = random_scenario(seed), rng = random.new(seed)
  host_count = rng.between(1, 3)
  site_count = host_count + rng.between(2, 4)
  scenario.sites = List.filled_by(site_count, id => {
    capacity = random_schedule(edit rng, if id < host_count { 120 } else { 40 }, rng.below(3) / 2)
    SiteSetup { name: "site {id}", capacity, maintenance: [] }
  })

  scenario.demands = []
  for region in 0..site_count + rng.below(3) {
    home = if region < site_count { region } else { rng.between(host_count, site_count - 1) }
    delays_ms = List<Size?>.filled_by(site_count, site => {
      if site == home { 5 } else if site < host_count { 5 * rng.between(1, 10) } else { none }
    })

    for limit_ms in [20, 40, 60] {
      flow = Flow { region: "region {region}", class: "{limit_ms}", limit_ms, home, delays_ms }
      var requests =
        random_schedule(edit rng, if home < host_count { 15 } else { 50 }, rng.below(4))
      if limit_ms < 60 { requests.changes[0].amount /= 8 }
      scenario.demands.push(Demand { flow: Frozen.of(flow), requests })
    }
  }

  with_urgent_classes(scenario)
}

// Site 0 has several regions that reach different hosts, and the hosts have no visitors. Nothing
// changes, and no message is lost or late.
pub fn patchy_scenario(seed: Int) -> Scenario {
  var rng = random.new(seed)
  site_count = rng.between(3, 5)
  sites = List.filled_by(site_count, id => {
    SiteSetup { name: "site {id}", capacity: steady(edit rng, 15), maintenance: [] }
  })

  var demands = List<Demand>()
  for region in 0..rng.between(1, 4) {
    delays_ms = List<Size?>.filled_by(site_count, site => {
      if site == 0 { 5 } else if rng.below(3) == 0 { none } else { 10 * rng.between(1, 5) }
    })

    for limit_ms in [20, 40, 60] {
      if rng.below(3) == 0 { continue }
      flow = Flow { region: "region {region}", class: "{limit_ms}", limit_ms, home: 0, delays_ms }
      demands.push(Demand { flow: Frozen.of(flow), requests: steady(edit rng, 9) })
    }
  }

  step = 50 * rng.between(2, 5)
  policy = Policy {
    step,
    return_step: step / rng.between(1, 4),
    calm_ticks: rng.below(11),
    lease_ticks: rng.between(3, 12),
    notice_ticks: rng.below(40),
    target_percent: if rng.below(3) == 0 { 90 } else { 100 },
  }

  Scenario { ticks: 2 * last_change, policy, faults: Faults { seed }, sites, demands }
}

// Some sites close, and some guest limits fall, just as the run ends.
pub fn with_closures_ahead(take scenario: Scenario) -> Scenario {
  var rng = random.new(scenario.faults.seed +% 1)
  at = scenario.ticks
  for edit site in scenario.sites {
    match rng.below(4) {
      0 => site.maintenance = [Period { from: at, until: at + 1 }]
      1 => site.guest_limit.changes.push(Change { at, amount: 100 * rng.below(5) })
      else => {}
    }
  }

  scenario
}

// Site 0's demands, and perhaps its capacity, change at one of the run's last ticks. Nothing else
// happens after that, since every notice has begun by then.
pub fn with_late_change(take scenario: Scenario) -> Scenario {
  var rng = random.new(scenario.faults.seed +% 2)
  at = scenario.ticks - rng.between(1, 15)
  scenario.policy.notice_ticks += 16
  for edit demand in scenario.demands {
    amount = demand.requests.at(0) + rng.between(-1, 2) * 10.pow(rng.below(3))
    demand.requests.changes.push(Change { at, amount: max(amount, 0) })
  }

  if rng.below(3) == 0 {
    scenario.sites[0].capacity.changes.push(Change { at, amount: 100 * rng.below(8) })
  }

  scenario
}

// Adds a site that fails at `fails_at`, and whose urgent traffic then needs some of the hosts.
pub fn with_rival(take scenario: Scenario, fails_at: Tick) -> Scenario {
  var rng = random.new(scenario.faults.seed +% 3)
  for edit demand in scenario.demands {
    demand.flow = Frozen.of(Flow { ..demand.flow.value, delays_ms: demand.flow.delays_ms + [none] })
  }

  home = scenario.sites.size
  delays_ms = List<Size?>.filled_by(home + 1, site => {
    if site == home or site == 1 or (site > 1 and rng.below(4) == 0) { 5 } else { none }
  })

  flow = Flow { region: "rival", class: "20", limit_ms: 20, home, delays_ms }
  requests = steady(edit rng, 20)
  capacity = Schedule { changes: requests.changes + [Change { at: fails_at, amount: 0 }] }
  scenario.sites.push(SiteSetup { name: "site {home}", capacity, maintenance: [] })
  scenario.demands.push(Demand { flow: Frozen.of(flow), requests })
  with_urgent_classes(scenario)
}

// Round amounts make exact fits, and the odd ones near misses.
fn steady(edit rng: Rng, most_hundreds: Int) -> Schedule {
  amount = 100 * rng.between(1, most_hundreds)
    + if rng.below(3) == 0 { rng.between(-2, 2) } else { 0 }
  Schedule { changes: [Change { at: 0, amount }] }
}

fn jumpy(edit rng: Rng, first: Size, least: Size, most: Size) -> Schedule {
  var changes: List<Change> = [Change { at: 0, amount: first }]
  for at in last_change - 10..last_change {
    if rng.below(3) == 0 {
      changes.push(Change { at, amount: rng.between(least, most) })
    }
  }

  Schedule { changes }
}

fn region_demands(edit rng: Rng, region: Int, site_count: Int) -> List<Demand> {
  home = rng.below(site_count)
  delays_ms = List<Size?>.filled_by(site_count, site => {
    if site == home { 5 } else if rng.below(5) == 0 { none } else { 10 * rng.between(1, 7) }
  })

  [20, 40, 60].map(limit_ms => {
    flow = Flow { region: "region {region}", class: "{limit_ms}", limit_ms, home, delays_ms }
    Demand { flow: Frozen.of(flow), requests: random_schedule(edit rng, 30, rng.below(6)) }
  })
}

fn random_schedule(edit rng: Rng, most: Int, change_count: Int) -> Schedule {
  var changes: List<Change> = [Change { at: 0, amount: rng.below(most) }]
  for _ in 0..change_count {
    changes.push(Change { at: rng.below(last_change), amount: rng.below(most) })
  }

  Schedule { changes: changes.sorted_by(change => change.at) }
}

fn period(edit rng: Rng) -> Period {
  from = rng.below(last_change)
  Period { from, until: rng.between(from + 1, last_change) }
}
