// What holds whatever happens: every request is accounted for, no room is promised twice, nothing
// is passed on, and no more than a step moves out.
import ../random_scenarios {
  busy_host_scenario, closing_hosts_scenario, contested_scenario, random_scenario,
}
import ../simulation { Simulation, is_near_enough, routes_of, true_capacity, true_spare }

test "whatever happens, each request is served within its limits or refused" (seed: Int) {
  scenario = random_scenario(seed)
  var simulation = Simulation.new(scenario), demand_so_far = 0
  for now in 0..scenario.ticks {
    tallies = simulation.advance()
    for index, tally in tallies {
      expect tally.served.sum() + tally.refused == scenario.demands[index].requests.at(now)
      demand_so_far += scenario.demands[index].requests.at(now)
      for site, amount in tally.served {
        expect amount == 0 or is_near_enough(scenario.demands[index].flow.value, site)
      }
    }

    for site in 0..scenario.sites.size {
      expect tallies.sum(tally => tally.served[site]) <= true_capacity(scenario, site, now)
    }
  }

  expect simulation.totals.sum(tally => tally.served.sum() + tally.refused) == demand_so_far
}

test "whatever happens, a host is sent no more than it had spare, and passes nothing on" (
  seed: Int,
) {
  scenario = each(random_scenario(seed), contested_scenario(seed))
  var simulation = Simulation.new(scenario)
  for now in 0..scenario.ticks {
    tallies = simulation.advance()
    routes = routes_of(simulation)
    for host in 0..scenario.sites.size {
      var most_spare = 0
      for then in max(now - scenario.policy.lease_ticks + 1, 0)..now {
        most_spare = max(most_spare, true_spare(scenario, host, then))
      }

      guests = routes.sum(route => route.routed[host])
      expect guests <= most_spare
      expect guests == 0 or not scenario.sites[host].maintenance.any(period => period.has(now))

      // Everything that a host serves for others came straight from its home, into promised room.
      for guest, site in simulation.sites {
        if guest == host { continue }
        sent = site.router.routes.sum(route => route.routed[host])
        expect sent <= simulation.sites[host].lender.promised[guest].room_at(now)
        expect tallies.filter(tally => tally.flow.home == guest).sum(tally => tally.served[host])
          <= sent
      }
    }
  }
}

test "whatever happens, the promises for any tick fit in what was spare when they were made" (
  seed: Int,
) {
  scenario = each(
    random_scenario(seed),
    busy_host_scenario(seed),
    closing_hosts_scenario(seed),
    contested_scenario(seed),
  )
  lease = scenario.policy.lease_ticks
  var simulation = Simulation.new(scenario)
  var spare = List.filled(scenario.sites.size, List<Int>())
  for now in 0..scenario.ticks {
    _ = simulation.advance()
    for host, site in simulation.sites {
      spare[host].push(max(true_spare(scenario, host, now), 0))
      for later in now..=now + lease {
        most_spare = spare[host].last_items(now + lease - later).max() else 0
        expect site.lender.promised.sum(guest => guest.room_at(later)) <= most_spare
      }
    }
  }
}

test "whatever happens, a site moves at most one step to hosts in a tick" (seed: Int) {
  scenario = each(random_scenario(seed), contested_scenario(seed))
  var simulation = Simulation.new(scenario)
  for _ in 0..scenario.ticks {
    before = routes_of(simulation)
    _ = simulation.advance()
    var moved = List.filled(scenario.sites.size, 0)
    for index, route in routes_of(simulation) {
      for host, amount in route.routed {
        moved[route.flow.home] += max(amount - before[index].routed[host], 0)
      }
    }

    expect moved.all(amount => amount <= scenario.policy.step)
  }
}
