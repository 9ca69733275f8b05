// Lemmas for the claims in simulation.stet.
part of simulation

proof fn lending_stays_within_spare_room(site: Site, before: Site, scenario: Scenario, now: Tick) {
  require site.id == before.id and site.policy == scenario.policy
  require lends_only_spare_room(before, scenario, now)
  require site.has_lent_since(
    before,
    spare_at(scenario, site.id, now),
    lendable(scenario, site.id, now),
    now,
  )
  claim lends_only_spare_room(site, scenario, now + 1)
}

spec fn is_same_site(site: Site, before: Site) -> Bool {
  site.id == before.id
    and site.policy == before.policy
    and site.site_count() == before.site_count()
    and are_same_ways(site.router.routes, before.router.routes)
}

// Whether `amount` fitted beside a site's own demand in one tick of the last lease, and the site is
// still open to that many guests.
spec fn is_spare(amount: Int, scenario: Scenario, id: SiteId, now: Tick) -> Bool {
  site = scenario.sites.get(id) else return false
  not site.is_closed_during(now, now + 1)
    and amount <= site.guest_limit.amount_at(now)
    and any earlier in max(now - scenario.policy.lease_ticks + 1, 0)..now {
      amount <= spare_at(scenario, id, earlier)
        and amount + own_demand(scenario, id, earlier) <= site.capacity.amount_at(earlier)
    }
}

proof fn lendable_room_is_spare(amount: Int, scenario: Scenario, id: SiteId, now: Tick) {
  require 0 <= amount <= most_lendable(scenario, id, now - scenario.policy.lease_ticks + 1, now)
  claim amount == 0 or is_spare(amount, scenario, id, now)
}

proof fn arrivals_are_guests_or_own(simulation: Simulation, host: SiteId, now: Tick) {
  spec guests = simulation.guests(host, now)
  claim guests
    <= simulation.arrivals(host, now)
    <= guests + own_demand(simulation.scenario, host, now)

  prove every index, demand in simulation.scenario.demands {
    0
      <= simulation.sent(index, host, now) - simulation.sent_as_guest(index, host, now)
      <= if demand.flow.home == host { demand.requests.amount_at(now) } else { 0 }
  }
}

// What one demand's home sends a host, if that home is `guest`.
spec fn Simulation.sent_by(self, guest: Int, index: Int, host: SiteId, now: Tick) -> Int {
  if @scenario.demands.get(index) is some(demand) and demand.flow.home == guest {
    @sent_as_guest(index, host, now)
  } else {
    0
  }
}

proof fn one_guest_keeps_to_its_routes(
  simulation: Simulation,
  guest: SiteId,
  host: SiteId,
  now: Tick,
) {
  require guest < simulation.sites.size

  spec count = simulation.scenario.demands.size
  spec routes = simulation.sites[guest].router.routes
  claim range_list(0, count).sum(index => simulation.sent_by(guest, index, host, now))
    <= routed_to(routes, host)

  spec flows = simulation.flows_at[guest]
  sum_by_positions(flows, count, index => simulation.sent_by(guest, index, host, now))
  prove every position, index in flows {
    simulation.sent_by(guest, index, host, now) <= (routes[position].routed.get(host) else 0)
  } by {
    prove flows.find(index) == position
  }

  prove flows.sum(index => simulation.sent_by(guest, index, host, now)) <= routed_to(routes, host)
}

// Adds up a host's guests home by home, since that's how they were promised their room.
proof fn guests_fit_in_promises(simulation: Simulation, hosts: [Site], host: SiteId, now: Tick) {
  require host < hosts.size and hosts[host].site_count() == simulation.sites.size
  require are_routes_promised(simulation.sites, hosts, now)
  claim 0 <= simulation.guests(host, now) <= hosts[host].lender.in_force(now)

  spec indexes = range_list(0, simulation.scenario.demands.size)
  spec homes = range_list(0, simulation.sites.size)
  prove every index in indexes {
    simulation.sent_as_guest(index, host, now)
      == homes.sum(guest => simulation.sent_by(guest, index, host, now))
  } by {
    sum_differs_at(
      homes,
      simulation.scenario.demands[index].flow.home,
      guest => simulation.sent_by(guest, index, host, now),
      _ => 0,
    )
  }

  sum_by_rows_or_columns(
    indexes,
    homes,
    (index, guest) => simulation.sent_by(guest, index, host, now),
    index => simulation.sent_as_guest(index, host, now),
    guest => indexes.sum(index => simulation.sent_by(guest, index, host, now)),
  )

  prove every guest, promised in hosts[host].lender.promised {
    indexes.sum(index => simulation.sent_by(guest, index, host, now)) <= promised.room_at(now)
  } by {
    one_guest_keeps_to_its_routes(simulation, guest, host, now)
  }
}

// Whether `tallies` are a tick's requests as they left their homes.
spec fn Simulation.has_sent(self, tallies: [Tally], now: Tick) -> Bool {
  tallies.size == @scenario.demands.size and every index, tally in tallies {
    tally.flow == @scenario.demands[index].flow
      and every site, amount in tally.served { amount == @sent(index, site, now) }
  }
}

proof fn loads_are_arrivals(simulation: Simulation, sent: [Tally], host: SiteId, now: Tick) {
  require simulation.has_sent(sent, now), host < simulation.sites.size
  claim load(sent, host) == simulation.arrivals(host, now)
  claim guest_load(sent, host) == simulation.guests(host, now)

  prove every index, tally in sent {
    (tally.served.get(host) else 0) == simulation.sent(index, host, now)
      and simulation.sent_as_guest(index, host, now)
        == if tally.flow.home == host { 0 } else { tally.served.get(host) else 0 }
  }
}

proof fn guests_in_spare_room_do_no_harm(
  simulation: Simulation,
  sent: [Tally],
  served: [Tally],
  host: SiteId,
  now: Tick,
) {
  require simulation.has_sent(sent, now), host < simulation.sites.size

  spec scenario = simulation.scenario
  spec guests = simulation.guests(host, now)
  spec capacity = scenario.sites[host].true_capacity(now)

  require is_admitted(served, sent, host, capacity)
  require every index, tally in served { tally.flow == sent[index].flow }
  require 0 <= guests <= most_lendable(scenario, host, now - scenario.policy.lease_ticks + 1, now)

  claim simulation.is_not_swamped(host, now)
  claim simulation.keeps_its_promises(host, served, now)
  claim simulation.is_unharmed_by_guests(host, served, now)
  claim simulation.keeps_to_guest_limit(host, served, now)

  lendable_room_is_spare(guests, scenario, host, now)
  loads_are_arrivals(simulation, sent, host, now)
  arrivals_are_guests_or_own(simulation, host, now)
  if not scenario.sites[host].has_lost_capacity(simulation.lease_start(now), now) {
    admission.guests_that_fit_are_served(served, sent, host, capacity)
  }
}
