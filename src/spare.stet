// How much room a site has to spare, worked out from the scenario alone. No site knows the
// scenario, so only claims use this.
import ./recent { least }
import ./scenario { Scenario, SiteId }

pub spec fn own_demand(scenario: Scenario, id: SiteId, tick: Int) -> Int {
  claim result >= 0

  scenario.demands.sum(each => if each.flow.home == id { each.requests.amount_at(tick) } else { 0 })
}

// How far a site's own demand is below its target, up to its lowest guest limit in the lease ahead.
// It has none to spare if it would be closed before a promise ran out.
pub spec fn spare_at(scenario: Scenario, id: SiteId, tick: Int) -> Size {
  site = scenario.sites.get(id) else return 0
  if site.is_closed_during(tick, tick + scenario.policy.lease_ticks) { return 0 }
  target = site.true_capacity(tick) * scenario.policy.target_percent / 100
  guest_limit = site.guest_limit.least_amount(tick, tick + scenario.policy.lease_ticks)
  min(max(target - own_demand(scenario, id, tick), 0), guest_limit)
}

// What was spare in the tick before `until`, and in the `calm_ticks` before that.
pub spec fn recent_spare(scenario: Scenario, id: SiteId, until: Int) -> [Size] {
  range_list(max(until - 1 - scenario.policy.calm_ticks, 0), until)
    .map(tick => spare_at(scenario, id, tick))
}

pub spec fn is_in_notice(scenario: Scenario, id: SiteId, tick: Int) -> Bool {
  site = scenario.sites.get(id) else return false
  site.is_closed_during(tick, tick + scenario.policy.notice_ticks + 1)
}

// What a site may lend in a tick: the room that has been spare all through the calm. During its
// notice, when no traffic moves to it, that's the room that's spare in the tick itself.
pub spec fn lendable(scenario: Scenario, id: SiteId, tick: Int) -> Int {
  claim 0 <= result <= spare_at(scenario, id, tick)

  if is_in_notice(scenario, id, tick) { return spare_at(scenario, id, tick) }
  least(recent_spare(scenario, id, tick + 1))
}

// The most that it could lend in any one tick of `from..until`.
pub spec fn most_lendable(scenario: Scenario, id: SiteId, from: Int, until: Int) -> Int {
  claim result >= 0
  claim result == 0 or any tick in max(from, 0)..until { result == lendable(scenario, id, tick) }
  decreases until

  if until <= max(from, 0) { return 0 }
  max(most_lendable(scenario, id, from, until - 1), lendable(scenario, id, until - 1))
}
