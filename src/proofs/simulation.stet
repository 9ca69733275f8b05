// Lemmas for the claims in simulation.stet.
part of simulation

proof fn lending_stays_within_spare_room(site: Site, before: Site, scenario: Scenario, now: Tick) {
  require site.id == before.id and site.policy == scenario.policy
  require lends_only_spare_room(before, scenario, now)
  require site.has_lent_since(before, spare_at(scenario, site.id, now), now)
  claim lends_only_spare_room(site, scenario, now + 1)

  prove site.spare.recorded() == recent_spare(scenario, site.id, now + 1)
}

spec fn is_same_site(site: Site, before: Site) -> Bool {
  site.id == before.id
    and site.policy == before.policy
    and site.site_count() == before.site_count()
    and are_same_ways(site.router.routes, before.router.routes)
}
