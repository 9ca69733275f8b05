// Once nothing changes, traffic settles. No room is then wasted, the least sensitive traffic is
// what's away, and no urgent request is refused beside ordinary guests.
import ../random_scenarios {
  contested_scenario, last_change, patchy_scenario, random_scenario, with_guest_limits,
  with_reliable_network, with_rival, with_urgent_classes,
}
import ../scenario { Scenario, SiteId }
import ../simulation { is_near_enough, run, sent_away, true_spare }
import ../tally { Tally }

// Whether a site other than `guest` refuses urgent requests, and has some that could use `host`.
fn is_contested(tallies: [Tally], guest: SiteId, host: SiteId) -> Bool {
  urgent = tallies.filter(tally => tally.flow.is_urgent and tally.flow.home != guest)
  urgent.any(
    refusing => refusing.refused > 0 and urgent.any(other => {
      other.flow.home == refusing.flow.home and is_near_enough(other.flow.value, host)
    })
  )
}

fn expect_to_settle_well(drawn: Scenario) {
  var scenario = with_reliable_network(drawn, :by_one_delay, keeps_cuts: true)
  scenario.ticks = last_change + 200
  ticks = run(scenario)
  now = scenario.ticks - 1
  settled = ticks[now]
  for tallies in ticks.last_items(30) {
    expect tallies.map(tally => tally.served) == settled.map(tally => tally.served)
  }

  unlent = List.filled_by(scenario.sites.size, site => {
    guests = settled.filter(tally => tally.flow.home != site).sum(tally => tally.served[site])
    limit = scenario.sites[site].guest_limit.at(now)
    min(max(true_spare(scenario, site, now), 0), limit) - guests
  })

  for home in 0..scenario.sites.size {
    own = settled.filter(tally => tally.flow.home == home)
    excess = max(-true_spare(scenario, home, now), 0)
    expect unlent[home] >= 0 and own.sum(sent_away) <= excess

    for tally in own {
      for host in 0..scenario.sites.size {
        if host == home or not is_near_enough(tally.flow.value, host) { continue }

        // A site stays overloaded only if the hosts that could help are full.
        is_stuck = tally.demand > sent_away(tally) and own.sum(sent_away) < excess
        expect not is_stuck or unlent[host] == 0

        // Nothing is served at home while more sensitive traffic is at a host that it could use.
        // Urgent traffic is let off if another site would take the room from ordinary traffic.
        expect tally.served[home] == 0 or own.all(other => {
          other.flow.limit_ms >= tally.flow.limit_ms
            or other.served[host] == 0
            or (is_contested(settled, home, host)
              and other.flow.is_urgent
              and not tally.flow.is_urgent)
        })

        // No urgent request is refused while a host that it could use serves ordinary guests.
        expect not tally.flow.is_urgent
          or tally.refused == 0
          or settled.all(
            other => other.flow.is_urgent or other.flow.home == host or other.served[host] == 0
          )
      }
    }
  }
}

test "once the changes and the losses stop, traffic settles and wastes no room" (seed: Int) {
  expect_to_settle_well(random_scenario(seed))
}

test "once guest limits stop changing, traffic settles and wastes no room within them" (seed: Int) {
  scenario = each(random_scenario(seed), contested_scenario(seed))
  expect_to_settle_well(with_reliable_network(with_guest_limits(scenario)))
}

test "two regions that compete within a class don't push out a more sensitive one" {
  expect_to_settle_well(random_scenario(10))
}

test "apart from what stays at a contested host, the least sensitive traffic is away" {
  expect_to_settle_well(with_reliable_network(contested_scenario(each(57, 1814, 2694))))
}

test "traffic settles with no urgent request refused beside ordinary guests" (seed: Int) {
  scenario = each(contested_scenario(seed), with_urgent_classes(random_scenario(seed)))
  expect_to_settle_well(with_reliable_network(scenario, keeps_cuts: true))
}

test "traffic settles when a rival takes room from a site with several regions" (seed: Int) {
  expect_to_settle_well(with_rival(patchy_scenario(seed), each(0, last_change - 1)))
}

test "urgent traffic doesn't keep making way for ordinary traffic that's then sent back" {
  seed = each(2731, 7881, 10397, 21229, 72505, 193027)
  expect_to_settle_well(with_rival(patchy_scenario(seed), last_change - 1))
}

// The same guests' requests once went up and down in turn, so that the room never came free.
test "room changes hands even if stale requests keep asking for it back" {
  scenario = contested_scenario(each(1092, 15278))
  expect_to_settle_well(with_reliable_network(scenario, keeps_cuts: true))
}
