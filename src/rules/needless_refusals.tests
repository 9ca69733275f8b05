// Traffic that could stay where it's served isn't brought home to be refused, or to have other
// traffic refused. falling_limits.tests has more of this rule, for the ticks before a limit falls.
import server/scenarios
import ../helpers { schedule }
import ../main { expect_output }
import ../random_scenarios {
  closing_hosts_scenario, contested_scenario, last_change, patchy_scenario, with_closures_ahead,
  with_guest_limits, with_late_change, with_reliable_network, with_urgent_classes,
}
import ../scenario { Period, Scenario, SiteId, no_limit }
import ../simulation {
  Simulation, is_closing, own_flows, routes_of, run, sent_away, true_spare, unmoved_tallies,
}
import ../site as node { Site }
import ../sketch { Sketch, policy_with, region, site }
import ../tally { Tally }

// London closes at 60. Its chat can go only to Paris, which its downloads fill, and they can also
// go to Madrid.
fn home_closes() -> Sketch {
  Sketch {
    ticks: 60,
    policy: policy_with(step: 100, return_step: 25),
    classes: `"chat": {"limit_ms": 20}, "downloads": {"limit_ms": 200}`,
    sites: [
      site("london", 1000, `"maintenance": [{"from": 60, "until": 70}]`),
      site("paris", 1000),
      site("madrid", 500),
    ],
    regions: [
      region(
        "england",
        [("london", 5), ("paris", 15), ("madrid", 35)],
        `"chat": 1000, "downloads": 1000`,
      ),
    ],
  }
}

test "a site's own notice gets nothing refused, and it still empties as far as it can" {
  ticks = run(home_closes().scenario())
  expect ticks[13..60].all(tallies => tallies.all(tally => tally.refused == 0))
  expect ticks[59].map(tally => tally.served) == [[0, 1000, 0], [500, 0, 500]]
}

test "during a site's notice, its downloads come home only as its chat leaves" with scenarios {
  output = """
    region   class      demand  london   paris  madrid  refused
    england  chat       47,000  45,700   1,300       -        -
    england  downloads  47,000   1,300  35,700   1,500    8,500
    total               94,000  47,000  37,000   1,500    8,500

    messages: 186 sent, 0 lost, 0 repeated

    """
  expect_output(Sketch { ..home_closes(), ticks: 47 }, output)
}

// London closes for maintenance, and its only host has room for either its chat or its downloads.
fn home_closes_one_host() -> Sketch {
  Sketch {
    ticks: 65,
    policy: policy_with(step: 100, return_step: 25),
    classes: `"chat": {"limit_ms": 20}, "downloads": {"limit_ms": 200}`,
    sites: [
      site("london", 1000, `"maintenance": [{"from": 60, "until": 70}]`),
      site("paris", 1000),
    ],
    regions: [region("england", [("london", 5), ("paris", 15)], `"chat": 1000, "downloads": 1000`)],
  }
}

test "during a site's notice, chat still swaps with downloads at a full host" with scenarios {
  output = """
    region   class       demand  london   paris  refused
    england  chat        65,000  44,500  20,500        -
    england  downloads   65,000  15,500  36,000   13,500
    total               130,000  60,000  56,500   13,500

    messages: 129 sent, 0 lost, 0 repeated

    """
  expect_output(home_closes_one_host(), output)
}

// Paris closes at 80, while it has downloads from a full London whose regions reach different
// hosts.
fn host_closes() -> Sketch {
  Sketch {
    ticks: 80,
    policy: policy_with(step: 100, return_step: 50, more: `"notice_ticks": 40`),
    classes: `"chat": {"limit_ms": 40}, "video": {"limit_ms": 60}, `
      + `"downloads": {"limit_ms": 200}`,
    sites: [
      site("london", 500),
      site("madrid", 2000),
      site("oslo", 500),
      site("paris", 2000, `"maintenance": [{"from": 80, "until": 90}]`),
    ],
    regions: [
      region("scotland", [("london", 5), ("oslo", 20)], `"chat": 500`),
      region("wales", [("london", 5), ("madrid", 30)], `"video": 500`),
      region("england", [("london", 5), ("paris", 15), ("madrid", 30)], `"downloads": 2000`),
    ],
  }
}

test "a host's notice gets nothing refused, even once it has closed" {
  ticks = run(Scenario { ..host_closes().scenario(), ticks: 120 })
  expect ticks[28..].all(tallies => tallies.all(tally => tally.refused == 0))
}

test "during a host's notice, video doesn't come home to a full site" with scenarios {
  output = """
    region    class       demand  london  madrid  oslo   paris  refused
    scotland  chat        29,000  29,000       -     -       -        -
    wales     video       29,000       -  16,000     -       -   13,000
    england   downloads  116,000       -  12,000     -  77,000   27,000
    total                174,000  29,000  28,000     -  77,000   40,000

    messages: 345 sent, 0 lost, 0 repeated

    """
  expect_output(Sketch { ..host_closes(), ticks: 58 }, output)
}

// Whether every message that a guest could be going by says that a host is closing, and doesn't
// need its room back. `history` has the sites as they were at the start of each tick so far.
fn is_closing_and_idle(scenario: Scenario, history: [List<Site>], host: SiteId) -> Bool {
  now = history.size - 1
  for then in max(now - scenario.faults.max_delay_ticks, 0)..=now {
    if not is_closing(scenario, host, then) { return false }
    if history[then][host].lender.committed(then) > true_spare(scenario, host, then) {
      return false
    }
  }

  true
}

fn expect_no_needless_refusals(scenario: Scenario) {
  var simulation = Simulation.new(scenario), history = List<List<Site>>()
  for now in 0..scenario.ticks {
    history.push(simulation.sites)
    tallies = simulation.advance()
    heard_of = history[max(now + 1 - scenario.faults.max_delay_ticks, 0)]
    for guest, site in simulation.sites {
      before = history[now][guest].router.routes
      could_stay = List.filled_by(scenario.sites.size, host => {
        held = heard_of[host].lender.promised[guest].room_at(now)
        is_closing_and_idle(scenario, history, host)
          and before.sum(route => route.routed[host]) <= held
      })

      var refused_at_home = 0
      for flow, index in own_flows(simulation, guest) {
        sent = site.router.routes[flow].dispatch(tallies[index].demand)
        refused_at_home += sent.served[guest] - tallies[index].served[guest]
      }

      for flow, index in own_flows(simulation, guest) {
        // What left those hosts, less what other hosts took in, has come home.
        var came_home = 0
        was_sent = before[flow].dispatch(tallies[index].demand).served
        for host, sent in site.router.routes[flow].dispatch(tallies[index].demand).served {
          left = was_sent[host] - sent
          if host != guest and (could_stay[host] or left < 0) { came_home += left }
        }

        expect came_home <= 0 or refused_at_home == 0
      }
    }
  }
}

test "no traffic leaves an idle closing host for a home that has to refuse requests" (seed: Int) {
  scenario = closing_hosts_scenario(seed)
  expect_no_needless_refusals(each(scenario, with_urgent_classes(scenario)))
}

test "no traffic leaves an idle closing host for room at home that isn't free yet" {
  expect_no_needless_refusals(closing_hosts_scenario(each(90, 149, 180, 189, 286, 337)))
}

test "nothing leaves an idle closing host to be refused, while others' room is contested" (
  seed: Int,
) {
  var scenario = with_reliable_network(contested_scenario(seed))
  scenario.sites[0].maintenance = [Period { from: last_change - 5, until: last_change }]
  expect_no_needless_refusals(scenario)
}

test "nothing leaves an idle closing host to be refused, while guest limits change" (seed: Int) {
  scenario = with_guest_limits(closing_hosts_scenario(seed))
  expect_no_needless_refusals(each(scenario, with_urgent_classes(scenario)))
}

test "urgent traffic isn't sent home from a closing host in place of going to an open one" {
  expect_no_needless_refusals(with_urgent_classes(closing_hosts_scenario(each(337, 7039))))
}

// A tick's tallies, and what they'd have been if nothing had moved in it.
data Outcome { moved: List<Tally>, unmoved: List<Tally>, has_promise_run_out: Bool }

fn next_outcome(edit simulation: Simulation) -> Outcome {
  unmoved = unmoved_tallies(simulation)
  routes = routes_of(simulation)
  has_promise_run_out = simulation.sites.any(host => {
    routes.sum(route => route.routed[host.id]) > host.lender.committed(simulation.now)
  })

  Outcome { moved: simulation.advance(), unmoved, has_promise_run_out }
}

// How many more the moves got refused, of a class together with the more sensitive ones.
fn Outcome.extra_refused(self, class: Size) -> Int {
  limit_ms = [20, 40, 60][class]
  @moved.sum(tally => if tally.flow.limit_ms <= limit_ms { tally.refused } else { 0 })
    - @unmoved.sum(tally => if tally.flow.limit_ms <= limit_ms { tally.refused } else { 0 })
}

// Whether traffic came home to a full site, while the room that it left stands empty.
fn Outcome.wastes_room(self) -> Bool {
  if @moved.all(tally => tally.refused == 0) { return false }
  for index, tally in @moved {
    before = @unmoved[index]
    if sent_away(tally) >= sent_away(before) { continue }
    for host in 1..tally.served.size {
      is_emptier = @moved.sum(each => each.served[host]) < @unmoved.sum(each => each.served[host])
      if is_emptier and tally.served[host] < before.served[host] { return true }
    }
  }

  false
}

// Only site 0 has visitors, so its hosts never need their room back.
fn expect_moves_to_refuse_nobody(scenario: Scenario) {
  var simulation = Simulation.new(scenario)
  outcomes = List.filled_by(scenario.ticks, _ => next_outcome(edit simulation))
  is_falling = scenario.sites.any(site => site.guest_limit.at(scenario.ticks) < no_limit)
  for now, outcome in outcomes {
    if outcome.has_promise_run_out { continue }

    // Just before a limit falls, it can take several ticks to make way for more sensitive traffic.
    may_be_making_way = is_falling and now + scenario.policy.lease_ticks >= scenario.ticks
    var has_made_way = false
    for class in 0..3 {
      expect outcome.extra_refused(class) <= 0 or has_made_way
      if may_be_making_way
          and class < 2
          and outcomes[now..].any(later => later.extra_refused(class) < 0) {
        has_made_way = true
      }
    }

    expect not outcome.wastes_room() or has_made_way
  }
}

test "a site's moves get no more refused than standing still, whatever is closing" (seed: Int) {
  var scenario = with_closures_ahead(patchy_scenario(seed))
  if each(false, true) { scenario = with_late_change(scenario) }
  expect_moves_to_refuse_nobody(each(scenario, with_urgent_classes(scenario)))
}

test "a site's moves get no more refused than standing still, as all its hosts' limits fall" (
  seed: Int,
) {
  var scenario = with_late_change(patchy_scenario(seed))
  limit = each(100, 300)
  for edit site in scenario.sites {
    site.guest_limit = schedule([(0, no_limit), (scenario.ticks, limit)])
  }

  expect_moves_to_refuse_nobody(each(scenario, with_urgent_classes(scenario)))
}
