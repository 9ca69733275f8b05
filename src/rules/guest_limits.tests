// A site lends no more than its guest limit.
import server/scenarios { CommandResult }
import ../main { expect_output, expect_result }
import ../random_scenarios {
  busy_host_scenario, closing_hosts_scenario, contested_scenario, random_scenario,
  with_guest_limits,
}
import ../simulation { Simulation, routes_of }
import ../sketch { Sketch, api_and_bulk, policy_with, region, site }

test "whatever happens, a host keeps to its guest limit, and breaks no promise to do so" (
  seed: Int,
) {
  scenario = with_guest_limits(
    each(
      random_scenario(seed),
      busy_host_scenario(seed),
      closing_hosts_scenario(seed),
      contested_scenario(seed),
    )
  )
  var simulation = Simulation.new(scenario)
  for now in 0..scenario.ticks {
    tallies = simulation.advance()
    routes = routes_of(simulation)
    for host, site in scenario.sites {
      served = tallies.filter(tally => tally.flow.home != host).sum(tally => tally.served[host])
      promised = simulation.sites[host].lender.committed(now)
      expect served <= routes.sum(route => route.routed[host]) <= promised
      expect promised <= site.guest_limit.at(now)
    }
  }
}

test "what's over a host's guest limit goes farther" with scenarios {
  output = """
    region  class  demand   east  hub  far  refused
    e       video   3,000  2,000  470  290      240
    total           3,000  2,000  470  290      240

    messages: 78 sent, 0 lost, 0 repeated

    """
  sketch = Sketch {
    ticks: 20,
    sites: [site("east", 100), site("hub", 200, `"guest_limit": 30`), site("far", 200)],
    regions: [region("e", [("east", 5), ("hub", 10), ("far", 40)], `"video": 150`)],
  }

  expect_output(sketch, output)
}

test "a guest limit adds no room, and doesn't apply to a site's own traffic" with scenarios {
  output = """
    region  class  demand   east    hub    far  refused
    e       video   3,000  2,000      -    320      680
    h       video   2,400      -  2,400      -        -
    f       video   1,600      -      -  1,600        -
    total           7,000  2,000  2,400  1,920      680

    messages: 78 sent, 0 lost, 0 repeated

    """
  sketch = Sketch {
    ticks: 20,
    sites: [
      site("east", 100, `"guest_limit": 0`),
      site("hub", 200, `"guest_limit": 0`),
      site("far", 100, `"guest_limit": 500`),
    ],
    regions: [
      region("e", [("east", 5), ("hub", 10), ("far", 40)], `"video": 150`),
      region("h", [("hub", 5)], `"video": 120`),
      region("f", [("far", 5)], `"video": 80`),
    ],
  }

  expect_output(sketch, output)
}

test "guests share a limit evenly, and the target doesn't scale it" with scenarios {
  output = """
    region  class  demand   east   west    hub  refused
    e       video   2,600  2,000      -    320      280
    w       video   3,000      -  2,000    320      680
    h       video   1,000      -      -  1,000        -
    total           6,600  2,000  2,000  1,640      960

    messages: 78 sent, 0 lost, 0 repeated

    """
  sketch = Sketch {
    ticks: 20,
    policy: policy_with(target_percent: 90),
    sites: [site("east", 100), site("west", 100), site("hub", 200, `"guest_limit": 40`)],
    regions: [
      region("e", [("east", 5), ("hub", 10)], `"video": 130`),
      region("w", [("west", 5), ("hub", 10)], `"video": 150`),
      region("h", [("hub", 5)], `"video": 50`),
    ],
  }

  expect_output(sketch, output)
}

test "urgent traffic takes room within a guest limit, and none beyond it" with scenarios {
  output = """
    region  class  demand   east   west    hub  far  refused
    e       bulk    5,600  4,000      -    800  620      180
    w       api     5,000      -  4,000    420    -      580
    total          10,600  4,000  4,000  1,220  620      760

    messages: 237 sent, 0 lost, 0 repeated
    urgent: 580 of 5,000 refused

    """
  sketch = Sketch {
    ticks: 40,
    classes: api_and_bulk,
    sites: [
      site("east", 100),
      site("west", 100),
      site("hub", 500, `"guest_limit": 40`),
      site("far", 100),
    ],
    regions: [
      region("e", [("east", 5), ("hub", 10), ("far", 90)], `"bulk": 140`),
      region("w", [("west", 5), ("hub", 10), ("far", 90)], `"api": 100`, [(20, `"api": 150`)]),
    ],
  }

  expect_output(sketch, output)
}

// East is 50 over its capacity, and can spill only to hub.
fn with_hub(settings: Str) -> Sketch {
  Sketch {
    ticks: 20,
    sites: [site("east", 100), site("hub", 200, settings)],
    regions: [region("e", [("east", 5), ("hub", 10)], `"video": 150`)],
  }
}

test "room that a higher limit opens is lent after the calm" with scenarios {
  output = """
    region  class  demand   east  hub  refused
    e       video   4,500  3,000  500    1,000
    total           4,500  3,000  500    1,000

    messages: 59 sent, 0 lost, 0 repeated

    """
  hub = `"guest_limit": 10, "changes": [{"at": 10, "capacity": 300, "guest_limit": 30}]`
  policy = policy_with(more: `"calm_ticks": 5`)
  expect_output(Sketch { ..with_hub(hub), ticks: 30, policy }, output)
}

test "capacity and limit can change in separate entries, even at the same tick" with scenarios {
  output = """
    region  class  demand   east  hub  refused
    e       video   5,000  4,000  360      640
    total           5,000  4,000  360      640

    messages: 79 sent, 0 lost, 0 repeated

    """
  hub = """
    "changes": [
      \{"at": 5, "guest_limit": 20}, \{"at": 5, "capacity": 150}, \{"at": 12, "capacity": 300}
    ]
    """
  regions = [region("e", [("east", 5), ("hub", 10)], `"video": 100`, [(20, `"video": 150`)])]
  expect_output(Sketch { ..with_hub(hub), ticks: 40, regions }, output)
}

test "two changes to a limit at the same tick are a mistake" with scenarios {
  changes = `"changes": [{"at": 7, "guest_limit": 20}, {"at": 7, "guest_limit": 30}]`
  stderr = "spill: the guest limit of hub changes twice at tick 7\n"
  expect_result(with_hub(`"guest_limit": 10, ` + changes), CommandResult { exit_code: 1, stderr })
}

test "a change that gives neither capacity nor limit is a mistake" with scenarios {
  stderr = "spill: the change to hub at tick 7 gives neither capacity nor guest_limit\n"
  expect_result(with_hub(`"changes": [{"at": 7}]`), CommandResult { exit_code: 1, stderr })
}
