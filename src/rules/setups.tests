// The scenarios that the tests of more than one rule start from.
import ../helpers { schedule }
import ../policy { Policy }
import ../scenario { Faults, Scenario }
import ../scenario_file
import ../sketch { Sketch, api_and_bulk, chat_and_bulk, region, site }

pub const surge: [u8] = embed "../../examples/surge.json"
pub const busy_neighbor: [u8] = embed "../../examples/busy-neighbor.json"

// The busy neighbor, with no faults, no wait for calm, and steps that move everything at once.
pub fn quick_busy_neighbor() -> Scenario {
  var scenario = scenario_file.parse(busy_neighbor)
  scenario.faults = Faults {}
  scenario.policy = Policy {
    step: 50,
    return_step: 50,
    calm_ticks: 0,
    lease_ticks: 20,
    target_percent: 100,
  }

  scenario
}

// Oslo is 40 over its capacity, and its bulk can go only to Rome, which closes at 40. Its chat can
// go only to Bern. Rome has no visitors of its own.
pub fn rome_closes() -> Scenario {
  var scenario = Sketch {
    ticks: 41,
    classes: chat_and_bulk,
    sites: [
      site("oslo", 100),
      site("rome", 100, `"maintenance": [{"from": 40, "until": 50}]`),
      site("bern", 100),
    ],
    regions: [
      region("east", [("oslo", 5), ("bern", 20)], `"chat": 100`),
      region("west", [("oslo", 5), ("rome", 20)], `"bulk": 40`),
      region("south", [("rome", 5)], `"chat": 1`),
    ],
  }.scenario()

  scenario.demands[2].requests = schedule([])
  scenario
}

// East's downloads fill Hub from the start. From 10, West's api is 30 over its capacity, and goes
// to Rome, which is closed from 50.
pub fn api_at_rome() -> Scenario {
  Sketch {
    ticks: 60,
    classes: api_and_bulk,
    sites: [
      site("east", 100),
      site("west", 100),
      site("hub", 40),
      site("rome", 30, `"maintenance": [{"from": 50, "until": 60}]`),
    ],
    regions: [
      region("e", [("east", 5), ("hub", 10)], `"bulk": 140`),
      region("w", [("west", 5), ("hub", 10), ("rome", 20)], "", [(10, `"api": 130, "bulk": 50`)]),
    ],
  }.scenario()
}
