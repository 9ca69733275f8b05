// Reads a scenario from JSON, and checks that it makes sense. README.md describes the format.
import json { Json }
import ./policy { Percent, Policy, Positive }
import ./scenario {
  Change, Cut, Demand, Faults, Flow, Period, Scenario, Schedule, SiteId, SiteSetup, Tick, no_limit,
}

pub data BadScenario { message: Text }

data ScenarioFile {
  ticks: Tick,
  policy: Policy,
  network: NetworkEntry = NetworkEntry {},
  classes: Map<Text, ClassEntry>,
  sites: Map<Text, SiteEntry>,
  regions: Map<Text, RegionEntry>,
}

ScenarioFile is Json

data NetworkEntry {
  seed: Int = 1,
  loss_percent: Percent = 0,
  repeat_percent: Percent = 0,
  max_delay_ticks: Positive = 1,
  cuts: List<CutEntry> = [],
}

data CutEntry { sites: List<Text>, during: Period }

data ClassEntry { limit_ms: Size, urgent: Bool = false }

data SiteEntry {
  capacity: Size,
  guest_limit: Size?,
  changes: List<SiteChange> = [],
  maintenance: List<Period> = [],
}

data SiteChange { at: Tick, capacity: Size?, guest_limit: Size? }

data RegionEntry {
  home: Text,
  delay_ms: Map<Text, Size>,
  demand: Map<Text, Size>,
  changes: List<DemandChange> = [],
}

data DemandChange { at: Tick, demand: Map<Text, Size> }

pub fn parse(source: [u8]) -> Scenario {
  file = json.decode_strict<ScenarioFile>(source) catch e { fail BadScenario { message: "{e}" } }
  check_urgent_limits(file.classes)

  var sites = List<SiteSetup>(), demands = List<Demand>()
  for name, site in file.sites { sites.push(read_site(name, site)) }
  for name, region in file.regions { demands.append(read_region(file, name, region)) }
  check_countable(file.ticks, demands)
  check_last_tick(file)

  Scenario {
    ticks: file.ticks,
    policy: file.policy,
    faults: read_faults(file),
    sites,
    demands,
    has_urgent_class: file.classes.any((_, entry) => entry.urgent),
  }
}

fn read_faults(file: ScenarioFile) -> Faults {
  site_names = file.sites.keys()
  network = file.network
  Faults {
    seed: network.seed,
    loss_percent: network.loss_percent,
    repeat_percent: network.repeat_percent,
    max_delay_ticks: network.max_delay_ticks,
    cuts: network.cuts.map(cut => {
      Cut { sites: cut.sites.map(name => find_site(site_names, name, "a cut")), during: cut.during }
    }),
  }
}

fn read_site(name: Str, site: SiteEntry) -> SiteSetup {
  var capacities = List<Change>(), limits = List<Change>()
  for change in site.changes {
    if change.capacity is none and change.guest_limit is none {
      fail BadScenario {
        message: "the change to {name} at tick {change.at} gives neither capacity nor guest_limit",
      }
    }

    if change.capacity is some(amount) { capacities.push(Change { at: change.at, amount }) }
    if change.guest_limit is some(amount) { limits.push(Change { at: change.at, amount }) }
  }

  capacity = read_schedule("the capacity of {name}", site.capacity, capacities)
  guest_limit = read_schedule("the guest limit of {name}", site.guest_limit else no_limit, limits)
  SiteSetup { name, capacity, maintenance: site.maintenance, guest_limit }
}

// Returns a Demand for each class in which the region ever has traffic.
fn read_region(file: ScenarioFile, name: Str, region: RegionEntry) -> List<Demand> {
  site_names = file.sites.keys()
  home = find_site(site_names, region.home, "region {name}")
  var delays_ms = List<Size?>.filled(site_names.size, none)
  for site, delay in region.delay_ms {
    delays_ms[find_site(site_names, site, "region {name}")] = delay
  }

  home_delay = delays_ms[home]
    else fail BadScenario { message: "region {name} has no delay to its home, {region.home}" }
  check_classes(file, name, region.demand)
  for change in region.changes { check_classes(file, name, change.demand) }

  var demands = List<Demand>()
  for class, entry in file.classes {
    requests = read_requests(name, region, class)
    if requests.peak() == 0 { continue }
    if home_delay > entry.limit_ms {
      fail BadScenario {
        message: "region {name} is {home_delay} ms from its home, {region.home}, "
          + "but {class} has a limit of {entry.limit_ms} ms",
      }
    }

    flow = Flow {
      region: name,
      class,
      limit_ms: entry.limit_ms,
      home,
      delays_ms,
      is_urgent: entry.urgent,
    }

    demands.push(Demand { flow: Frozen.of(flow), requests })
  }

  demands.sorted_by(demand => demand.flow.limit_ms)
}

fn read_requests(name: Str, region: RegionEntry, class: Str) -> Schedule {
  changes = region.changes.filter_map(change => change.demand.get(class)
    .map(amount => Change { at: change.at, amount }))
  read_schedule("the demand for {class} in {name}", region.demand.get(class) else 0, changes)
}

fn read_schedule(subject: Str, initial: Size, changes: [Change]) -> Schedule {
  in_order = changes.sorted_by(change => change.at)
  for index in 1..in_order.size {
    if in_order[index - 1].at == in_order[index].at {
      fail BadScenario { message: "{subject} changes twice at tick {in_order[index].at}" }
    }
  }

  Schedule { changes: [Change { at: 0, amount: initial }] + in_order }
}

fn find_site(site_names: [Text], name: Str, named_by: Str) -> SiteId {
  site_names.find(name)
    else fail BadScenario { message: "{named_by} names an unknown site: {name}" }
}

fn check_classes(file: ScenarioFile, region: Str, demand: Map<Text, Size>) {
  for class, _ in demand {
    if not file.classes.has(class) {
      fail BadScenario { message: "region {region} names an unknown class: {class}" }
    }
  }
}

// Sites refuse requests in order of their limits, so this makes urgent ones the last to be refused.
fn check_urgent_limits(classes: Map<Text, ClassEntry>) {
  for name, class in classes {
    if not class.urgent { continue }
    for other_name, other in classes {
      if other.urgent or class.limit_ms < other.limit_ms { continue }
      fail BadScenario {
        message: "urgent class {name} has a limit of {class.limit_ms} ms, "
          + "which isn't lower than the {other.limit_ms} ms of ordinary class {other_name}",
      }
    }
  }
}

// Every total in a run is at most its peak demand times its length, so this keeps them all exact.
fn check_countable(ticks: Tick, demands: [Demand]) {
  var per_tick_left = Size.largest() / max(ticks, 1)
  for demand in demands {
    per_tick_left -= demand.requests.peak()
    if per_tick_left < 0 {
      fail BadScenario {
        message: "too many requests to count: peak demand times ticks is over 2^56",
      }
    }
  }
}

// Promises and messages from the end of a run name ticks that are after it.
fn check_last_tick(file: ScenarioFile) {
  if file.ticks + max(file.policy.lease_ticks, file.network.max_delay_ticks) > Size.largest() {
    fail BadScenario { message: "too many ticks to count: a lease or a delay would end after 2^56" }
  }
}
