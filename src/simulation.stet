// Runs a scenario one tick at a time.
import ./admission
import ./scenario { Scenario, Tick }
import ./tally { Tally }

pub type Simulation {
  scenario: Scenario,
  pub readonly now: Tick,
  // One tally for each of the scenario's demands, over all the ticks so far.
  pub readonly totals: List<Tally>,
}

pub fn Simulation.new(take scenario: Scenario) -> Simulation {
  totals = scenario.demands.map(demand => Tally.new(demand.flow))
  Simulation { scenario, now: 0, totals }
}

pub fn Simulation.is_over(self) -> Bool { @now >= @scenario.ticks }

pub fn Simulation.advance(edit self) {
  var tallies = @scenario.demands.map(demand => {
    var tally = Tally.new(demand.flow)
    tally.send(demand.flow.home, demand.requests.at(@now))
    tally
  })

  for id, site in @scenario.sites { admission.admit(edit tallies, id, site.capacity.at(@now)) }
  for index, tally in tallies { @totals[index].add(tally) }
  @now += 1
}
