// Where one flow's home sends its requests.
import ./scenario { Flow, SiteId }
import ./tally { Tally }

pub type Route {
  pub readonly flow: Frozen<Flow>,
  // The other sites within the flow's delay limit, nearest first.
  pub readonly hosts: List<SiteId>,
  // The most requests that go to each site in a tick. The rest stay home.
  pub readonly routed: List<Size>,
}
  claim @routed.size == @flow.delays_ms.size
  claim every host in @hosts { host != @flow.home and @flow.may_use(host) }

pub fn Route.new(take flow: Frozen<Flow>) -> Route {
  hosts = List<SiteId>
    .filled_by(flow.delays_ms.size, site => site)
    .filter(site => site != flow.home and flow.may_use(site))
    .sorted_by(site => flow.delays_ms[site] else panic("a host has a delay"))
  Route { routed: List.filled(flow.delays_ms.size, 0), flow, hosts }
}

pub fn Route.away(self) -> Int { @routed.sum() }

pub fn Route.raise(edit self, host: SiteId, amount: Size) {
  require @flow.may_use(host) and host != @flow.home
  claim @routed == (old @routed).with_item_at(host, (old @routed)[host] + amount)
  claim @flow == old @flow and @hosts == old @hosts

  @routed[host] += amount
}

pub fn Route.lower(edit self, host: SiteId, amount: Size) {
  require host < @routed.size and amount <= @routed[host]
  claim @routed == (old @routed).with_item_at(host, (old @routed)[host] - amount)
  claim @flow == old @flow and @hosts == old @hosts

  @routed[host] -= amount
}

// Lowers the route toward `goal` until no more than `keep` is away. The farthest hosts go first.
pub fn Route.withdraw_to(edit self, keep: Int, goal: [Size]) {
  claim @flow == old @flow and @hosts == old @hosts
  claim every site, amount in @routed { amount <= (old @routed)[site] }
  claim @routed.sum() >= min(keep, (old @routed).sum())

  var excess = @away() - keep
  for host in reverse @hosts {
    amount = min(excess, @routed[host] - goal[host])
    if amount > 0 {
      @routed[host] -= amount
      excess -= amount
    }
  }
}

// Sends a tick's requests on their way. If there are fewer than the route has room for, the nearest
// hosts get them.
pub fn Route.dispatch(self, demand: Size) -> Tally {
  claim result.flow == @flow and result.demand == demand and result.refused == 0
  claim every site, amount in result.served { site == @flow.home or amount <= @routed[site] }

  var tally = Tally.new(@flow)
  for host in @hosts {
    tally.send(host, min(demand - tally.demand, @routed[host] - tally.served[host]))
  }

  tally.send(@flow.home, demand - tally.demand)
  tally
}
