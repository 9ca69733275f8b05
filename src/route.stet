// Where one flow's home sends its requests.
import ./scenario { Flow, SiteId }
import ./sums { sum_by_positions }
import ./tally { Tally }

pub type Route {
  pub readonly flow: Frozen<Flow>,
  // The other sites within the flow's delay limit, nearest first.
  pub readonly hosts: List<SiteId>,
  // The most requests that go to each site in a tick. The rest stay home.
  pub readonly routed: List<Size>,
}
  claim @routed.size == @flow.delays_ms.size
  claim @flow.may_use(@flow.home)
  claim every host in @hosts { host != @flow.home and @flow.may_use(host) }
  claim @hosts.all_distinct(host => host)
  claim every site, amount in @routed { amount == 0 or @hosts.has(site) }

pub fn Route.new(take flow: Frozen<Flow>) -> Route {
  require flow.may_use(flow.home)
  claim result.flow == old flow and every amount in result.routed { amount == 0 }

  hosts = List<SiteId>
    .filled_by(flow.delays_ms.size, site => site)
    .filter(site => site != flow.home and flow.may_use(site))
    .sorted_by(site => flow.delays_ms[site] else panic("a host has a delay"))
  Route { routed: List.filled(flow.delays_ms.size, 0), flow, hosts }
}

pub fn Route.away(self) -> Int { @routed.sum() }

pub fn Route.raise(edit self, host: SiteId, amount: Size) {
  proved require @hosts.has(host)
  claim @routed == (old @routed).with_item_at(host, (old @routed)[host] + amount)
  claim @flow == old @flow and @hosts == old @hosts

  @routed[host] += amount
}

pub fn Route.lower(edit self, host: SiteId, amount: Size) {
  require host < @routed.size and amount <= @routed[host]
  claim @routed == (old @routed).with_item_at(host, (old @routed)[host] - amount)
  claim @flow == old @flow and @hosts == old @hosts

  @routed[host] -= amount
}

// Lowers the route toward `goal` until no more than `keep` is away. The farthest hosts go first.
pub fn Route.withdraw_to(edit self, keep: Int, goal: [Size]) {
  claim @flow == old @flow and @hosts == old @hosts
  claim every site, amount in @routed { amount <= (old @routed)[site] }
  claim every site, amount in @routed { amount == (old @routed)[site] or amount >= goal[site] }
  claim @routed.sum() >= min(keep, (old @routed).sum())

  var excess = @away() - keep
  for host in reverse @hosts {
    amount = min(excess, @routed[host] - goal[host])
    if amount > 0 {
      @routed[host] -= amount
      excess -= amount
    }
  }
}

// The same, but it only gives up room that `demand` leaves empty. If room that's in use went, its
// requests would jump to a farther host's empty room, with no step limit.
pub fn Route.withdraw_unused(edit self, demand: Size, keep: Size, goal: [Size]) {
  claim @flow == old @flow and @hosts == old @hosts
  claim every site, amount in @routed { amount <= (old @routed)[site] }
  claim @routed.sum() >= min(max(demand, keep), (old @routed).sum())
  claim every site, amount in @routed {
    site == @flow.home or amount >= (old self).sent_to(site, demand)
  }

  if @away() <= max(demand, keep) { return }
  in_use = @dispatch(demand).served
  @withdraw_to(
    max(demand, keep),
    List.filled_by(in_use.size, site => max(goal[site], in_use[site])),
  )
}

// How many of a tick's requests go to a site. If there are fewer than the route has room for, the
// nearest hosts get them.
pub spec fn Route.sent_to(self, site: SiteId, demand: Int) -> Int {
  if site == @flow.home { return max(demand - @routed.sum(), 0) }
  rank = @hosts.find(site) else return 0
  min(@routed[site], max(demand - @room_in_nearest(rank), 0))
}

spec fn Route.room_in_nearest(self, count: Int) -> Int {
  @hosts[..count.clamp(0, @hosts.size)].sum(host => @routed.get(host) else 0)
}

// Sends a tick's requests on their way.
pub fn Route.dispatch(self, demand: Size) -> Tally {
  claim result.flow == @flow and result.demand == demand and result.refused == 0
  claim every site, amount in result.served { site == @flow.home or amount <= @routed[site] }
  claim every site, amount in result.served { amount == @sent_to(site, demand) }

  var tally = Tally.new(@flow)
  for rank, host in @hosts {
    invariant tally.flow == @flow and tally.refused == 0
    invariant tally.demand == min(demand, @room_in_nearest(rank))
    invariant every site, amount in tally.served {
      amount == if @hosts[..rank].has(site) { @sent_to(site, demand) } else { 0 }
    }

    prove @hosts.find(host) == rank
    tally.send(host, min(demand - tally.demand, @routed[host]))
  }

  proof sum_by_positions(@hosts, @routed.size, site => @routed.get(site) else 0)
  prove tally.demand == min(demand, @routed.sum()) and tally.served[@flow.home] == 0
  tally.send(@flow.home, demand - tally.demand)
  tally
}
