// What became of one flow's requests, in a tick or over a whole run.
import ./scenario { Flow, SiteId }

pub type Tally {
  pub readonly flow: Frozen<Flow>,
  pub readonly demand: Size,
  // One amount for each site.
  pub readonly served: List<Size>,
  pub readonly refused: Size,
}
  claim @served.size == @flow.delays_ms.size
  // Every request is accounted for.
  claim @served.sum() + @refused == @demand
  // Nobody is served from beyond their class's delay limit.
  claim every site, amount in @served {
    amount == 0 or (@flow.delays_ms[site] is some(delay) and delay <= @flow.limit_ms)
  }

pub fn Tally.new(take flow: Frozen<Flow>) -> Tally {
  claim result.flow == old flow and result.demand == 0 and result.refused == 0
  claim every amount in result.served { amount == 0 }

  Tally { served: List.filled(flow.delays_ms.size, 0), flow, demand: 0, refused: 0 }
}

// Sends new requests to a site. They count as served there unless the site refuses them.
pub fn Tally.send(edit self, site: SiteId, amount: Size) {
  proved require @flow.may_use(site)
  claim @demand == old @demand + amount and @refused == old @refused and @flow == old @flow
  claim @served == (old @served).with_item_at(site, (old @served)[site] + amount)

  @served[site] += amount
  @demand += amount
}

pub fn Tally.refuse(edit self, site: SiteId, amount: Size) {
  require site < @served.size and amount <= @served[site]
  claim @demand == old @demand and @refused == old @refused + amount and @flow == old @flow
  claim @served == (old @served).with_item_at(site, (old @served)[site] - amount)

  @served[site] -= amount
  @refused += amount
}

// Adds another tally of the same flow to this one.
pub fn Tally.add(edit self, other: Tally) {
  require other.flow == @flow
  claim @flow == old @flow
  claim @demand == old @demand + other.demand and @refused == old @refused + other.refused
  claim every site, amount in @served { amount == (old @served)[site] + other.served[site] }

  for site, amount in other.served { @served[site] += amount }
  @demand += other.demand
  @refused += other.refused
}
