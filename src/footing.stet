// Judges a tick's moves by what they'd make a site refuse.
import ./route { Route }
import ./scenario { SiteId }

// Where a site's requests would go in this tick if none of them moved.
pub type Footing {
  home: SiteId,
  demand: [Size],
  // How many of the site's requests could stay at each site, its home included.
  room: [Size],
  sent: List<List<Size>>,
}

pub fn Footing.new(routes: [Route], demand: [Size], home: SiteId, room: [Size]) -> Footing {
  Footing { home, demand, room, sent: sent_by(routes, demand) }
}

// Whether a change to `routes` brings nothing home to be refused that could have stayed.
pub fn Footing.allows(self, routes: [Route]) -> Bool {
  sent = sent_by(routes, @demand)

  // A site refuses the least sensitive first, so a class competes only with those before it.
  var before = List.filled(@room.size, 0), after = copy before
  for flow, amounts in sent {
    for site, amount in amounts {
      before[site] += @sent[flow][site]
      after[site] += amount
    }

    if ends_class(routes, flow) and @refuses_more(before, after) { return false }
  }

  // Traffic that leaves home can hide a needless refusal, but then room stands empty at a host.
  if after[@home] <= @room[@home] { return true }
  for flow, amounts in sent {
    if amounts[@home] <= @sent[flow][@home] { continue }
    for host, amount in amounts {
      has_left = amount < @sent[flow][host]
      if has_left and after[host] < min(before[host], @room[host]) { return false }
    }
  }

  true
}

// Compares two loads at each site. What a host had no room for had to leave, and isn't counted.
fn Footing.refuses_more(self, before: [Int], after: [Int]) -> Bool {
  var had_to_leave = 0
  for host, room in @room {
    if host != @home {
      had_to_leave += max(before[host], room) - max(after[host], room)
    }
  }

  after[@home] - max(had_to_leave, 0) > max(before[@home], @room[@home])
}

// For each flow, how many requests go to each site.
fn sent_by(routes: [Route], demand: [Size]) -> List<List<Size>> {
  List.filled_by(routes.size, flow => routes[flow].dispatch(demand[flow]).served)
}

// Whether the next flow, if there is one, is less sensitive.
pub fn ends_class(routes: [Route], flow: Size) -> Bool {
  routes.get(flow + 1)?.flow.limit_ms != routes[flow].flow.limit_ms
}
