// How a host takes room from ordinary traffic, for urgent traffic that would be refused without it.
// Each list has an entry for each guest.
import ./messages { Request }
import ./sharing { share_evenly }

// Given the `amounts` that the guests would be promised otherwise, returns what each one's urgent
// traffic is due. It keeps what it has, and those that need more share the rest evenly.
pub fn urgent_due(spare: Size, amounts: [Size], requests: [Request], needed: [Size]) -> List<Size> {
  require amounts.size == requests.size == needed.size and amounts.sum() <= spare
  claim result.size == amounts.size and result.sum() <= spare
  claim every guest, amount in result {
    has = min(amounts[guest], requests[guest].urgent)
    has <= amount <= has + max(needed[guest] - amounts[guest], 0)
  }

  kept = urgent_parts(amounts, requests)
  taken = share_evenly(spare - kept.sum(), shortfalls(amounts, needed))
  List.filled_by(amounts.size, guest => kept[guest] + taken[guest])
}

// Returns the most that each guest's urgent traffic would be due, however much it needed. That's
// the room that the guest has `held`, and an even share of what no other urgent traffic has.
pub fn most_due(
  spare: Size,
  amounts: [Size],
  requests: [Request],
  needed: [Size],
  held: [Size],
) -> List<Size> {
  if requests.all(request => request.urgent == 0) { return List.filled(amounts.size, spare) }

  kept = urgent_parts(amounts, requests)
  short = shortfalls(amounts, needed)
  takers = List<Size>.filled_by(short.size, guest => guest).filter(guest => short[guest] > 0)
  not_urgent = spare - kept.sum()
  List.filled_by(amounts.size, guest => {
    most = kept[guest] + not_urgent
    own = max(amounts[guest], held[guest])
    if own >= most or takers.is_empty() { return most }

    // Its place among the others decides who gets any odd units.
    before = takers.filter(other => other < guest).map(other => short[other])
    after = takers.filter(other => other > guest).map(other => short[other])
    contested: Size = most - own
    own + share_evenly(contested, before + [contested] + after)[before.size]
  })
}

pub fn urgent_parts(amounts: [Size], requests: [Request]) -> List<Size> {
  List.filled_by(amounts.size, guest => min(amounts[guest], requests[guest].urgent))
}

pub fn shortfalls(amounts: [Size], needed: [Size]) -> List<Size> {
  List.filled_by(amounts.size, guest => max(needed[guest] - amounts[guest], 0))
}
