// Divides `total` evenly, except that nobody gets more than they want. Any odd units go to the
// first.
pub fn share_evenly(total: Size, wants: [Size]) -> List<Size> {
  claim result.size == wants.size
  claim every index, share in result { share <= wants[index] }
  claim result.sum() <= total
  claim result.sum() == total or result == wants

  var shares = List<Size>.filled(wants.size, 0), left = total
  while left > 0 and shares != wants {
    var waiting = 0
    for index, want in wants {
      if shares[index] < want { waiting += 1 }
    }

    portion = max(left / waiting, 1)
    for index, want in wants {
      extra = min(min(portion, left), want - shares[index])
      shares[index] += extra
      left -= extra
    }
  }

  shares
}

// The same, but the `urgent` part of each want goes first, and the rest share what's left.
pub fn share_urgent_first(total: Size, wants: [Size], urgent: [Size]) -> List<Size> {
  require urgent.size == wants.size
  claim result.size == wants.size
  claim every index, share in result { share <= wants[index] }
  claim result.sum() <= total
  claim result.sum() == total or result == wants
  claim is_urgent_first(result, wants, urgent)

  if urgent.all(amount => amount == 0) { return share_evenly(total, wants) }

  parts = List<Size>.filled_by(wants.size, index => min(wants[index], urgent[index]))
  first = share_evenly(total, parts)
  others = List<Size>.filled_by(wants.size, index => wants[index] - parts[index])
  rest = share_evenly(total - first.sum(), others)
  List.filled_by(wants.size, index => first[index] + rest[index])
}

// Whether all that's urgent is met, or else nothing else gets a share.
pub spec fn is_urgent_first(shares: [Size], wants: [Size], urgent: [Size]) -> Bool {
  shares.size == wants.size == urgent.size
    and ((every index, share in shares { share >= min(wants[index], urgent[index]) })
      or every index, share in shares { share <= urgent[index] })
}

expect share_urgent_first(100, [80, 10, 80], [0, 0, 60]) == [15, 10, 75]
expect share_urgent_first(50, [80, 10, 80], [40, 0, 60]) == [25, 0, 25]

expect share_evenly(100, [80, 10, 80]) == [45, 10, 45]
expect share_evenly(5, [0, 9, 9]) == [0, 3, 2]
expect share_evenly(100, [7, 0]) == [7, 0]
expect share_evenly(100, []).is_empty()

test "nobody who is left short gets 2 less than someone else" (total: u8, wants: List<u8>) {
  shares = share_evenly(total, wants.map(want => Size(want)))
  for index, share in shares {
    if share < wants[index] { expect shares.all(other => other <= share + 1) }
  }
}
