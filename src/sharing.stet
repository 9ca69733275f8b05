// Divides `total` evenly, except that nobody gets more than they want. Any odd units go to the
// first.
pub fn share_evenly(total: Size, wants: [Size]) -> List<Size> {
  claim result.size == wants.size
  claim every index, share in result { share <= wants[index] }
  claim result.sum() <= total
  claim result.sum() == total or result == wants

  var shares = List<Size>.filled(wants.size, 0), left = total
  while left > 0 and shares != wants {
    var waiting = 0
    for index, want in wants {
      if shares[index] < want { waiting += 1 }
    }

    portion = max(left / waiting, 1)
    for index, want in wants {
      extra = min(min(portion, left), want - shares[index])
      shares[index] += extra
      left -= extra
    }
  }

  shares
}

expect share_evenly(100, [80, 10, 80]) == [45, 10, 45]
expect share_evenly(5, [0, 9, 9]) == [0, 3, 2]
expect share_evenly(100, [7, 0]) == [7, 0]
expect share_evenly(100, []).is_empty()

test "nobody who is left short gets 2 less than someone else" (total: u8, wants: List<u8>) {
  shares = share_evenly(total, wants.map(want => Size(want)))
  for index, share in shares {
    if share < wants[index] { expect shares.all(other => other <= share + 1) }
  }
}
