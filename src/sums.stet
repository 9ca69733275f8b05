// Facts about sums, for the other modules' proofs.

// A sum over some positions, in any order, is the sum over all of them with the others left out.
pub proof fn sum_by_positions(positions: [Size], size: Int, term: fn(Int) -> Int) {
  require positions.all_distinct(position => position)
  require every position in positions { position < size }
  claim positions.sum(position => term(position))
    == range_list(0, size).sum(at => if is_among(positions, at) { term(at) } else { 0 })
  decreases positions.size

  last = positions.last() else return
  rest = positions[..positions.size - 1]
  sum_by_positions(rest, size, term)
  sum_differs_at(
    range_list(0, size),
    last,
    at => if is_among(positions, at) { term(at) } else { 0 },
    at => if is_among(rest, at) { term(at) } else { 0 },
  )
}

pub spec fn is_among(positions: [Size], at: Int) -> Bool {
  any position in positions { position == at }
}
