part of search

proof fn nothing_pairs(left: Side, i: Int, right: Side, j: Int) {
  require i >= 0 and left.calls.size == left.weights.size
  require j >= 0 and right.calls.size == right.weights.size
  require every at, call in left.calls { left.weights[at] <= 0 or not right.calls.has(call) }
  decreases left.calls.size - i + right.calls.size - j
  claim most_from(left, i, right, j) == 0

  if i < left.calls.size and j < right.calls.size {
    nothing_pairs(left, i + 1, right, j)
    nothing_pairs(left, i, right, j + 1)
  }
}

proof fn own_chain_scores_100(cases: [Case], chain: Chain) {
  require any call in chain.calls { is_telling(cases, call) }
  claim score_of(cases, chain, chain) == 100

  side = side_of(cases, chain)
  prove every at, call in chain.calls {
    if is_telling(cases, call) { side.weights[at] > 0 }
  }

  pairs_with_itself(side, 0)
  pairs_no_more_than_all(side, 0, side, 0)
}

proof fn pairs_with_itself(side: Side, at: Int) {
  require 0 <= at <= side.calls.size and side.calls.size == side.weights.size
  decreases side.calls.size - at
  claim most_from(side, at, side, at) >= 2 * side.weights[at..].sum()

  if at < side.calls.size { pairs_with_itself(side, at + 1) }
}

proof fn pairs_no_more_than_all(left: Side, i: Int, right: Side, j: Int) {
  require 0 <= i <= left.calls.size and left.calls.size == left.weights.size
  require 0 <= j <= right.calls.size and right.calls.size == right.weights.size
  require every weight in left.weights { weight >= 0 }
  require every weight in right.weights { weight >= 0 }
  decreases left.calls.size - i + right.calls.size - j
  claim most_from(left, i, right, j) <= left.weights[i..].sum() + right.weights[j..].sum()

  if i < left.calls.size and j < right.calls.size {
    pairs_no_more_than_all(left, i + 1, right, j)
    pairs_no_more_than_all(left, i, right, j + 1)
    pairs_no_more_than_all(left, i + 1, right, j + 1)
  }
}
