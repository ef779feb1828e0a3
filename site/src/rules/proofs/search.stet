part of search

proof fn nothing_pairs(left: Side, i: Int, right: Side, j: Int) {
  require i >= 0 and left.calls.size == left.weights.size
  require j >= 0 and right.calls.size == right.weights.size
  require every at, call in left.calls { left.weights[at] <= 0 or not right.calls.has(call) }
  decreases left.calls.size - i + right.calls.size - j
  claim most_from(left, i, right, j) == 0

  if i < left.calls.size and j < right.calls.size {
    nothing_pairs(left, i + 1, right, j)
    nothing_pairs(left, i, right, j + 1)
  }
}

proof fn own_chain_scores_100(cases: [Case], chain: Chain) {
  require any call in chain.calls { is_telling(cases, call) }
  claim score_of(cases, chain, chain) == 100

  side = side_of(cases, chain)
  prove every at, call in chain.calls {
    if is_telling(cases, call) { side.weights[at] > 0 }
  }

  pairs_with_itself(side, 0)
  pairs_no_more_than_all(side, 0, side, 0)
}

proof fn pairs_with_itself(side: Side, at: Int) {
  require 0 <= at <= side.calls.size and side.calls.size == side.weights.size
  decreases side.calls.size - at
  claim most_from(side, at, side, at) >= 2 * side.weights[at..].sum()

  if at < side.calls.size { pairs_with_itself(side, at + 1) }
}

proof fn pairs_no_more_than_all(left: Side, i: Int, right: Side, j: Int) {
  require 0 <= i <= left.calls.size and left.calls.size == left.weights.size
  require 0 <= j <= right.calls.size and right.calls.size == right.weights.size
  require every weight in left.weights { weight >= 0 }
  require every weight in right.weights { weight >= 0 }
  decreases left.calls.size - i + right.calls.size - j
  claim most_from(left, i, right, j) <= left.weights[i..].sum() + right.weights[j..].sum()

  if i < left.calls.size and j < right.calls.size {
    pairs_no_more_than_all(left, i + 1, right, j)
    pairs_no_more_than_all(left, i, right, j + 1)
    pairs_no_more_than_all(left, i + 1, right, j + 1)
  }
}

spec fn telling_before(cases: [Case], chain: Chain, at: Int) -> Int {
  require 0 <= at <= chain.calls.size

  chain.calls[..at].count(call => is_telling(cases, call))
}

spec fn is_without_noise(cases: [Case], query: Chain, telling: Chain) -> Bool {
  telling.calls == query.calls.filter(call => is_telling(cases, call))
}

proof fn a_call_keeps_its_weight(cases: [Case], query: Chain, telling: Chain, at: Int) {
  require is_without_noise(cases, query, telling) and 0 <= at < query.calls.size

  spec place = telling_before(cases, query, at)
  claim if is_telling(cases, query.calls[at]) {
    telling_before(cases, query, at + 1) == place + 1
      and place < telling.calls.size
      and telling.calls[place] == query.calls[at]
      and side_of(cases, telling).weights[place] == side_of(cases, query).weights[at]
  } else {
    telling_before(cases, query, at + 1) == place and side_of(cases, query).weights[at] == 0
  }

  before = query.calls[..at].filter(call => is_telling(cases, call))
  after = query.calls[at + 1..].filter(call => is_telling(cases, call))
  if is_telling(cases, query.calls[at]) {
    prove telling.calls == before + [query.calls[at]] + after
    prove before.size == place and telling.calls[..place] == before
    prove telling.calls[..place].count(call => is_telling(cases, call)) == place
  }
}

proof fn noise_weighs_nothing(cases: [Case], query: Chain, telling: Chain, at: Int) {
  require is_without_noise(cases, query, telling) and 0 <= at <= query.calls.size
  decreases query.calls.size - at
  claim telling_before(cases, query, at) <= telling.calls.size
  claim side_of(cases, query).weights[at..].sum()
    == side_of(cases, telling).weights[telling_before(cases, query, at)..].sum()

  if at < query.calls.size {
    a_call_keeps_its_weight(cases, query, telling, at)
    noise_weighs_nothing(cases, query, telling, at + 1)
  }
}

proof fn noise_pairs_nothing(
  cases: [Case],
  query: Chain,
  telling: Chain,
  i: Int,
  known: Chain,
  j: Int,
) {
  require is_without_noise(cases, query, telling) and 0 <= i <= query.calls.size and j >= 0
  decreases query.calls.size - i + known.calls.size - j

  spec right = side_of(cases, known)
  claim most_from(side_of(cases, query), i, right, j)
    == most_from(side_of(cases, telling), telling_before(cases, query, i), right, j)

  if i < query.calls.size and j < known.calls.size {
    a_call_keeps_its_weight(cases, query, telling, i)
    noise_pairs_nothing(cases, query, telling, i + 1, known, j)
    noise_pairs_nothing(cases, query, telling, i, known, j + 1)
    noise_pairs_nothing(cases, query, telling, i + 1, known, j + 1)
  }
}
