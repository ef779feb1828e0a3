// Lines up two chains of calls so that as much weight as possible is paired, in order.

pub data Weighed { calls: List<Text>, weights: List<Int> } where calls.size == weights.size

// One call's position in each chain, and the sum of its weights there.
pub data Pair { left: Size, right: Size, weight: Int }

pub fn align(left: Weighed, right: Weighed) -> List<Pair> {
  // A pair is the same call on both sides, and never one that has no weight.
  claim every pair in result {
    pair.left < left.calls.size
      and pair.right < right.calls.size
      and left.calls[pair.left] == right.calls[pair.right]
      and left.weights[pair.left] > 0
      and pair.weight == left.weights[pair.left] + right.weights[pair.right]
  }

  // No two pairs cross or share a call.
  claim every at in 1..result.size {
    result[at - 1].left < result[at].left and result[at - 1].right < result[at].right
  }

  claim result.sum(pair => pair.weight) == most_from(side(left), 0, side(right), 0)

  best = best_weights(left, right)
  var pairs = List<Pair>(), i = 0, j = 0
  while i < left.calls.size and j < right.calls.size {
    invariant pairs.sum(pair => pair.weight) + most_from(side(left), i, side(right), j)
      == most_from(side(left), 0, side(right), 0)

    if pair_weight(left, i, right, j) is some(weight)
        and best[i][j] == weight + best[i + 1][j + 1] {
      pairs.push(Pair { left: i, right: j, weight })
      (i, j) = (i + 1, j + 1)
    } else if best[i][j] == best[i + 1][j] {
      i += 1
    } else {
      j += 1
    }
  }

  pairs
}

// The entry [i][j] is the most weight that can be paired from those two positions on.
fn best_weights(left: Weighed, right: Weighed) -> List<List<Int>> {
  claim is_filled_from(0, result, left, right)

  var best = List.filled(left.calls.size + 1, List.filled(right.calls.size + 1, 0))
  for i in reverse 0..left.calls.size {
    invariant every row in best { row[right.calls.size] == 0 }

    for j in reverse 0..right.calls.size {
      invariant is_filled_from(i + 1, best, left, right)
      invariant every done in j..=right.calls.size {
        best[i][done] == most_from(side(left), i, side(right), done)
      }

      paired = (pair_weight(left, i, right, j) else 0) + best[i + 1][j + 1]
      best[i][j] = max(paired, max(best[i + 1][j], best[i][j + 1]))
    }
  }

  best
}

fn pair_weight(left: Weighed, i: Int, right: Weighed, j: Int) -> Int? {
  if left.weights[i] <= 0 or left.calls[i] != right.calls[j] { return none }
  left.weights[i] + right.weights[j]
}

spec fn is_filled_from(first: Int, best: [List<Int>], left: Weighed, right: Weighed) -> Bool {
  require first >= 0

  best.size == left.calls.size + 1
    and (every row in best { row.size == right.calls.size + 1 })
    and every i in first..=left.calls.size {
      every j in 0..=right.calls.size { best[i][j] == most_from(side(left), i, side(right), j) }
    }
}

// A Weighed for claims, whose weights needn't come from code.
pub spec data Side { calls: [Text], weights: [Int] }

spec fn side(weighed: Weighed) -> Side { Side { calls: weighed.calls, weights: weighed.weights } }

// The most weight that can be paired from two positions on, by trying every way.
pub spec fn most_from(left: Side, i: Int, right: Side, j: Int) -> Int {
  require i >= 0 and left.calls.size == left.weights.size
  require j >= 0 and right.calls.size == right.weights.size
  decreases left.calls.size - i + right.calls.size - j
  claim result >= 0

  if i >= left.calls.size or j >= right.calls.size { return 0 }
  unpaired = max(most_from(left, i + 1, right, j), most_from(left, i, right, j + 1))
  if left.calls[i] != right.calls[j] or left.weights[i] <= 0 { return unpaired }
  max(unpaired, left.weights[i] + right.weights[j] + most_from(left, i + 1, right, j + 1))
}

pub proof fn no_pairing_is_heavier(left: Side, i: Int, right: Side, j: Int, pairs: [Pair]) {
  require i >= 0 and left.calls.size == left.weights.size
  require j >= 0 and right.calls.size == right.weights.size
  require every pair in pairs {
    i <= pair.left < left.calls.size
      and j <= pair.right < right.calls.size
      and left.calls[pair.left] == right.calls[pair.right]
      and left.weights[pair.left] > 0
      and pair.weight == left.weights[pair.left] + right.weights[pair.right]
  }

  require every later, pair in pairs {
    every earlier in pairs[..later] { earlier.left < pair.left and earlier.right < pair.right }
  }

  decreases left.calls.size - i + right.calls.size - j
  claim pairs.sum(pair => pair.weight) <= most_from(left, i, right, j)

  first = pairs.first() else return
  if i < first.left {
    no_pairing_is_heavier(left, i + 1, right, j, pairs)
  } else if j < first.right {
    no_pairing_is_heavier(left, i, right, j + 1, pairs)
  } else {
    no_pairing_is_heavier(left, i + 1, right, j + 1, pairs[1..])
  }
}
