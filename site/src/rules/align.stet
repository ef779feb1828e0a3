// Lines up two chains of calls so that as much weight as possible is paired, in order.

pub data Weighed { calls: List<Text>, weights: List<Int> } where calls.size == weights.size

// One call's position in each chain, and the sum of its weights there.
pub data Pair { left: Size, right: Size, weight: Int }

pub fn align(left: Weighed, right: Weighed) -> List<Pair> {
  // A pair is the same call on both sides, and never one that has no weight.
  claim every pair in result {
    pair.left < left.calls.size
      and pair.right < right.calls.size
      and left.calls[pair.left] == right.calls[pair.right]
      and left.weights[pair.left] > 0
      and pair.weight == left.weights[pair.left] + right.weights[pair.right]
  }

  // No two pairs cross or share a call.
  claim every at in 1..result.size {
    result[at - 1].left < result[at].left and result[at - 1].right < result[at].right
  }

  best = best_weights(left, right)
  var pairs = List<Pair>(), i = 0, j = 0
  while i < left.calls.size and j < right.calls.size {
    if pair_weight(left, i, right, j) is some(weight)
        and best[i][j] == weight + best[i + 1][j + 1] {
      pairs.push(Pair { left: i, right: j, weight })
      (i, j) = (i + 1, j + 1)
    } else if best[i][j] == best[i + 1][j] {
      i += 1
    } else {
      j += 1
    }
  }

  pairs
}

// The entry [i][j] is the most weight that can be paired from those two positions on.
fn best_weights(left: Weighed, right: Weighed) -> List<List<Int>> {
  var best = List.filled(left.calls.size + 1, List.filled(right.calls.size + 1, 0))
  for i in reverse 0..left.calls.size {
    for j in reverse 0..right.calls.size {
      paired = (pair_weight(left, i, right, j) else 0) + best[i + 1][j + 1]
      best[i][j] = max(paired, max(best[i + 1][j], best[i][j + 1]))
    }
  }

  best
}

fn pair_weight(left: Weighed, i: Int, right: Weighed, j: Int) -> Int? {
  if left.weights[i] <= 0 or left.calls[i] != right.calls[j] { return none }
  left.weights[i] + right.weights[j]
}
