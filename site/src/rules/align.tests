type Call = a | b | c | d

fn weighed(steps: [(Call, u8)]) -> Weighed {
  Weighed { calls: steps.map(step => "{step.0.name}"), weights: steps.map(step => Int(step.1)) }
}

// Tries every way to pair the calls.
fn most_weight(left: [(Call, u8)], right: [(Call, u8)]) -> Int {
  (call, weight) = left.first() else return 0
  var most = most_weight(left[1..], right)
  for at, other in right {
    if weight > 0 and other.0 == call {
      most = max(most, Int(weight) + other.1 + most_weight(left[1..], right[at + 1..]))
    }
  }

  most
}

test "no other way of pairing has more weight" (first: List<(Call, u8)>, second: List<(Call, u8)>) {
  (left, right) = (first.first_items(7), second.first_items(7))
  expect align(weighed(left), weighed(right)).sum(pair => pair.weight) == most_weight(left, right)
}

test "one heavy call is paired in place of two light ones" {
  left = weighed([(:a, 9), (:b, 1), (:c, 1)])
  right = weighed([(:b, 1), (:c, 1), (:a, 2)])
  expect align(left, right) == [Pair { left: 0, right: 2, weight: 11 }]
}
