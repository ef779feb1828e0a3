import ./fixtures { library_of }

fn ranked(cases: Str, letters: Str, failure: Str = "Error") -> List<Text> {
  rank(library_of(cases), fixtures.chain(letters, failure))
    .map(found => "{found.case.id} {found.score()}")
}

test "a case's own chain scores 100, whatever noise is mixed in" {
  expect ranked("abm cm dm", each("abm", "mab", "ab")) == ["abm 100"]
}

test "sharing only common calls and the kind of error is no match" {
  expect ranked("amn bmn cmn mn", each("mn", "zmn", "")) == []
}

test "a call near the failure counts for more than one further out" {
  // The trace weighs 1000 + 666, and each case 1000. So a pairs 2000 of 2666, and b pairs 1666.
  expect ranked("b a c", "ab") == ["a 75", "b 62"]
}

test "a rare call counts for more than one that's in several cases" {
  // x is in three cases, so it weighs 500 at the failure, and a weighs 666 behind it.
  expect ranked("xp xq xr a c", "xa") == ["a 76", "xp 42", "xq 42", "xr 42"]
}

test "another kind of error costs a quarter, unless the kind is missing" {
  expect ranked("a b c", "a", "OtherError") == ["a 75"]
  expect ranked("a b c", "a", "") == ["a 100"]
}

test "one call far from both failures isn't enough" {
  // z pairs 333 of 1999 on each side when it's third, and 444 of 1444 when it's second.
  expect ranked("abz cdz e f", "pqz") == []
  expect ranked("az cz e f", "pz") == ["az 30", "cz 30"]
}

expect ranked("", "a") == []

expect [44, 45, 69, 70, 100].map(strength) == [:weak, :likely, :likely, :strong, :strong]
