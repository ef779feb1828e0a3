// Ranks the known cases against a trace.
import ./align { Pair, Side, Weighed, align, most_from }
import ./chain { Chain, chain_of, fits_in_memory, is_same_crash }
import ./library { Library, is_always_noise, is_in_nearly_every_case, is_telling, weight_at }
import ./trace { Trace }
import ./write_up { Case }

part proofs/search

// A case that scores less than this isn't listed.
const lowest_score = 20

pub type Strength = strong | likely | weak

pub table strength(score: Int) -> Strength {
  70..=100 => :strong
  45..=69  => :likely
  else     => :weak
}

// `overlap` is the percentage of both chains' weight that's paired.
pub data Match { case: Case, pairs: List<Pair>, overlap: Int, is_same_failure: Bool }

// A different kind of error costs a quarter. The same kind adds nothing, so it can't make a match.
pub fn Match.score(self) -> Int {
  if @is_same_failure { @overlap } else { @overlap - @overlap / 4 }
}

pub fn search(library: Library, trace: Trace) -> List<Match> {
  // A match always shares a call that isn't always noise, and isn't in nearly every case.
  claim every found in result { shares_a_rare_call(library, chain_of(trace), found.case) }
  claim every at in 1..result.size { result[at - 1].score() >= result[at].score() }
  claim lists_the_right_cases(result, library, chain_of(trace))

  rank(library, chain_of(trace))
}

// Each case that scores 20 or more is listed once, with that score, and no other is.
spec fn lists_the_right_cases(matches: [Match], library: Library, query: Chain) -> Bool {
  is_permutation(
    matches.map(found => found.case),
    library.cases.filter(case => score_of(library.cases, query, case.chain) >= 20),
  )
    and every found in matches {
      found.score() == score_of(library.cases, query, found.case.chain)
    }
}

// README.md's score, with none of the code's shortcuts.
pub spec fn score_of(cases: [Case], query: Chain, known: Chain) -> Int {
  (left, right) = (side_of(cases, query), side_of(cases, known))
  whole = left.weights.sum() + right.weights.sum()
  if whole <= 0 { return 0 }
  overlap = 100 * most_from(left, 0, right, 0) / whole
  is_other_error = query.failure != known.failure and query.failure != "" and known.failure != ""
  if is_other_error { overlap - overlap / 4 } else { overlap }
}

spec fn side_of(cases: [Case], chain: Chain) -> Side {
  calls = chain.calls
  Side { calls, weights: range_list(0, calls.size).map(at => weight_at(cases, calls, at)) }
}

// A search for a case's own trace always finds it, unless that's all noise.
pub proof fn a_case_finds_itself(library: Library, case: Case, trace: Trace) {
  require library.cases.has(case) and chain_of(trace) returns _ and chain_of(trace) == case.chain
  require any call in case.chain.calls { is_telling(library.cases, call) }
  claim if search(library, trace) returns matches {
    any found in matches { found.case == case and found.score() == 100 }
  }

  own_chain_scores_100(library.cases, case.chain)
}

pub proof fn same_crash_has_same_ranking(library: Library, deep: Trace, shallow: Trace) {
  require is_same_crash(deep, shallow) and fits_in_memory(deep) and fits_in_memory(shallow)
  claim if search(library, deep) returns first {
    if search(library, shallow) returns second { first == second }
  }

  chain.same_crash_has_same_chain(deep, shallow)
}

// So all the traces of one crash have the same fixes, with the same scores.
pub proof fn noise_changes_no_score(cases: [Case], query: Chain, telling: Chain, known: Chain) {
  require telling.failure == query.failure
  require telling.calls == query.calls.filter(call => is_telling(cases, call))
  claim score_of(cases, query, known) == score_of(cases, telling, known)

  noise_weighs_nothing(cases, query, telling, 0)
  noise_pairs_nothing(cases, query, telling, 0, known, 0)
}

spec fn shares_a_rare_call(library: Library, query: Chain, case: Case) -> Bool {
  any call in query.calls {
    case.has(call)
      and not is_always_noise(library.cases, call)
      and not is_in_nearly_every_case(library.cases, call)
  }
}

// Cases that tie stay in the library's order.
pub fn rank(library: Library, query: Chain) -> List<Match> {
  claim every found in result { shares_a_rare_call(library, query, found.case) }
  claim every at in 1..result.size { result[at - 1].score() >= result[at].score() }
  claim lists_the_right_cases(result, library, query)

  var matches = List<Match>()
  for at, case in library.cases {
    invariant matches.map(found => found.case)
      == library.cases[..at].filter(done => score_of(library.cases, query, done.chain) >= 20)
    invariant every found in matches {
      found.score() == score_of(library.cases, query, found.case.chain)
    }

    if compare(library, query, case) is some(found) and found.score() >= lowest_score {
      matches.push(found)
    }
  }

  matches.sort_with((a, b) => a.score() > b.score())
  matches
}

fn compare(library: Library, query: Chain, case: Case) -> Match? {
  claim if result is some(found) {
    found.case == case and shares_a_rare_call(library, query, case)
  }

  claim score_of(library.cases, query, case.chain)
    == if result is some(found) { found.score() } else { 0 }

  if not case.chain.calls.any(
    call => library.standing(call) is :telling(_) and query.calls.has(call)
  ) {
    proof nothing_pairs(side_of(library.cases, query), 0, side_of(library.cases, case.chain), 0)
    return none
  }

  left = Weighed { calls: query.calls, weights: library.weigh(query.calls) }
  right = Weighed { calls: case.chain.calls, weights: library.weigh(case.chain.calls) }
  prove left.weights == side_of(library.cases, query).weights
  prove right.weights == side_of(library.cases, case.chain).weights
  pairs = align(left, right)
  overlap = pairs.sum(pair => pair.weight) * 100 / (left.weights.sum() + right.weights.sum())
  Match { case, pairs, overlap, is_same_failure: is_same_failure(query, case.chain) }
}

// Someone who pastes just the frames hasn't said that the error differs.
fn is_same_failure(a: Chain, b: Chain) -> Bool {
  a.failure == b.failure or a.failure.is_empty() or b.failure.is_empty()
}
