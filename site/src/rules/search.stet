// Ranks the known cases against a trace.
import ./align { Pair, Weighed, align }
import ./chain { Chain, chain_of, fits_in_memory, is_same_crash }
import ./library { Library, is_in_nearly_every_case }
import ./trace { Trace }
import ./write_up { Case }

// A case that scores less than this isn't listed.
const lowest_score = 20

pub type Strength = strong | likely | weak

pub table strength(score: Int) -> Strength {
  70..=100 => :strong
  45..=69  => :likely
  else     => :weak
}

// `overlap` is the percentage of both chains' weight that's paired.
pub data Match { case: Case, pairs: List<Pair>, overlap: Int, is_same_failure: Bool }

// A different kind of error costs a quarter. The same kind adds nothing, so it can't make a match.
pub fn Match.score(self) -> Int {
  if @is_same_failure { @overlap } else { @overlap - @overlap / 4 }
}

pub fn search(library: Library, trace: Trace) -> List<Match> {
  // A match always shares a call that isn't in nearly every case.
  claim every found in result { shares_a_rare_call(library, chain_of(trace), found.case) }
  claim every at in 1..result.size { result[at - 1].score() >= result[at].score() }

  rank(library, chain_of(trace))
}

pub proof fn same_crash_has_same_ranking(library: Library, deep: Trace, shallow: Trace) {
  require is_same_crash(deep, shallow) and fits_in_memory(deep) and fits_in_memory(shallow)
  claim if search(library, deep) returns first {
    if search(library, shallow) returns second { first == second }
  }

  chain.same_crash_has_same_chain(deep, shallow)
}

spec fn shares_a_rare_call(library: Library, query: Chain, case: Case) -> Bool {
  any call in query.calls {
    case.has(call) and not is_in_nearly_every_case(library.cases, call)
  }
}

// Cases that tie stay in the library's order.
fn rank(library: Library, query: Chain) -> List<Match> {
  claim every found in result { shares_a_rare_call(library, query, found.case) }
  claim every at in 1..result.size { result[at - 1].score() >= result[at].score() }

  var matches = List<Match>()
  for case in library.cases {
    if compare(library, query, case) is some(found) and found.score() >= lowest_score {
      matches.push(found)
    }
  }

  matches.sort_with((a, b) => a.score() > b.score())
  matches
}

fn compare(library: Library, query: Chain, case: Case) -> Match? {
  claim if result is some(found) {
    found.case == case and shares_a_rare_call(library, query, case)
  }

  if not case.chain.calls.any(
    call => library.standing(call) is :telling(_) and query.calls.has(call)
  ) {
    return none
  }

  left = Weighed { calls: query.calls, weights: library.weigh(query.calls) }
  right = Weighed { calls: case.chain.calls, weights: library.weigh(case.chain.calls) }
  pairs = align(left, right)
  overlap = pairs.sum(pair => pair.weight) * 100 / (left.weights.sum() + right.weights.sum())
  Match { case, pairs, overlap, is_same_failure: is_same_failure(query, case.chain) }
}

// Someone who pastes just the frames hasn't said that the error differs.
fn is_same_failure(a: Chain, b: Chain) -> Bool {
  a.failure == b.failure or a.failure.is_empty() or b.failure.is_empty()
}
