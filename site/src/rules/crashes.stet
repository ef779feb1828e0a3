// Gathers a log's traces into crashes, and puts those with a fix first.
import ./chain { Chain }
import ./library { Library, is_telling }
import ./search { rank, score_of }
import ./write_up { Case }

pub type Outcome = fix(id: Text, title: Text, score: Int) | no_write_up | all_noise

// `telling` is the chain that its traces share once their noise is left out, and `traces` has their
// places in the log.
pub data Crash { telling: Chain, traces: List<Int>, outcome: Outcome } where not traces.is_empty()

pub fn Crash.first(self) -> Int { @traces[0] }
pub fn Crash.last(self) -> Int { @traces[@traces.size - 1] }

// `chains` has each trace's chain, in the log's order. So no line number or message can matter.
pub fn crashes_in(library: Library, chains: [Chain]) -> List<Crash> {
  // No trace is lost, or counted in two crashes.
  claim every at in 0..chains.size { result.count(crash => crash.traces.has(at)) == 1 }

  // A crash has just the traces with its error and its telling calls, in the log's order.
  claim every crash in result {
    crash.traces == places_of(library.cases, chains, crash.telling)
  }

  claim every crash in result {
    is_outcome_of(crash.outcome, library.cases, chains[crash.first()])
  }

  claim every at in 1..result.size { may_follow(result[at - 1], result[at]) }

  groups = traces_by_crash(library, chains)
  var crashes = List<Crash>()
  for telling, traces in groups {
    invariant every crash in crashes {
      merit(crash.outcome) >= 20 or crash.outcome is not :fix(_, _, _)
    }

    invariant every at, chain in chains {
      is_waiting = any other, _ in groups {
        _rest.has(other) and is_in_crash(library.cases, chain, other)
      }

      crashes.count(crash => crash.traces.has(at)) == if is_waiting { 0 } else { 1 }
    }

    prove every at, chain in chains { traces.has(at) == is_in_crash(library.cases, chain, telling) }
    crashes.push(Crash { telling, traces, outcome: outcome_of(library, chains[traces[0]]) })
  }

  crashes.sort_with(comes_before)
  crashes
}

spec fn is_in_crash(cases: [Case], chain: Chain, telling: Chain) -> Bool {
  chain.failure == telling.failure
    and chain.calls.filter(call => is_telling(cases, call)) == telling.calls
}

spec fn places_of(cases: [Case], chains: [Chain], telling: Chain) -> [Int] {
  range_list(0, chains.size).filter(at => is_in_crash(cases, chains[at], telling))
}

// A fix is a case that a search would list, and none scores more.
spec fn is_outcome_of(outcome: Outcome, cases: [Case], chain: Chain) -> Bool {
  is_noise = every call in chain.calls { not is_telling(cases, call) }
  match outcome {
    :fix(id, title, score) => score >= 20
      and (every case in cases { score_of(cases, chain, case.chain) <= score })
      and any case in cases {
        case.id == id and case.title() == title and score_of(cases, chain, case.chain) == score
      }
    :no_write_up => not is_noise and every case in cases { score_of(cases, chain, case.chain) < 20 }
    :all_noise => is_noise
  }
}

spec fn may_follow(above: Crash, below: Crash) -> Bool {
  is_later = above.last() >= below.last()
  match (above.outcome, below.outcome) {
    (:fix(_, _, high), :fix(_, _, low)) => high > low or (high == low and is_later)
    (:no_write_up, :no_write_up) | (:all_noise, :all_noise) => is_later
    (:fix(_, _, _), _) | (:no_write_up, :all_noise) => true
    else => false
  }
}

fn traces_by_crash(library: Library, chains: [Chain]) -> Map<Chain, List<Int>> {
  claim every telling, traces in result {
    traces == places_of(library.cases, chains, telling) and not traces.is_empty()
  }

  claim every chain in chains {
    any telling, _ in result { is_in_crash(library.cases, chain, telling) }
  }

  var groups = Map<Chain, List<Int>>()
  for at, chain in chains {
    invariant every telling: Chain {
      (groups.get(telling) else [])
        == range_list(0, at).filter(done => is_in_crash(library.cases, chains[done], telling))
    }

    invariant every _, traces in groups { not traces.is_empty() }

    groups.get_or_insert(without_noise(library, chain), []).push(at)
  }

  groups
}

fn without_noise(library: Library, chain: Chain) -> Chain {
  claim is_in_crash(library.cases, chain, result)

  Chain { ..chain, calls: chain.calls.filter(call => library.standing(call) is :telling(_)) }
}

fn outcome_of(library: Library, chain: Chain) -> Outcome {
  claim is_outcome_of(result, library.cases, chain)

  if without_noise(library, chain).calls.is_empty() { return :all_noise }
  matches = rank(library, chain)
  best = matches.first() else return :no_write_up
  :fix(best.case.id, best.case.title(), best.score())
}

// In a tie, the later one is likelier to have stopped the job.
fn comes_before(a: Crash, b: Crash) -> Bool {
  (merit(a.outcome), a.last()) > (merit(b.outcome), b.last())
}

fn merit(outcome: Outcome) -> Int {
  match outcome {
    :fix(_, _, score) => score
    :no_write_up => 0
    :all_noise => -1
  }
}

pub const rows_at_first = 10

// The first ten crashes, and the one with the open trace, wherever that's moved to.
pub fn first_rows(crashes: [Crash], open: Int) -> List<Crash> {
  claim result.first_items(10) == crashes.first_items(10)
  claim every crash in crashes { result.has(crash) or not crash.traces.has(open) }

  count = min(rows_at_first, crashes.size)
  crashes[..count].list() + crashes[count..].filter(crash => crash.traces.has(open))
}
