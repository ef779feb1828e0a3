// Gathers a log's traces into crashes, and puts those with a fix first.
import ./chain { Chain }
import ./library { Library, is_telling }
import ./search { rank, score_of }

pub type Outcome = fix(id: Text, title: Text, score: Int) | no_write_up | all_noise

// `telling` is the chain that its traces share once their noise is left out, and `traces` has their
// places in the log.
pub data Crash { telling: Chain, traces: List<Int>, outcome: Outcome } where not traces.is_empty()

pub fn Crash.first(self) -> Int { @traces[0] }
pub fn Crash.last(self) -> Int { @traces[@traces.size - 1] }

// `chains` has each trace's chain, in the log's order. So no line number or message can matter.
pub fn crashes_in(library: Library, chains: [Chain]) -> List<Crash> {
  var crashes = List<Crash>()
  for telling, traces in traces_by_crash(library, chains) {
    crashes.push(Crash { telling, traces, outcome: outcome_of(library, chains[traces[0]]) })
  }

  crashes.sort_with(comes_before)
  crashes
}

fn traces_by_crash(library: Library, chains: [Chain]) -> Map<Chain, List<Int>> {
  var groups = Map<Chain, List<Int>>()
  for at, chain in chains {
    groups.get_or_insert(without_noise(library, chain), []).push(at)
  }

  groups
}

fn without_noise(library: Library, chain: Chain) -> Chain {
  Chain { ..chain, calls: chain.calls.filter(call => library.standing(call) is :telling(_)) }
}

fn outcome_of(library: Library, chain: Chain) -> Outcome {
  if without_noise(library, chain).calls.is_empty() { return :all_noise }
  matches = rank(library, chain)
  best = matches.first() else return :no_write_up
  :fix(best.case.id, best.case.title(), best.score())
}

// In a tie, the later one is likelier to have stopped the job.
fn comes_before(a: Crash, b: Crash) -> Bool {
  (merit(a.outcome), a.last()) > (merit(b.outcome), b.last())
}

fn merit(outcome: Outcome) -> Int {
  match outcome {
    :fix(_, _, score) => score
    :no_write_up => 0
    :all_noise => -1
  }
}

pub const rows_at_first = 10

// The first ten crashes, and the one with the open trace, wherever that's moved to.
pub fn first_rows(crashes: [Crash], open: Int) -> List<Crash> {
  count = min(rows_at_first, crashes.size)
  crashes[..count].list() + crashes[count..].filter(crash => crash.traces.has(open))
}
