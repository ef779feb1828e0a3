import ./fixtures
import ./search { rank }

// The calls m and n are in every case.
const known = fixtures.library_of("abmn cmn demn fmn")

type Call = a | b | c | d | x | m | n
data Drawn { is_other_error: Bool, calls: List<Call> }

fn chain_for(drawn: Drawn) -> Chain {
  letters = Set.of(drawn.calls.first_items(4).map(call => "{call.name}")).keys().join("")
  fixtures.chain(letters, if drawn.is_other_error { "Other" } else { "Error" })
}

fn scores(chain: Chain) -> List<(Text, Int)> {
  rank(known, chain).map(found => (copy found.case.id, found.score()))
}

// The ticket's rules, as plainly as they can be put.
fn plain_crashes(chains: [Chain]) -> List<List<Int>> {
  calls = chains.map(chain => chain.calls.filter(call => call is not "m" | "n"))
  places = List.filled_by(chains.size, at => at)
  groups = Set.of(
    places.map(
      at => places.filter(
        other => chains[other].failure == chains[at].failure and calls[other] == calls[at]
      )
    )
  )
  latest_first = groups.keys().sorted_by(group => group.max() else 0).reversed()
  with_fix = latest_first.filter(group => not scores(chains[group[0]]).is_empty())
  others = latest_first.filter(group => not with_fix.has(group))
  with_fix.sorted_by(group => -scores(chains[group[0]])[0].1)
    + others.filter(group => not calls[group[0]].is_empty())
    + others.filter(group => calls[group[0]].is_empty())
}

test "the crashes agree with a plain model, and a crash's traces have the same fixes" (
  drawn: List<Drawn>,
) {
  chains = drawn.map(chain_for)
  crashes = crashes_in(known, chains)
  expect crashes.map(crash => copy crash.traces) == plain_crashes(chains)
  for crash in crashes {
    expect crash.traces.all(at => scores(chains[at]) == scores(chains[crash.first()]))
  }
}

test "noise doesn't part two traces, but the order of their telling calls does" {
  crashes = crashes_in(known, ["m", "ab", "x", "ba", "mab", "n"].map(it => fixtures.chain(it)))
  expect crashes.map(crash => (copy crash.traces, copy crash.outcome)) == [
    ([1, 4], :fix("abmn", "", 100)),
    ([3], :fix("abmn", "", 50)),
    ([2], :no_write_up),
    ([0, 5], :all_noise),
  ]
}

expect crashes_in(known, []) == []
