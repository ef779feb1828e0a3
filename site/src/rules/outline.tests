import ./fixtures
import ./trace { Frame }
import ./write_up { Case }

// Each word is a cause, and each letter a call.
fn trace_of(words: Str) -> Trace {
  Trace {
    causes: words.split(' ')
      .list()
      .map(word => Cause { frames: fixtures.calls(word).map(call => Frame { call }) }),
  }
}

// The calls m and n are in every case.
fn library_with(words: Str) -> Library {
  known = trace_of(words)
  case = Case { ..fixtures.case(""), chain: chain_of(known), trace: known }
  Library([case, fixtures.case("mn"), fixtures.case("mn"), fixtures.case("mn")])
}

fn drawn(line: Line?) -> Text {
  match line {
    none => ""
    some(:heading(heading)) => if heading.is_root { "root" } else { "wrapper" }
    some(:step(step)) => step.call.repeat(step.times)
    some(:noise(count)) => "{count}"
  }
}

fn rows(mine: Str, theirs: Str, shows_noise: Bool) -> Text {
  known = library_with(theirs)
  found = search.search(known, trace_of(mine))[0]
  side_by_side(known, trace_of(mine), found, shows_noise)
    .map(row => "{drawn(row.left)}{if row.is_paired { "=" } else { "|" }}{drawn(row.right)}")
    .join(" ")
}

test "pairs share a row, with gaps where one side has more" {
  expect rows("aaxb cmn", "abycm", false) == "root|root aa=a x| b=b wrapper|y c=c 2|1"
  expect rows("aaxb cmn", "abycm", true) == "root|root aa=a x| b=b wrapper|y c=c m|m n|"
}

test "headings face each other" {
  expect rows("ax b", "a yb", false) == "root|root a=a x| wrapper|wrapper |y b=b"
}

test "noise that ends both traces shares a row, and other noise doesn't move" {
  expect rows("axmn", "am", false) == "root|root a=a x| 2|1"
  expect rows("am", "a ymn", false) == "root|root a=a |wrapper |y 1|2"
  expect rows("axm", "amy", false) == "root|root a=a x|1 1|y"
}

type Call = a | b | c | m

test "the lines have every call of the chain, in order" (causes: List<(Bool, List<Call>)>) {
  mine = Trace {
    causes: causes.map(((overflows, calls)) => Cause {
      kind: if overflows { "StackOverflowError" } else { "Error" },
      frames: calls.map(call => Frame { call: call.name }),
    }),
  }

  lines = lines_of(library_with("ab"), mine)
  expect lines.filter_map(line => if line is :step(step) { some(step.call) } else { none })
    == chain_of(mine).calls
  expect lines.count(line => line is :heading(_)) == causes.size
}

expect short_call("com.bank.Journal.append") == "Journal.append"
expect short_call("curves.build") == "curves.build" and short_call("main") == "main"
