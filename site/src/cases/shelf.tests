import ../rules/chain { Chain }
import ../rules/fixtures
import ../rules/library { Library }
import ../rules/search { search }
import ../rules/trace { Cause, Frame, Trace }

test "each write-up is the only perfect match for its own trace" {
  library = Library(known_cases())
  for case in library.cases {
    perfect = search(library, case.trace).filter(found => found.score() == 100)
    expect perfect.map(found => found.case.id) == [case.id]
    expect case.trace.causes.all(cause => not cause.kind.is_empty())
      and not case.trace.has_later_error
  }
}

test "a library of 5,000 write-ups is built and searched in seconds" {
  cases = List.filled_by(5000, at => {
    own = List.filled_by(10, depth => "com.marlow.Job{at}.step{depth}")
    shared = List.filled_by(20, depth => "org.frame.Filter{(at + depth) % 60}.run")
    Case {
      ..fixtures.case("", "Tool {at % 12}"),
      id: "{at}",
      chain: Chain { failure: "", calls: own + shared },
    }
  })

  frames = (cases[7].chain.calls + List.filled_by(20, at => "new.Call{at}.run")).map(call => Frame {
    call,
  })

  found = search(Library(cases), Trace { causes: [Cause { frames }] })
  expect found.map(it => copy it.case.id) == ["7"]
}
