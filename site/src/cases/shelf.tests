import ../rules/library { Library }
import ../rules/search { search }

test "each write-up is the only perfect match for its own trace" {
  library = Library(known_cases())
  for case in library.cases {
    perfect = search(library, case.trace).filter(found => found.score() == 100)
    expect perfect.map(found => found.case.id) == [case.id]
    expect case.trace.causes.all(cause => not cause.kind.is_empty()) and not case.trace.has_another
  }
}
