// What the rules make of a text, in forms that are short to compare.
import ../cases/shelf
import ../rules/library { Library }
import ../rules/log { Log }
import ../rules/parse { parse }
import ../rules/search { search }
import ../rules/write_up { Case, Draft }

// The library before anyone has added to it.
pub const known = Library(shelf.known_cases())

// The same, with MY-1, MY-2 and so on for these traces.
pub fn library_with(traces: [Text]) -> Library {
  own = List.filled_by(traces.size, at => {
    Case("MY-{at + 1}", Draft { tool: "Loans", trace: traces[at] }.masked())
  })

  Library(known.cases + own)
}

// Each match and its score, as in "KE-103 100".
pub fn ranking(library: Library, text: Str) -> List<Text> {
  search(library, parse(text)).map(found => "{found.case.id} {found.score()}")
}

// What's saved of a log that's pasted into the form.
pub fn saved_trace(log: Str) -> Text { Draft { trace: log }.masked().trace.text }

// What's saved of each trace of a log that's searched.
pub fn saved_traces(text: Str) -> List<Text> {
  log = Log(text)
  List.filled_by(log.entries.size, at => log.excerpt(at).text)
}

// The log has just these traces, on these lines.
pub fn has_just(text: Str, wanted: [(Text, Int)]) -> Bool {
  log = Log(text)
  log.entries.map(entry => (copy entry.reading.trace.causes, entry.line))
      == wanted.map(((trace, line)) => (parse(trace).causes, line))
    and List.filled_by(wanted.size, at => log.excerpt(at).text)
      == wanted.map(((trace, _)) => saved_trace(trace))
}
