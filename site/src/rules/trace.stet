// A stack trace, in the same form whichever language printed it.

pub table Language | label: Str {
  java             | "Java"
  python           | "Python"
  node             | "Node.js"
  dotnet           | ".NET"
}

// `place` is a file and a line, as in "Journal.java:88". `times` is more than 1 if the runtime
// printed a count in place of the repeats.
pub data Frame { call: Text, place: Text = "", times: Int = 1 }

// One error, whose frames start at the call that failed. `has_more` says that they end in a line
// such as "... 6 more", which stands for those that it shares with its wrapper.
pub data Cause {
  kind: Text = "",
  message: Text = "",
  frames: List<Frame> = [],
  has_more: Bool = false,
}

// The root cause comes first, and each later one wraps the one before it.
//
// `has_later_error` says that another error was printed after these. That's usually the log's next
// trace, which is listed. But if this is the only one, that error was never read, as a group's
// later ones aren't, and the page warns of it.
pub data Trace {
  language: Language? = none,
  causes: List<Cause> = [],
  has_later_error: Bool = false,
}
