// Puts traces of every shape in one log, and checks that each is read as it is alone.
import ../rules/log { Log }
import ../rules/parse { parse }
import ./excerpts { Wrapping, kept, some_lines, traces, wrapped }

// A trace, and how the log prints it.
data Logged { pick: u8, wrapping: Wrapping, before: List<u8> }

// The log has just these traces, on these lines.
pub fn has_just(text: Str, wanted: [(Text, Int)]) -> Bool {
  log = Log(text)
  log.entries.map(entry => (copy entry.reading.trace.causes, entry.line))
      == wanted.map(((trace, line)) => (parse(trace).causes, line))
    and List.filled_by(wanted.size, at => log.excerpt(at).text)
      == wanted.map(((trace, _)) => kept(trace))
}

const whole_traces: List<Text> = traces[excerpts.odd_shapes.size..].list()

test "any mix of traces is read, each as it is alone and at its own line" (
  logged: List<Logged>,
  prefix: u8,
) {
  start = ["", "2027-01-08T02:14:07Z ", "web-1 | "][prefix % 3]
  var text = "", wanted = List<(Text, Int)>()
  for Logged { pick, wrapping, before } in logged.first_items(8) {
    trace = whole_traces[pick % whole_traces.size].lines().map(line => "{start}{line}").join("\n")
    text.add(some_lines(before.first_items(4)))
    wanted.push((trace, text.count("\n") + if wrapping is :spread_record { 3 } else { 1 }))
    text.add("{wrapped(trace, wrapping)}\n")
  }

  expect has_just(text, wanted)
}

test "an error's line with no frames isn't a trace" {
  (lone, trace) = ("java.lang.OutOfMemoryError: Java heap space", each(0..whole_traces.size))
  text = "{lone}\n{whole_traces[trace]}\n{lone}\n{whole_traces[0]}\n{lone}"
  expect has_just(text, [
    (whole_traces[trace], 2),
    (whole_traces[0], 3 + whole_traces[trace].lines().size),
  ])
}
