// Puts traces of every shape among a log's other lines, and checks what a write-up keeps.
import ../helpers/answers { saved_trace }
import ../helpers/printing { Wrapping, prefixed, wrapped }
import ../helpers/samples { all_traces, odd_shapes, quoted, scraps, some_lines }
import ../rules/parse { parse }
import ../rules/trace { Trace }
import ../rules/values { scrub }

// A ranking depends on nothing but the causes.
fn reads_the_same(log: Str) -> Bool {
  parse(saved_trace(log)) == Trace { ..parse(log), has_later_error: false }
}

test "a write-up keeps a log's trace whole, and nothing else of it" (
  before: List<u8>,
  after: List<u8>,
  wrapping: Wrapping,
  prefix: u8,
) {
  start = ["", "2027-01-08T02:14:07Z ", "web-1 | "][prefix % 3]
  for trace in all_traces {
    lines = prefixed(trace, start)
    log = "{some_lines(before)}{wrapped(lines, wrapping)}\n{some_lines(after)}"
    expect saved_trace(log) == scrub(lines).text
    expect reads_the_same(log)
  }
}

test "a second trace is left out, with the lines before it" (second: u8, between: List<u8>) {
  for trace in all_traces {
    log = "{trace}\n{some_lines(between)}{all_traces[second % all_traces.size]}"
    if parse(log) == Trace { ..parse(trace), has_later_error: true } {
      expect saved_trace(log) == scrub(trace).text
    }

    expect reads_the_same(log)
  }
}

test "any shuffle of traces' lines reads the same once it's cut, and is cut no further" (
  picks: List<u16>,
  wrapping: Wrapping,
) {
  log = wrapped(picks.map(pick => copy scraps[pick % scraps.size]).join("\n"), wrapping)
  expect reads_the_same(log)
  expect saved_trace(saved_trace(log)) == saved_trace(log)
}

test "no digit of an account number is kept, wherever the cut falls beside it" {
  gap = each("", " ", "\t", "\u{a0}", "%20", `\xa0`, "\u{1b}[0m-")
  (account, wrapping) = ("7777{gap}7777", Wrapping.all[each(0..Wrapping.all.size)])
  long = "x".repeat(1960) + " {account}".repeat(9)
  log = "{account}\n{account} a.JobError: {long}\n\tat a.Job.run(Job.java:1) {account}\n{account}"
  saved = saved_trace(wrapped(log, wrapping))
  expect saved.count("•") >= 11 * 8 and not saved.has('7')
}

test "a record's other fields are left out even if its trace is one frame" {
  frame = "   at A.Job.Run() in /src/Job.cs:line 4"
  expect saved_trace("\{\"user\":\"a.okafor\",\"stack\":\"{frame}\",\"host\":\"web-1\"}") == frame
}

test "a field that only names a record's caller isn't taken for its trace" {
  log = `{"caller":"at a.Log.write(Log.java:1)"}` + "\n{odd_shapes[1]}"
  expect saved_trace(log) == odd_shapes[1]
}

test "a message that quotes another service's trace stays whole" {
  trace = each(
    "a.JobError: {quoted}\n\tat a.Job.run(Job.java:1)",
    "a.JobError: no\n\tat a.Job.run(Job.java:1)\nCaused by: a.HttpError: {quoted}\n\t... 1 more",
    "Traceback (most recent call last):\n  File \"a.py\", line 3, in load\nHttpError: {quoted}",
  )
  log = "INFO started\n{wrapped(trace, Wrapping.all[each(0..Wrapping.all.size)])}\nINFO done"
  expect saved_trace(log) == trace and reads_the_same(log)
}

test "a record that was cut off in its trace still loses its other fields" {
  record = `{"user": "a.okafor", "stack": "a.JobError: no\n\tat a.Job.run(Job.java:1)\n\tat a.Jo`
  expect saved_trace(record) == "a.JobError: no\n\tat a.Job.run(Job.java:1)"
}

// Longer runs of the shuffle found these.
test "a few odd logs read the same once they're cut" {
  log = each(
    "HttpError: {quoted}\n ---> Using cache",
    "a.JobError\nCaused by: a.Leak\n\t... 1 more\nTraceback (most recent call last):\n{odd_shapes[0]}",
    "  File \"a.py\", line 3\nExceptionGroup: no\n{odd_shapes[0]}\n+-+--- 1 -----\n+----------",
  )
  expect reads_the_same(log) and parse(saved_trace(log)).language is not none
}

test "a color code that was cut short doesn't take part of an account number with it" {
  expect saved_trace("a.JobError: \u{1b}[4031-7729-06") == "a.JobError: ••••-••••-••"
}
