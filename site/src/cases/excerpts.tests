// Puts traces of every shape among a log's other lines, and checks what a write-up keeps.
import ../rules/parse { parse }
import ../rules/trace { Trace }
import ../rules/values { scrub }
import ../rules/write_up { Draft }
import ../helpers/printing { Wrapping, prefixed, wrapped }
import ./examples { Example }
import ./shelf

// These start and end in ways that the page's own traces don't.
pub const odd_shapes: List<Text> = [
  "\tat a.Job.run(Job.java:1)\n\tat a.Job.main(Job.java:2)",
  "Error: no\n    at run (/a.js:1:2)",
  "a.JobError: no\nsee the report\n\tat a.Job.run(Job.java:1)\nCaused by: a.Leak: its\nend\n\t... 1 more",
  "a.JobError: no\n\tat a.Job.run(Job.java:1)\nCaused by: a.LeakError: no frames",
  "a.JobError: no\n\tat a.Job.run(Job.java:1)\n\tSuppressed: a.Shut\n\t\tat a.Pool.close(P.java:9)\n\t\t... 1 more",
  "a.LeakError: no\n\t... 1 common frames omitted\nWrapped by: a.JobError\n\tat a.Job.run(Job.java:1)",
  "Error: no\n    at run (/a.js:1:2) \{\n  code: 'E1',\n  [cause]: TypeError: bad\n      at load (/a.js:3:4)\n}",
  "AggregateError\n    at run (/a.js:1:2) \{\n  [errors]: [\n    Error: bad\n        at load (/a.js:3:4)\n  ]\n}",
  "A.SendException: no\n ---> A.NetException: slow\n   at Net.Socket.Open()\n   --- End of inner exception stack trace ---",
  "A.SendException: no\n   at Net.Socket.Open()\n--- End of stack trace from previous location ---",
  "Stack overflow.\nRepeat 400 times:\n--------\n   at Pdf.Box.Measure()\n--------",
  "Repeat 400 times:\n--------\n   at Pdf.Box.Measure()\n--------\n   at Pdf.Program.Main()",
  "  File \"a.py\", line 3\n    x =\n       ^\nSyntaxError: invalid syntax",
  "Traceback (most recent call last):\n  File \"a.py\", line 3, in walk\n  [Previous line repeated 96 more times]",
  """
    KeyError: 0

    The above exception was the direct cause of the following exception:

    Traceback (most recent call last):
      File "a.py", line 3, in load
    a.Stale: no
    """,
  """
      + Exception Group Traceback (most recent call last):
      |   File "a.py", line 8, in main
      | ExceptionGroup: unhandled errors in a TaskGroup (1 sub-exception)
      +-+---------------- 1 ----------------
        | Traceback (most recent call last):
        |   File "a.py", line 2, in look
        | KeyError: '2W'
        +------------------------------------
    """,
]

// The Java example's first line is the log's own, and the overflow's first 30 lines are enough.
fn trace_in(example: Example) -> Text {
  example.trace().lines()[if example is :java { 1 } else { 0 }..].first_items(30).join("\n")
}

pub const traces: List<Text> = odd_shapes
  + shelf.known_cases().map(case => copy case.write_up.trace.text)
  + Example.all.filter(example => example is not :night).map(trace_in)

const other_lines = [
  "INFO login user=a.okafor password=hunter2",
  "",
  "----------",
  "INFO listed a.okafor ... 6 more",
  "2027-01-08 02:14:07 paid 4031-7729-06 at 02:14:07",
  `{"user":"a.okafor","note":"a\n  b"}`,
]

pub fn some_lines(picks: [u8]) -> Text {
  picks.map(pick => "{other_lines[pick % other_lines.size]}\n").join("")
}

pub fn kept(log: Str) -> Text { Draft { trace: log }.masked().trace.text }

// A ranking depends on nothing but the causes.
fn reads_the_same(log: Str) -> Bool {
  parse(kept(log)) == Trace { ..parse(log), has_another: false }
}

test "a write-up keeps a log's trace whole, and nothing else of it" (
  before: List<u8>,
  after: List<u8>,
  wrapping: Wrapping,
  prefix: u8,
) {
  start = ["", "2027-01-08T02:14:07Z ", "web-1 | "][prefix % 3]
  for trace in traces {
    lines = prefixed(trace, start)
    log = "{some_lines(before)}{wrapped(lines, wrapping)}\n{some_lines(after)}"
    expect kept(log) == scrub(lines).text
    expect reads_the_same(log)
  }
}

test "a second trace is left out, with the lines before it" (second: u8, between: List<u8>) {
  for trace in traces {
    log = "{trace}\n{some_lines(between)}{traces[second % traces.size]}"
    if parse(log) == Trace { ..parse(trace), has_another: true } {
      expect kept(log) == scrub(trace).text
    }

    expect reads_the_same(log)
  }
}

pub const quoted = `500 {"trace":"b.OtherError: no\n\tat b.Other.run(Other.java:1)"}`

pub const scraps: List<Text> = odd_shapes.flat_map(trace => trace.lines().map(line => "{line}"))
  + other_lines.map(line => "{line}")
  + ["WARN retrying after java.net.SocketException: reset", " ---> Using cache", "a.Runner: failed"]
  + ["HttpError: {quoted}", "INFO got {quoted}"]

test "any shuffle of traces' lines reads the same once it's cut, and is cut no further" (
  picks: List<u16>,
  wrapping: Wrapping,
) {
  log = wrapped(picks.map(pick => copy scraps[pick % scraps.size]).join("\n"), wrapping)
  expect reads_the_same(log)
  expect kept(kept(log)) == kept(log)
}

test "no digit of an account number is kept, wherever the cut falls beside it" {
  gap = each("", " ", "\t", "\u{a0}", "%20", `\xa0`, "\u{1b}[0m-")
  (account, wrapping) = ("7777{gap}7777", Wrapping.all[each(0..Wrapping.all.size)])
  long = "x".repeat(1960) + " {account}".repeat(9)
  log = "{account}\n{account} a.JobError: {long}\n\tat a.Job.run(Job.java:1) {account}\n{account}"
  saved = kept(wrapped(log, wrapping))
  expect saved.count("•") >= 11 * 8 and not saved.has('7')
}

test "a record's other fields are left out even if its trace is one frame" {
  frame = "   at A.Job.Run() in /src/Job.cs:line 4"
  expect kept("\{\"user\":\"a.okafor\",\"stack\":\"{frame}\",\"host\":\"web-1\"}") == frame
}

test "a field that only names a record's caller isn't taken for its trace" {
  log = `{"caller":"at a.Log.write(Log.java:1)"}` + "\n{odd_shapes[1]}"
  expect kept(log) == odd_shapes[1]
}

test "a message that quotes another service's trace stays whole" {
  trace = each(
    "a.JobError: {quoted}\n\tat a.Job.run(Job.java:1)",
    "a.JobError: no\n\tat a.Job.run(Job.java:1)\nCaused by: a.HttpError: {quoted}\n\t... 1 more",
    "Traceback (most recent call last):\n  File \"a.py\", line 3, in load\nHttpError: {quoted}",
  )
  log = "INFO started\n{wrapped(trace, Wrapping.all[each(0..Wrapping.all.size)])}\nINFO done"
  expect kept(log) == trace and reads_the_same(log)
}

test "a record that was cut off in its trace still loses its other fields" {
  record = `{"user": "a.okafor", "stack": "a.JobError: no\n\tat a.Job.run(Job.java:1)\n\tat a.Jo`
  expect kept(record) == "a.JobError: no\n\tat a.Job.run(Job.java:1)"
}

// Longer runs of the shuffle found these.
test "a few odd logs read the same once they're cut" {
  log = each(
    "HttpError: {quoted}\n ---> Using cache",
    "a.JobError\nCaused by: a.Leak\n\t... 1 more\nTraceback (most recent call last):\n{odd_shapes[0]}",
    "  File \"a.py\", line 3\nExceptionGroup: no\n{odd_shapes[0]}\n+-+--- 1 -----\n+----------",
  )
  expect reads_the_same(log) and parse(kept(log)).language is not none
}

test "a color code that was cut short doesn't take part of an account number with it" {
  expect kept("a.JobError: \u{1b}[4031-7729-06") == "a.JobError: ••••-••••-••"
}
