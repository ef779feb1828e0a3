// Puts traces of every shape in one log, and checks that each is read as it is alone.
import json
import ../helpers/answers { has_just, saved_trace }
import ../helpers/printing { Wrapping, prefixed, wrapped }
import ../helpers/samples { odd_shapes, page_traces, quoted, scraps, some_lines }
import ../rules/frames { read_frame }
import ../rules/log { Log }
import ../rules/parse { parse }
import ../rules/values { scrub }

// A trace, and how the log prints it.
data Logged { pick: u8, wrapping: Wrapping, before: List<u8> }

test "any mix of traces is read, each as it is alone and at its own line" (
  logged: List<Logged>,
  prefix: u8,
) {
  start = ["", "2027-01-08T02:14:07Z ", "web-1 | "][prefix % 3]
  var text = "", wanted = List<(Text, Int)>()
  for Logged { pick, wrapping, before } in logged.first_items(8) {
    trace = prefixed(page_traces[pick % page_traces.size], start)
    text.add(some_lines(before.first_items(4)))
    wanted.push((trace, text.count("\n") + if wrapping is :spread_record { 3 } else { 1 }))
    text.add("{wrapped(trace, wrapping)}\n")
  }

  expect has_just(text, wanted)
}

const error_names = [
  "a.JobError", "TypeError", "a.NoFunds", "NoSuchKey", "Forbidden", "Job$Stale", "Http404",
  "error", "quotaError",
]

// What a runtime or a logger prints before an error's name, and after it.
const openings = [
  "",
  "Exception in thread \"main\" ",
  "(node:7) [W1] ",
  "[main] ERROR ",
  "Upload failed: ",
]

const messages = [": no funds", ": 404", " [Error]: no", " (111): a: b", "; line: 1; no end."]

const frame_lines = ["\tat a.Job.run(Job.java:1)", "    at run (/a.js:1:2)", "   at A.Job.Run()"]

// Only Java's traces end in these.
const endings = [
  "",
  "\nCaused by: a.Timeout: no reply",
  "\nCaused by: a.Timeout",
  "\nCaused by: a.Timeout: no reply\n\t... 1 more",
  "\nCaused by: a.Remote: it said\nthat\nb.OtherError: no\n\tat b.Other.run(Other.java:1)\n\t... 1 more",
  "\nCaused by: a.Sql: no\n  Detail: a\n  Position: 12\n\tat a.Db.get(Db.java:1)",
  "\n\tSuppressed: a.Shut: no\n  Position: 12\n\t\tat a.Pool.close(Pool.java:9)\n\t\t... 1 more",
]

// A log's own lines may name an error too.
const asides = [
  "INFO user=a.okafor",
  "WARN retrying after a.NetError: reset",
  "a.LoneError: no\nok",
]

data Thrown { name: u8, opening: u8, message: u8, frame: u8, ending: u8, aside: u8 }

test "each trace of a log has its own name and lines, however it's headed and the last one ended" (
  errors: List<Thrown>,
  prefix: u8,
) {
  start = ["", "2027-01-08T02:14:07Z ", "web-1 | ", "Worker: "][prefix % 4]
  var parts = List<Text>(), wanted = List<(Text, Int, Text)>()
  for Thrown { name, opening, message, frame, ending, aside } in errors.first_items(8) {
    kind = error_names[name % error_names.size]
    heading = "{openings[opening % openings.size]}{kind}{messages[message % messages.size]}"
    end = if frame % 3 == 0 { endings[ending % endings.size] } else { "" }
    trace = prefixed("{heading}\n{frame_lines[frame % 3]}{end}", start)
    parts.push(prefixed(asides[aside % asides.size], start))
    wanted.push((kind, parts.sum(part => part.lines().size) + 1, scrub(trace).text))
    parts.push(trace)
  }

  log = Log(parts.join("\n"))
  found = List.filled_by(log.entries.size, at => {
    entry = log.entries[at]
    ("{entry.reading.trace.causes.last()?.kind else ""}", entry.line, log.excerpt(at).text)
  })

  expect found == wanted

  expect has_just(parts.join("\n"), wanted.map(((_, line, trace)) => (trace, line)))
}

// What every frame of the page's own traces has after its indent.
const frame_texts: List<Text> = page_traces.flat_map(
  trace => trace.lines().filter(line => read_frame(line) is not none).map(line => "{line.trim()}")
)

const sentence_starts = [
  "",
  "INFO ",
  "2027-01-08 02:14:07 WARN  [main] a.Db - ",
  "web-1 | ",
  "db: ",
  "INFO:root:",
  `{"level":30,"msg":"`,
]

const later_words = ["to", "Oracle", "3", "DB", "db-1", "'fees'", "(again)", "user=a.okafor", "ok,"]

data Sentence { start: u8, words: List<u8>, frame: u16 }

fn sentence_of(drawn: Sentence) -> Text {
  words = drawn.words.first_items(4).map(pick => " {later_words[pick % later_words.size]}")
  start = sentence_starts[drawn.start % sentence_starts.size]
  "{start}Stopped{words.join("")} {frame_texts[drawn.frame % frame_texts.size]}"
}

test "a sentence is no part of any trace, even if it ends just as a frame does" (
  logged: List<(u8, Sentence)>,
  first: Sentence,
) {
  var text = "{sentence_of(first)}\n", wanted = List<(Text, Int)>()
  for (pick, after) in logged.first_items(4) {
    trace = page_traces[pick % page_traces.size]
    wanted.push((trace, text.count("\n") + 1))
    text.add("{trace}\n{sentence_of(after)}\n")
  }

  expect has_just(text, wanted)
}

test "an error's line with no frames isn't a trace" {
  (lone, trace) = ("java.lang.OutOfMemoryError: Java heap space", each(0..page_traces.size))
  text = "{lone}\n{page_traces[trace]}\n{lone}\n{page_traces[0]}\n{lone}"
  expect has_just(text, [
    (page_traces[trace], 2),
    (page_traces[0], 3 + page_traces[trace].lines().size),
  ])
}

const java = "a.JobError: no\n\tat a.Job.run(Job.java:1)"
const traceback = "Traceback (most recent call last):\n  File \"a.py\", line 3, in load"

test "a trace that starts oddly isn't read as more of the one before it" {
  first = page_traces[each(0..page_traces.size)]
  second: Text = each(
    "NoSuchKey\n    at get (/a.js:1:2)",
    "error: 404\n    at get (/a.js:1:2)",
    "Stack overflow.\nRepeat 400 times:\n--------\n   at Pdf.Box.Measure()\n--------",
    "  File \"a.py\", line 3\n    x =\n       ^\nSyntaxError: invalid syntax",
    "KeyError: 0\n\nThe above exception was the direct cause:\n\n{traceback}\na.Stale: no",
  )
  expect has_just("{first}\n{second}", [(first, 1), (second, 1 + first.lines().size)])
}

test "a trace that ends oddly doesn't take in the one after it" {
  (first, second) = each(
    ("{java}\nCaused by: java.lang.NullPointerException", "{java}"),
    ("{java}\nCaused by: java.lang.OutOfMemoryError: Metaspace", "{java}"),
    ("{java}\nCaused by: java.lang.NullPointerException: null", "{traceback}"),
    ("Error: x\n    at run (/a.js:5:13) \{\n  [cause]: undefined\n}", "{java}"),
    ("{traceback}", "{traceback}\nKeyError: 0"),
    ("{traceback}\nftplib.error_perm: 530", "{traceback}\nKeyError: 0"),
  )
  expect has_just("{first}\n{second}", [(first, 1), (second, 1 + first.lines().size)])
}

test "the later lines of a cause's message don't start a trace" {
  text = each(
    "{java}\nCaused by: a.RemoteError: it said\nb.OtherError: no\n\tat b.Other.run(Other.java:1)",
    "{java}\nCaused by: a.RemoteError: \nb.OtherError: no\n\tat b.Other.run(Other.java:1)",
    "{traceback}\na.Refused: no\nHint: wait\n\nThe above exception was the direct cause:\n\n{traceback}",
    "{traceback}\na.Refused: no\n{java}\n\nThe above exception was the direct cause:\n\n{traceback}",
  )
  expect Log(text).entries.map(entry => entry.reading.trace.causes.size) == [2]
}

test "a message's last line, or a label, isn't an error's line" {
  between = each("\nExpected: 1\nReceived: 2", "so\n  Position: 12", "StackTrace:", "INFO Done")
  prefix = each("", "02:14:07 ", "web-1 | ")
  text = prefixed(java.replace("\n", "\n{between}\n"), prefix)
  expect parse(text) == parse(java)
}

test "a log's line among the frames doesn't part them, unless it could be an error's" {
  aside = each("INFO Done", "INFO pool: 3 idle", "INFO sent to BigQuery", "Original Stack Trace:")
  expect Log("{java}\n{aside}\n\tat a.Job.main(Job.java:2)").entries.size == 1
}

test "a line of Python's source doesn't start a trace" {
  source = `    if "Traceback (most recent call last):" in report:`
  text = "{traceback}\n{source}\n  File \"a.py\", line 9, in check\nKeyError: 0"
  expect Log(text).entries.map(entry => entry.reading.trace.causes[0].frames.size) == [2]
}

test "each record has a trace of its own, however it starts or ends" {
  (first, second) = (odd_shapes[each(0..odd_shapes.size)], odd_shapes[each(0..odd_shapes.size)])
  text = "{wrapped(first, :record)}\n{wrapped(second, :record)}"
  expect has_just(text, [(wrapped(first, :record), 1), (wrapped(second, :record), 2)])
  expect saved_trace(text) == saved_trace(first)
}

test "a log that has a record for each line is still one trace" {
  frames = odd_shapes[0].lines().map(line => "\{\"log\":{json.encode("{line}\n")}}")
  expect has_just(frames.join("\n"), [(odd_shapes[0], 1)])
}

test "a trace that's quoted in a message isn't read, wherever in the log it is" {
  quoting: Text = each(
    "a.HttpError: {quoted}\n\tat a.Job.run(Job.java:1)",
    "a.HttpError: {quoted}\nsee the report\n\tat a.Job.run(Job.java:1)",
    "{java}\nCaused by: a.HttpError: {quoted}\n\t... 1 more",
    "{traceback}\nHttpError: {quoted}",
  )
  size = quoting.lines().size
  expect has_just("{quoting}\n{quoting}", [(quoting, 1), (quoting, size + 1)])
  expect has_just("HttpError: {quoted}\n{java}\nHttpError: {quoted}", [(java, 2)])
}

test "in any shuffle of traces' lines, each trace reads the same once it's cut out" (
  picks: List<u16>,
  wrapping: Wrapping,
) {
  log = Log(wrapped(picks.map(pick => copy scraps[pick % scraps.size]).join("\n"), wrapping))
  for at, entry in log.entries {
    excerpt = log.excerpt(at).text
    expect Log(excerpt).entries.map(alone => copy alone.reading.trace.causes)
      == [entry.reading.trace.causes]
    expect saved_trace(excerpt) == excerpt
  }
}

// A longer run of the shuffle found this one.
test "an error on an earlier line doesn't change a trace that it isn't part of" {
  trace = "a.Stale: no\nCaused by: a.Leak: its\na.Stale: no\n  code: 1\n\tat a.Job.run(Job.java:1)"
  expect parse("a.LeakError: no\n{trace}") == parse(trace)
}
