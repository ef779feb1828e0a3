// Lists the crashes in whole logs, with the page's own write-ups.
import json
import ../helpers/answers { known, saved_trace, saved_traces }
import ../helpers/printing { prefixed, renumbered, stamps }
import ../helpers/samples {
  deadlock, groups, info, out_of_memory, page_traces, push, rates_frames, s3_frames, schema_lock,
  short_log, unauthorized,
}
import ../rules/crashes { crashes_in }
import ../rules/log { Log }
import ../rules/outline { short_kind }
import ./examples { Example }

fn listed(text: Str) -> List<Text> {
  log = Log(text)
  crashes_in(known, log.chains()).map(crash => {
    outcome = match crash.outcome {
      :fix(id, _, score) => "{id} {score}"
      :no_write_up => "new"
      :all_noise => "noise"
    }

    line = log.entries[crash.first()].line
    "{short_kind(crash.telling.failure)} ×{crash.traces.size} at {line}: {outcome}"
  })
}

test "a known crash comes first, and then the one that ended later" {
  expect listed(short_log) == [
    "SQLTransactionRollbackException ×1 at 5: KE-103 100",
    "IllegalStateException ×1 at 14: new",
    "SocketTimeoutException ×2 at 2: new",
  ]
}

const six_examples: List<Text> =
  [Example.java, :python, :node, :dotnet, :overflow, :unknown].map(example => example.trace())

fn six_rows(lines: [Int]) -> List<Text> {
  [
    "StackOverflowError ×1 at {lines[0]}: KE-104 100",
    "SQLTransientConnectionException ×1 at {lines[1]}: KE-101 93",
    "TypeError ×1 at {lines[2]}: KE-401 91",
    "KeyError ×1 at {lines[3]}: KE-301 91",
    "FileNotFoundException ×1 at {lines[4]}: KE-501 89",
    "NullPointerException ×1 at {lines[5]}: new",
  ]
}

test "six examples are six crashes, one after another or each in a record" {
  starts = [4, 0, 2, 1, 3, 5].map(at => 1 + six_examples[..at].sum(text => text.count("\n") + 1))

  // The Java example's first line is the log's own.
  expect listed(six_examples.join("\n")) == six_rows([starts[0], 2] + starts[2..].list())
  expect listed(six_examples.map(trace => "\{\"stack\":{json.encode(trace)}}").join("\n"))
    == six_rows([5, 1, 3, 2, 4, 6])
}

const runner = """
      at com.marlow.ledgerline.core.StepExecutor.execute(StepExecutor.java:141)
      at com.marlow.ledgerline.core.JobRunner.run(JobRunner.java:77)
  """

test "noise and recursion don't part a crash, but another error or call does" {
  take_all = "{deadlock.lines()[2]}\n"
  driver = "    at oracle.jdbc.driver.T4C8Oall.doOALL(T4C8Oall.java:531)"
  traces: List<Text> = [
    "java.lang.NullPointerException\n{runner}",
    deadlock.replace("SQLTransactionRollbackException", "SQLException"),
    deadlock,
    "{deadlock.replace("deadlock\n", "deadlock\n{driver}\n")}\n{runner}",
    deadlock.replace(take_all, take_all.repeat(3)),
    deadlock.replace(take_all, ""),
    push,
  ]
  expect listed(traces.join("\n")) == [
    "SQLTransactionRollbackException ×3 at 9: KE-103 100",
    "SQLTransactionRollbackException ×1 at 29: KE-103 81",
    "SQLException ×1 at 4: KE-103 75",
    "SocketTimeoutException ×1 at 33: new",
    "NullPointerException ×1 at 1: noise",
  ]
}

test "a suppressed error, a group's later error and an error with no frames aren't counted" {
  log = """
    {deadlock}
        Suppressed: java.io.IOException
            at com.marlow.ledgerline.Pool.close(Pool.java:9)
      + Exception Group Traceback (most recent call last):
      |   File "/app/group.py", line 8, in main
      | ExceptionGroup: unhandled errors in a TaskGroup (2 sub-exceptions)
      +-+---------------- 1 ----------------
        | Traceback (most recent call last):
        |   File "/app/group.py", line 2, in look
        | KeyError: '2W'
        +---------------- 2 ----------------
        | Traceback (most recent call last):
        |   File "/app/group.py", line 6, in other
        | ValueError: x
        +------------------------------------
    java.lang.OutOfMemoryError: Java heap space
    """
  expect listed(log)
    == ["SQLTransactionRollbackException ×1 at 1: KE-103 100", "KeyError ×1 at 8: new"]
}

const xml_error =
  "org.xml.sax.SAXParseException; lineNumber: 1; columnNumber: 9; Premature end of file."

test "a crash doesn't vanish into the one before it, whatever its error is called" {
  (heading, frames, name) = each(
    ("AccessDenied: Access Denied", s3_frames, "AccessDenied"),
    (`error: relation "fees" does not exist`, s3_frames, "error"),
    ("Rejected [Error]: no funds", s3_frames, "Rejected"),
    (
      "(node:12) [DEP0005] DeprecationWarning: Buffer() is deprecated",
      s3_frames,
      "DeprecationWarning",
    ),
    ("J$Rejected: no funds", rates_frames, "J$Rejected"),
    (xml_error, rates_frames, "SAXParseException"),
  )
  trace = "{heading}\n{frames}"
  log = "{schema_lock}\n{info}\n{trace}"
  expect listed(log) == ["LockException ×1 at 1: KE-202 100", "{name} ×1 at 6: new"]
  expect saved_traces(log) == [schema_lock, trace]
  expect listed(trace) == ["{name} ×1 at 1: new"] and saved_traces(trace) == [trace]
}

test "an XML error has the same name and message when it's a cause" {
  root =
    Log("{schema_lock}\nCaused by: {xml_error}\n{rates_frames}").entries[0].reading.trace.causes[0]
  expect root.kind == "org.xml.sax.SAXParseException"
  expect root.message == "lineNumber: 1; columnNumber: 9; Premature end of file."
}

test "a trace that ends in a cause with no frames doesn't take in the next" {
  once = "{out_of_memory}\n{info}\n{schema_lock}"
  expect listed(once) == ["LockException ×1 at 5: KE-202 100", "OutOfMemoryError ×1 at 1: new"]
  expect saved_traces(once) == [out_of_memory, schema_lock]
  twice = "{out_of_memory}\n{info}\n{once}"
  expect listed(twice) == ["LockException ×1 at 9: KE-202 100", "OutOfMemoryError ×2 at 1: new"]
  expect saved_traces(twice) == [out_of_memory, out_of_memory, schema_lock]
}

test "a log's line among the frames, a prefix or a missing heading doesn't part a trace" {
  lines = schema_lock.lines()
  (text, name) = each(
    ("{lines[..2].join("\n")}\n{info}\n{lines[2..].join("\n")}", "LockException"),
    (prefixed(schema_lock, "INFO web-1 | "), "LockException"),
    (lines[1..].join("\n"), "Unnamed error"),
  )
  expect listed(text) == ["{name} ×1 at 1: KE-202 100"]
}

test "an ordinary line with the word 'at' changes nothing, before a trace or after it" {
  line = each(
    "INFO Connected to Oracle at db.marlow.com:1521:LEDGER",
    "WARN Deprecated key at application.yml:12:5",
    "INFO Found broker at kafka.marlow.com(10.1.2.3:9092)",
    "INFO Resuming at row 12 (index 11)",
    "Listening at http://build.marlow.example:8080:1",
  )
  (log, start) = each(("{line}\n{schema_lock}", 2), ("{schema_lock}\n{info}\n{line}", 1))
  expect listed(log) == ["LockException ×1 at {start}: KE-202 100"]
  expect saved_traces(log) == [schema_lock] and saved_trace(log) == schema_lock
}

test "a timestamp with the word 'at' doesn't hide a trace, or what's saved of it" {
  (stamp, trace, row) = each(
    ("January 8, 2027 at 2:14:07 AM UTC", schema_lock, "LockException ×1 at 1: KE-202 100"),
    ("8 January 2027 at 02:14:07", unauthorized, "HttpError ×1 at 1: KE-402 100"),
  )
  stamped = prefixed(trace, "{stamp} ")
  expect listed(stamped) == [row] and listed(saved_trace(stamped)) == [row]
}

// Which trace it is, the number to put in its frames, and which frame to repeat how often.
data Run { pick: u8, number: u32, frame: u8, turns: u8 }

fn printed(run: Run, is_changed: Bool) -> Text {
  trace = page_traces[run.pick % page_traces.size]
  if not is_changed { return "{trace}\n" }
  var text = ""
  for at, line in trace.lines() {
    stamp = stamps[(at + run.turns) % stamps.size]
    is_frame = line.starts_with("  at ") or line.starts_with("  File ")
    recurses = is_frame and at == run.frame % 8 and not trace.contains("Overflow")
    changed = "[{stamp}] {renumbered(line, run.number)}\n"
    text.add(changed.repeat(if recurses { 1 + run.turns % 8 } else { 1 }))
  }

  text
}

test "line numbers, timestamps and recursion don't change the crashes, or their order" (
  runs: List<Run>,
) {
  both = [false, true].map(is_changed => {
    log = Log(runs.first_items(8).map(run => printed(run, is_changed)).join(""))
    crashes_in(known, log.chains())
  })

  expect both[0] == both[1]
  expect both[0].sum(crash => crash.traces.size) == min(runs.size, 8)
}

const odd_log: Text = groups.join("\n") + """

  {deadlock}
  Caused by: java.lang.NullPointerException
  {deadlock}
  Caused by: java.lang.NullPointerException: null
  {deadlock}
  Caused by: java.io.IOException: no frames of its own
      ... 4 more
  Error: wrapped
      at w (/c.js:2:45)
      ... 2 lines matching cause stack trace ...
      at d (/c.js:3:81) \{
    [cause]: TypeError: bad
        at w (/c.js:2:45)
        at b (/c.js:3:37)
        at c (/c.js:3:59)
        at d (/c.js:3:81)
  }
  {push}
  Stack overflow.
     at Pdf.Box.Measure()
    File "a.py", line 3
  SyntaxError: invalid syntax
  KeyError: 0

  The above exception was the direct cause of the following exception:

  Traceback (most recent call last):
    File "a.py", line 3, in load
  Traceback (most recent call last):
    File "a.py", line 3, in post
  a.Stale: no
  """

test "no timestamp changes where an odd trace starts or ends" {
  stamp = stamps[each(0..stamps.size)]
  (before, after) = each(
    ("{stamp} ", ""),
    ("[{stamp}]", ""),
    ("{stamp}|", ""),
    ("", " {stamp}"),
    ("", " [{stamp}]"),
  )
  stamped = prefixed(odd_log, before, suffix: after)
  expect Log(odd_log).entries.size == 12 and listed(stamped) == listed(odd_log)
  expect Log(stamped).chains() == Log(odd_log).chains()
}
