import ../helpers/printing { prefixed, unindented }
import ./trace { Frame, Language }

// Each cause as "kind: message [calls]", from the root outward.
fn outline(text: Str) -> List<Text> {
  parse(text).causes.map(
    cause => "{cause.kind}: {cause.message} [{cause.frames.map(frame => frame.call).join(" ")}]"
  )
}

const java_trace = """
  Exception in thread "main" a.JobException: job 40317729 failed
  \tat a.Job.run(Job.java:31)
  \tat java.base/java.lang.Thread.run(Thread.java:833) ~[na:na]
  \tSuppressed: a.CloseException: not closed
  \t\tat a.Pool.close(Pool.java:9)
  \tCaused by: a.LeakException
  \t\tat a.Pool.drain(Pool.java:5)
  Caused by: java.io.IOException: disk: full
  \tat a.Disk.write(Native Method)
  \t... 2 more
  """

const java_outline: List<Text> = [
  "java.io.IOException: disk: full [a.Disk.write]",
  "a.JobException: job •••••••• failed [a.Job.run java.lang.Thread.run]",
]

test "Java's causes are listed from the root, without suppressed errors" {
  expect outline(java_trace) == java_outline
  expect parse(java_trace).language == Language.java
  expect parse(java_trace).causes[1].frames[0].place == "Job.java:31"
}

fn logged(text: Str, prefix: Str) -> Text { prefixed(text, prefix).replace("\n", "\r\n") }

fn any_prefix() -> Str {
  each(
    "2027-01-08T14:03:11.482Z ",
    "[2027-01-08 14:03:11,482] [pool-1] ERROR ",
    "Jan  8 14:03:11 build-7 job[411]: ",
    "1799416991482 | ",
  )
}

test "a log's prefixes and other lines are ignored" {
  log = "started at noon (UTC)\na.Runner: it failed\n{java_trace}\nretrying in 5s"
  expect outline(logged(log, any_prefix())) == java_outline
}

test "a trace that was escaped for a JSON log is read" {
  expect outline(java_trace.replace("\n", `\n`).replace("\t", `\t`)) == java_outline
}

test "only the first of two traces is read" {
  twice = "{java_trace}\nb.OtherError: no\n\tat b.Other.run(Other.java:1)"
  expect outline(twice) == java_outline
  expect parse(twice).has_later_error and not parse(java_trace).has_later_error
}

test "generated code has the same name in every run" {
  frames = """
    at app//a.Job.lambda$run$12(Job.java:3)
    at a.Job$$Lambda$41/0x0000000800c0b440.accept(Unknown Source)
    at a.Job$$EnhancerBySpringCGLIB$$5f1e22ab.run(<generated>)
    at jdk.proxy2/jdk.proxy2.$Proxy87.post(Unknown Source)
    at a.Sha256.<init>(Sha256.kt)
    """
  expect outline(frames)
    == [":  [a.Job.lambda$run$ a.Job.accept a.Job.run jdk.proxy.$Proxy.post a.Sha256.<init>]"]
}

test "text with no frames has at most a heading" {
  expect outline("") == [] and outline("it broke at lunch") == []
  expect outline("I get java.lang.NullPointerException") == ["java.lang.NullPointerException:  []"]
}

test "a trace that's cut short or damaged is still read" (at: u16, junk: Text) {
  cut = at % (java_trace.size + 1)
  expect parse("{java_trace[..cut]}{junk}\n\tat a.Last.call(Last.java:1)").language is not none
}

const python_trace = """
  Traceback (most recent call last):
    File "<frozen runpy>", line 88, in _run_code
    File "C:\\work\\grid\\__init__.py", line 4, in load
      except KeyError:
    File "/opt/grid/curves.py", line 12, in walk
      raise StaleCurve(name)
    [Previous line repeated 96 more times]
  grid.StaleCurve: EUR

  During handling of the above exception, another exception occurred:

  Traceback (most recent call last):
    File "cli.py", line 9, in main
  SystemExit
  """

test "Python's frames are turned round, and its source lines skipped" {
  text = if each(true, false) { logged(python_trace, any_prefix()) } else { python_trace }
  expect outline(text) == [
    "grid.StaleCurve: EUR [curves.walk grid.__init__.load runpy._run_code]",
    "SystemExit:  [cli.main]",
  ]
  expect parse(text).causes[0].frames[0]
    == Frame { call: "curves.walk", place: "curves.py:12", times: 97 }
}

const node_trace = """
  Error [ERR_BUILD]: bad token at /app/a.js:1:2
      at async Builder.run [as start] (/app/lib/build.js:45:11)
      at async Promise.all (index 3)
      ... 2 lines matching cause stack trace ...
      at node:internal/main/run:28:49 \{
    [cause]: TypeError: x is not a function
        at new Lexer (C:\\Program Files (x86)\\lex\\index.js:7:3)
  }
  """

test "Node's causes are read" {
  text = if each(true, false) { logged(node_trace, any_prefix()) } else { node_trace }
  expect outline(text) == [
    "TypeError: x is not a function [lex.index.new Lexer]",
    "Error: bad token at /app/a.js:1:2 [build.Builder.run Promise.all node:internal/main/run.<anonymous>]",
  ]
}

const dotnet_trace = """
  Unhandled exception. Bank.SendException: not sent
   ---> System.Net.WebException: refused ---> System.TimeoutException: slow
     at Net.Socket.Open(String host, Int32 port)
     --- End of inner exception stack trace ---
     at Net.Client.<Get>d__14.MoveNext()
     --- End of inner exception stack trace ---
     at Bank.Mailer.Send(String to) in C:\\src\\Mailer.cs:line 42
  """

test ".NET's headings are paired with their frames" {
  text = if each(true, false) { logged(dotnet_trace, any_prefix()) } else { dotnet_trace }
  expect outline(text) == [
    "System.TimeoutException: slow [Net.Socket.Open]",
    "System.Net.WebException: refused [Net.Client.Get]",
    "Bank.SendException: not sent [Bank.Mailer.Send]",
  ]
  expect parse(text).causes[2].frames[0].place == "Mailer.cs:42"
}

test "a count of turns that's never closed doesn't reach the next cause" {
  stray = dotnet_trace
    .replace("port)\n", "port)\nRepeat 9 times:\n")
    .replace("Next()\n", "Next()\n------\n")
  expect stray.contains("Repeat")
    and parse(stray.replace("Next()\n", "Next()\n  at A.B.C()\n")).causes
        .map(cause => cause.frames.size)
      == [1, 2, 1]
}

test "a trace that's pasted twice is read once" {
  text = each(java_trace, python_trace, node_trace, dotnet_trace)
  expect parse("{text}\n{text}") == Trace { ..parse(text), has_later_error: true }
}

test "any shuffle of traces' lines and scraps can be read" (picks: List<(u8, u8)>) {
  all = "{java_trace}\n{python_trace}\n{node_trace}\n{dotnet_trace}"
  lines = all.lines()
  text =
    picks.map(((line, size)) => "{lines[line % lines.size].first_bytes(255 - size)}\n").join("")
  expect parse(text).causes.sum(cause => cause.frames.size) <= picks.size
}

test "a frame is kept when its line number is long enough to be masked" {
  expect outline("Error\n  at load (/app/big.js:10000000:1)") == ["Error:  [big.load]"]
}

test "Python's causes stay apart when an error's name is in lower case" {
  (name, kind) = each(("socket.gaierror", "socket.gaierror"), ("odd", ""))
  causes = parse(python_trace.replace("grid.StaleCurve", name)).causes
  expect causes.map(cause => "{cause.kind} {cause.frames.size}") == ["{kind} 3", "SystemExit 1"]
}

test "a Node frame is read wherever its script came from, even if its place looks like a time" {
  path = each(
    "run.js",
    "/opt/v1.2/run-2",
    "file:///app/run.v2",
    `C:\app\run.JS`,
    "src/run.vue?v=1.2",
    "run.js?v=12",
  )
  trace = "Error\n  at start ({path}:12:34)\n  at {path}:12:34"
  expect parse(trace).causes[0].frames.size == 2
  expect outline(trace) == outline(trace.replace(":12:34", ":1:2"))
}

// Node printed this one with FORCE_COLOR=1.
test "a trace is read through a terminal's colors" {
  frame = "    at readRate \u{1b}[90m(/app/\u{1b}[39mrates.js:1:27\u{1b}[90m)\u{1b}[39m"
  expect outline("TypeError: no\n{frame}") == ["TypeError: no [rates.readRate]"]
}

test "a trace in a JSON log keeps its heading and its last call" {
  record =
    `{"stack":"TypeError: no\n    at x (/a.js:1:21)\n    at y (/a.js:2:15)","time":"02:14:07"}`
  expect outline(record) == ["TypeError: no [a.x a.y]"]
}

test "an escaped line break in a message doesn't break a Windows path" {
  heading = `SyntaxError: bad text a\n  b`
  frame = `    at flatten (C:\app\node_modules\tokens.js:22:15)`
  expect outline("{heading}\n{frame}") == ["{heading} [tokens.flatten]"]
}

test "a build's log may start each line with its own word for an error" {
  expect outline(logged(java_trace, "Error:  ")) == java_outline
}

test "a frame may follow any prefix if it's indented, and one that's no sentence if it isn't" {
  text = each(java_trace, python_trace, node_trace, dotnet_trace)
  expect outline(logged(text, "night job on web ")) == outline(text)
  prefix = each("web-1 ", "web | ", "[main] ERROR ", "job[4]: ", "> ", "a.Job - ", "web | Jan 8 ")
  expect outline(logged(unindented(dotnet_trace), prefix)) == outline(dotnet_trace)
}

test "a timestamp may come after a frame, or after a heading that has no message" {
  expect outline("Error 02:14:07\n    at load (/a.js:1:2) 02:14:07") == ["Error:  [a.load]"]
  expect outline("  File \"a.py\", line 1, in load [02:14:07]\nStopIteration [02:14:07]")
    == ["StopIteration:  [a.load]"]
}

test "the end of a frame or a message isn't taken for a timestamp" {
  frame = each(
    "at A.B.C()",
    "at A.B.C(T1 T2, Int32 ID)",
    "at Mail.Send(String to) in /src/Mail.cs:line 42",
    "at async Promise.all (index 3)",
    `File "a.py", line 3`,
    `File "a.py", line 3, in GET`,
  )
  expect parse(frame + each("", " (Jan 8 02:14)")).causes[0].frames.first() == read_frame(frame)?.1
  heading = each("KeyError: 0", "a.HttpError: 503 GET", "Error [E1]: 7", "a.Timeout: after 30")
  expect parse(heading).causes[0].message == heading.cut(':').1?.trim()
}

test "an error that an earlier line mentions doesn't name the trace" {
  log = "WARN retrying after java.net.SocketException: reset\nINFO connected"
  expect outline("{log}\na.InsufficientFunds: no\n\tat a.Job.debit(Job.java:3)")
    == ["a.InsufficientFunds: no [a.Job.debit]"]
}

test "a .NET error may have a code after its name" {
  expect outline("Data.SqlException (0x80131904): slow\n   at Db.Repo.Load()")
    == ["Data.SqlException: slow [Db.Repo.Load]"]
}

test "the arrows in Docker's log aren't causes" {
  expect outline("Step 3/4\n ---> Using cache\n{dotnet_trace}") == outline(dotnet_trace)
}

test "a line of Python's source doesn't end its trace" {
  source = each("Amount: int = parse(1)", "load()  # See the above exception.")
  expect outline(python_trace.replace("except KeyError:", source)) == outline(python_trace)
}

test "a Node frame with no name may have brackets in its path" {
  frame = each(`at C:\Program Files (x86)\app\page.js:1:2`, "at /app/.next/(auth)/page.js:1:2")
  expect outline("Error\n    {frame}") == ["Error:  [page.<anonymous>]"]
}

// Node leaves these out only if four or more match, so it can depend on a recursion's depth.
test "the frames that Node leaves out of a wrapper are put back" {
  trace = """
    Error: wrapped
        at w (/c.js:2:45)
        at a (/c.js:3:16)
        ... 2 lines matching cause stack trace ...
        at d (/c.js:3:81) \{
      [cause]: TypeError: bad
          at x (/c.js:1:21)
          at w (/c.js:2:21)
          at a (/c.js:3:16)
          at b (/c.js:3:37)
          at c (/c.js:3:59)
          at d (/c.js:3:81)
    }
    """
  expect outline(trace)[1] == "Error: wrapped [c.w c.a c.b c.c c.d]"
}

// Python 3.11 printed this one, which is shortened.
const group = """
    + Exception Group Traceback (most recent call last):
    |   File "/app/group.py", line 8, in main
    |     async with asyncio.TaskGroup() as g:
    | ExceptionGroup: unhandled errors in a TaskGroup (2 sub-exceptions)
    +-+---------------- 1 ----------------
      | Traceback (most recent call last):
      |   File "/app/group.py", line 2, in look
      | KeyError: '2W'
      +---------------- 2 ----------------
      | Traceback (most recent call last):
      |   File "/app/group.py", line 6, in other
      | OSError: x
      +------------------------------------
  """

test "the root of a group of errors is its first one, and the others are said to be there" {
  expect parse(group).causes.map(cause => copy cause.kind) == ["KeyError", "ExceptionGroup"]
  expect parse(group).has_later_error
}

test "a Python cause that was never raised is still the root" {
  expect outline(
    "KeyError: 0\n\nThe above exception was the direct cause of the following exception:\n\n{python_trace}"
  ) == ["KeyError: 0 []"] + outline(python_trace)
}

test "a Python trace after a Java one isn't read as part of it" {
  expect parse("{java_trace}\n{python_trace}")
    == Trace { ..parse(java_trace), has_later_error: true }
}

test "a reading says which lines its trace is on" {
  trace = each(java_trace, python_trace, node_trace, dotnet_trace)
  reading = parse_log("INFO started\n\n{trace}\nINFO retrying\n{each("", trace)}").first()
  expect (reading.from, reading.to) == (2, 2 + trace.lines().size)
}

test "a Node error's fields aren't part of its trace, nor a group's later errors" {
  expect parse_log("Error\n    at f (/a.js:1:2) \{\n  user: 'a.okafor'\n}").first().to == 2
  expect parse_log(group).first().to == 8
}

test "a group's first error is its root, even if it has no name that can be read" {
  causes = parse(group.replace("KeyError", "odd")).causes
  expect causes.map(cause => copy cause.kind) == ["", "ExceptionGroup"]
}

// A long run on damaged input found this one.
test "a .NET frame that mentions a file as Python would is read once" {
  expect parse_log(`at A.B.C() File "`, most_traces: 2).readings.size == 1
}

test "each trace has a line that no other has, even if two lines have run together" (
  picks: List<(u8, u8)>,
) {
  all = "{java_trace}\n{python_trace}\n{node_trace}\n{dotnet_trace}"
  lines = all.lines()
  text =
    picks.map(((a, b)) => "{lines[a % lines.size]} {lines[b % lines.size].cut(',').0}\n").join("")
  readings = parse_log(text, most_traces: picks.size + 1).readings
  for at, reading in readings {
    expect (readings.get(at - 1)?.to else 0) <= reading.from < reading.to
  }
}
