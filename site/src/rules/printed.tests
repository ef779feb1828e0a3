// Prints made-up crashes as each runtime does, and checks that they're read back as they were.
import ../helpers/printing { prefixed, python_joint }
import ./parse { parse }
import ./trace { Language, Trace }

// `heading` and `frames` are as they're printed, from the call that failed.
data Printed { heading: Text, frames: List<Text> }

fn indented(lines: [Text], indent: Str) -> Text { lines.map(line => "{indent}{line}\n").join("") }

// The root cause is first.
fn print(language: Language, causes: [Printed]) -> Text {
  inward = causes.reversed()
  match language {
    :java => "Exception in thread \"main\" "
      + inward.map(it => "{it.heading}\n{indented(it.frames, "\t")}").join("Caused by: ")
    :node => List
      .filled_by(inward.size, at => node_cause(inward[at], inward.get(at + 1)))
      .join("  [cause]: ")
    :dotnet => "Unhandled exception. {inward.map(it => "{it.heading}\n").join(" ---> ")}"
      + causes.map(it => indented(it.frames, "   ")).join(dotnet_joint)
    :python => causes.map(python_cause).join(python_joint)
  }
}

const dotnet_joint = "   --- End of inner exception stack trace ---\n"

// Node leaves out the middle of the first run of four frames or more that's in the cause too.
fn node_cause(error: Printed, cause: Printed?) -> Text {
  var frames = copy error.frames
  theirs = cause?.frames else []
  for at, frame in error.frames {
    from = theirs.find(frame) else continue
    var size = 1
    while frames.get(at + size) is some(next) and theirs.get(from + size) == next { size += 1 }

    if size < 4 { continue }
    frames.remove_range(at + 1, at + size - 1)
    frames.insert(at + 1, "... {size - 2} lines matching cause stack trace ...")
    break
  }

  "{error.heading}\n{indented(frames, "    ")}"
}

fn python_cause(cause: Printed) -> Text {
  if cause.frames.is_empty() { return "{cause.heading}\n" }
  "Traceback (most recent call last):\n{indented(cause.frames.reversed(), "  ")}{cause.heading}\n"
}

fn frame_of(language: Language, method: Str) -> Text {
  match language {
    :java => "at a.Job.{method}(Job.java:7)"
    :node => "at Job.{method} (/app/a.js:7:1)"
    :dotnet => "at a.Job.{method}()"
    :python => "File \"/app/a.py\", line 7, in {method}"
  }
}

// Each is a kind of error, and what follows it in its heading.
fn headings_of(language: Language) -> List<(Text, Text)> {
  match language {
    :java => [("java.io.IOException", ": no"), ("a.NoFunds", ": no"), ("a.Job$NoFunds", "")]
    :node => [("Error", ""), ("TypeError", ": no"), ("RangeError", " [ERR_RANGE]: no")]
    :dotnet => [
      ("A.NoFunds", ": no"), ("A.SqlException", " (0x80131904): no"), ("A.Refused", " (111): no"),
    ]
    :python => [("KeyError", ": 0"), ("a.NoFunds", ""), ("load.<locals>.Stale", ": no")]
  }
}

const other_lines = [
  "INFO connected",
  "WARN retrying after java.net.SocketException: reset",
  "a.Runner: it failed",
  " ---> Running in 3f2b",
  "warn: A.SendException: not sent ---> A.WebException: refused",
]

test "each cause gets its own kind, whatever else the log says" (
  language: Language,
  root: u8,
  wrappers: List<u8>,
  before: List<u8>,
) {
  headings = ([root] + wrappers).map(pick => headings_of(language)[pick % 3])
  causes = headings.map(((kind, rest)) => Printed {
    heading: "{kind}{rest}",
    frames: [frame_of(language, "run")],
  })

  log = before.map(pick => "{other_lines[pick % other_lines.size]}\n").join("")
  expect parse(log + print(language, causes)).causes.map(cause => copy cause.kind)
    == headings.map(((kind, _)) => kind)
}

test "a message of several lines doesn't rename its error" {
  more = each("No bean of type a.Rates", "  a.Rates", "Position: 12", "    a.Rates: none")
  expect parse("a.JobException: no\n{more}\n\t{frame_of(:java, "run")}").causes[0].kind
    == "a.JobException"
}

// The ways that each runtime prints a call of `method`.
fn forms_of(language: Language, method: Str) -> List<Text> {
  python = "{frame_of(:python, method)}\n    "
  match language {
    :java => ["Job.java:7", "Job.kt", "SourceFile:7", "Native Method", "<generated>"].map(
      place => "at a.Job.{method}({place})"
    )
    :dotnet => ["", "Int32", "System.String", "System.String[]", "A.Box, A.Box", "Box box"].map(
      parameters => "at a.Job.{method}({parameters})"
    )
    :node => ["/app/", "/app/.next/(auth)/", `C:\Program Files (x86)\`].flat_map(folder => [
      "at {folder}{method}.js:7:1",
      "at async run ({folder}{method}.js:7:1)",
    ])
    :python => ["run()", "Rate", "Rate: int = 1", "except KeyError:", "f() # above exception"].map(
      source => "{python}{source}"
    )
  }
}

type Method = load | post | send

// Each cause has its own calls, and then those that were active when it was wrapped.
test "each cause gets its own calls, in order, however they're printed" (
  language: Language,
  own: List<List<(Method, u8)>>,
  outer: List<(Method, u8)>,
) {
  stacks = (own + [[]]).map(calls => calls + outer + [(Method.load, u8(0))])
  causes = stacks.map(calls => Printed {
    heading: "a.JobError: no",
    frames: calls.map(((method, pick)) => {
      forms = forms_of(language, method.name)
      forms[pick % forms.size].replace(".js:7", ".js:{pick % forms.size}")
    }),
  })

  trace = parse(print(language, causes))
  expect trace.language == language and not trace.has_later_error
  expect trace.causes.map(cause => cause.frames.map(frame => method_in(frame.call)))
    == stacks.map(calls => calls.map(((method, _)) => some(method)))
}

fn method_in(call: Str) -> Method? { Method.all.first_where(method => call.contains(method.name)) }

fn crash(language: Language, method: Str) -> Printed {
  Printed { heading: "a.{method.upper_ascii()}_JobError: no", frames: [frame_of(language, method)] }
}

test "a second trace is never read, and is always reported, whatever their languages" (
  first: Language,
  second: Language,
  is_wrapped: Bool,
) {
  causes: List<Printed> = [crash(first, "load"), crash(first, "post")]
  text = print(first, causes[..if is_wrapped { 2 } else { 1 }])
  expect not parse(text).has_later_error
  expect parse(text + print(second, [crash(second, "send")]))
    == Trace { ..parse(text), has_later_error: true }
}

test "a cause with no frames keeps its place" (language: Language, has_frames: List<Bool>) {
  causes = (has_frames + [true]).map(it => if it {
    crash(language, "load")
  } else {
    Printed { ..crash(language, "post"), frames: [] }
  })

  expect parse(print(language, causes)).causes
      .map(cause => (cause.kind.contains("LOAD"), cause.frames.size))
    == causes.map(cause => (cause.heading.contains("LOAD"), cause.frames.size))
}

// An error that has several others in it, as Python and Node print one.
fn print_group(language: Language, members: [Text]) -> Text {
  group = print(language, [crash(language, "send")])
  if language is :node {
    return "{group.trim_end()} \{\n  [errors]: [\n{members.join("")}  ]\n}"
  }

  var text = "{prefixed(group, "  | ")}\n"
  for at, member in members {
    text.add("{if at == 0 { "  +-" } else { "    " }}+---------------- {at + 1} ----------------\n")
    text.add("{prefixed(member, "    | ")}\n")
  }

  "{text}    +------------------------------------\n"
}

test "a group reads as if its first error were its cause" {
  language = each(Language.python, :node)
  first: List<Printed> = [crash(language, "load"), crash(language, "post")][..each(1, 2)].list()
  others = List.filled(each(0, 1, 2), print(language, [crash(language, "send")]))
  plain = parse(print(language, first + [crash(language, "send")]))
  expect parse(print_group(language, [print(language, first)] + others))
    == Trace { ..plain, has_later_error: not others.is_empty() }
}

test "a Python group that was wrapped in turn comes between its error and its wrapper" {
  (first, group, wrapper) = (crash(:python, "load"), crash(:python, "send"), crash(:python, "post"))
  text = print_group(:python, [python_cause(first)]) + python_joint + python_cause(wrapper)
  expect parse(text) == parse(print(:python, [first, group, wrapper]))
}

test "another runtime's trace in a Python error's message doesn't cut off its wrappers" {
  other = each(Language.java, :node, :dotnet)
  root = crash(:python, "load")
  quoting = Printed { ..root, heading: "{root.heading}\n{print(other, [crash(other, "send")])}" }
  wrapper = crash(:python, "post")
  expect parse(print(:python, [quoting, wrapper])) == parse(print(:python, [root, wrapper]))
}

// Logback leaves out the frames that a cause shares with its wrapper, which may be all of them.
data Logged { frames: List<Method>, omits_some: Bool, message: u8, has_suppressed: Bool }

const messages = ["", ": no", ": no\nsee the report", ": was Caused by: it", ": was Wrapped by: it"]

fn logback(errors: [Logged], is_root_first: Bool) -> Text {
  marker = if is_root_first { "Wrapped by: " } else { "Caused by: " }
  var blocks = List<Text>()
  for at, error in errors {
    var lines = error.frames.map(method => frame_of(:java, method.name))
    if error.omits_some { lines.push("... 2 common frames omitted") }
    if error.has_suppressed and not error.frames.is_empty() {
      close = "\t{frame_of(:java, "close")}"
      lines.extend(["Suppressed: a.CloseError", close, "{marker}a.LeakError", close])
    }

    blocks.push("a.Job{at}Error{messages[error.message % messages.size]}\n{indented(lines, "\t")}")
  }

  (if is_root_first { blocks } else { blocks.reversed() }).join(marker)
}

test "Java's causes are the same from the root as from the outside" (
  inner: List<Logged>,
  outer: List<Logged>,
  wants_another: Bool,
) {
  errors = inner
    + [Logged { frames: [:load], omits_some: false, message: 1, has_suppressed: false }]
    + outer
  prefix = each("", "02:14:07 [pool-1] ERROR ")

  // After an error with nothing under it, a second trace's heading would be more of its message.
  ends = [errors[0], errors[errors.size - 1]]
  has_later_error =
    wants_another and ends.all(error => error.omits_some or not error.frames.is_empty())
  second = if has_later_error { logback(errors, each(true, false)) } else { "" }
  traces = [true, false].map(is_root_first => {
    log = "INFO connected\n{logback(errors, is_root_first)}{second}"
    parse(prefixed(log, prefix))
  })

  expect traces[0] == traces[1] and traces[0].has_later_error == has_later_error
  expect traces[0].causes.map(cause => (copy cause.kind, cause.frames.size))
    == List.filled_by(errors.size, at => ("a.Job{at}Error", errors[at].frames.size))
}
