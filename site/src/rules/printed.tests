// Prints made-up crashes as each runtime does, and checks that they're read back as they were.
import ./parse { parse }
import ./trace { Language }

// `heading` and `frames` are as they're printed, from the call that failed.
data Printed { heading: Text, frames: List<Text> }

fn indented(lines: [Text], indent: Str) -> Text { lines.map(line => "{indent}{line}\n").join("") }

// The root cause is first.
fn print(language: Language, causes: [Printed]) -> Text {
  inward = causes.reversed()
  match language {
    :java => "Exception in thread \"main\" "
      + inward.map(it => "{it.heading}\n{indented(it.frames, "\t")}").join("Caused by: ")
    :node => inward.map(it => "{it.heading}\n{indented(it.frames, "    ")}").join("  [cause]: ")
    :dotnet => "Unhandled exception. {inward.map(it => "{it.heading}\n").join(" ---> ")}"
      + causes.map(it => indented(it.frames, "   ")).join(dotnet_joint)
    :python => causes.map(python_cause).join(python_joint)
  }
}

const dotnet_joint = "   --- End of inner exception stack trace ---\n"
const python_joint = "\nThe above exception was the direct cause of the following exception:\n\n"

fn python_cause(cause: Printed) -> Text {
  "Traceback (most recent call last):\n{indented(cause.frames.reversed(), "  ")}{cause.heading}\n"
}

fn frame_of(language: Language, method: Str) -> Text {
  match language {
    :java => "at a.Job.{method}(Job.java:7)"
    :node => "at Job.{method} (/app/a.js:7:1)"
    :dotnet => "at a.Job.{method}()"
    :python => "File \"/app/a.py\", line 7, in {method}"
  }
}

// Each is a kind of error, and what follows it in its heading.
fn headings_of(language: Language) -> List<(Text, Text)> {
  match language {
    :java => [("java.io.IOException", ": no"), ("a.NoFunds", ": no"), ("a.Job$NoFunds", "")]
    :node => [("Error", ""), ("TypeError", ": no"), ("RangeError", " [ERR_RANGE]: no")]
    :dotnet => [
      ("A.NoFunds", ": no"), ("A.SqlException", " (0x80131904): no"), ("A.Refused", " (111): no"),
    ]
    :python => [("KeyError", ": 0"), ("a.NoFunds", ""), ("load.<locals>.Stale", ": no")]
  }
}

const other_lines = [
  "INFO connected",
  "WARN retrying after java.net.SocketException: reset",
  "a.Runner: it failed",
  " ---> Running in 3f2b",
  "warn: A.SendException: not sent ---> A.WebException: refused",
]

test "each cause gets its own kind, whatever else the log says" (
  language: Language,
  root: u8,
  wrappers: List<u8>,
  before: List<u8>,
) {
  headings = ([root] + wrappers).map(pick => headings_of(language)[pick % 3])
  causes = headings.map(((kind, rest)) => Printed {
    heading: "{kind}{rest}",
    frames: [frame_of(language, "run")],
  })

  log = before.map(pick => "{other_lines[pick % other_lines.size]}\n").join("")
  expect parse(log + print(language, causes)).causes.map(cause => copy cause.kind)
    == headings.map(((kind, _)) => kind)
}

test "a message of several lines doesn't rename its error" {
  more = each("No bean of type a.Rates", "  a.Rates", "Position: 12", "    a.Rates: none")
  expect parse("a.JobException: no\n{more}\n\t{frame_of(:java, "run")}").causes[0].kind
    == "a.JobException"
}
