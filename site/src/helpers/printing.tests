// Prints calls as the runtimes do, and traces as logs do.
import json

pub fn java_frame(call: Str) -> Text { "\tat {call}(Source.java:7)" }
pub fn python_frame(path: Str, name: Str) -> Text { "  File \"{path}.py\", line 7, in {name}" }
pub fn node_frame(path: Str, name: Str) -> Text { "    at {name} ({path}.js:7:1)" }
pub fn dotnet_frame(call: Str) -> Text { "   at {call}(HttpContext context)" }

// A line for each word of `calls`.
pub fn java_frames(calls: Str, package: Str = "") -> Text {
  calls.words().list().map(call => "{java_frame("{package}{call}")}\n").join("")
}

pub fn python_frames(path: Str, calls: Str) -> Text {
  calls.words().list().map(call => "{python_frame(path, call)}\n").join("")
}

pub fn node_frames(path: Str, calls: Str) -> Text {
  calls.words().list().map(call => "{node_frame(path, call)}\n").join("")
}

// The calls are as Python prints them, from the outside in.
pub fn funds_traceback(calls: Str) -> Text {
  "Traceback (most recent call last):\n{python_frames("/app/funds", calls)}"
}

pub const python_joint =
  "\nThe above exception was the direct cause of the following exception:\n\n"

// In a Windows folder, the file's slashes turn round too.
pub fn path_in(folder: Str, file: Str) -> Text {
  if folder.has('\\') { "{folder}{file.replace("/", `\`)}" } else { "{folder}{file}" }
}

// Puts a prefix, and perhaps a suffix, on each line.
pub fn prefixed(text: Str, prefix: Str, suffix: Str = "") -> Text {
  text.lines().map(line => "{prefix}{line}{suffix}").join("\n")
}

pub fn unindented(text: Str) -> Text { text.lines().map(line => line.trim()).join("\n") }

pub const stamps = [
  "02:14:07", "2:14", "2:14:07 PM", "02:14:07.311", "02.14.07", "2027-01-08",
  "2027-01-08T02:14:07", "2027-01-08T02:14:07.3110000Z", "2027-01-08 02:14:07,311",
  "2027-01-08T02:14:07+01:00", "2027-01-08_02-14-07", "2027.01.08T02:14:07", "27.1.8T02:14:07",
  "1999.12.31T23:59:59", "08.01.2027 02:14:07", "8.1.27-02:14:07", "1/8/2027 2:14:07 AM",
  "20270108T021407Z", "08/Jan/2027:02:14:07 +0000", "08.Jan.2027:02:14:07", "Jan  8 02:14:07",
  "Fri Jan 08 02:14:07 UTC 2027", "Friday, 8 January 2027 02:14", "Jan.8(Fri)", "02.14.07(UTC)",
  "2027.01.08(02.14)", "E0108 02:14:07.311000", "1799416991482", "1799416991.482", "   12.345678",
  "8.Jan(Fri)", "20270108.Fri(UTC)", "02:14:07.PM(UTC)", "January 8, 2027 at 2:14:07 AM UTC",
  "8 January 2027 at 02:14:07", "Friday, Jan 8 at 2:14\u{202f}PM", "2027-01-08 at 02.14.07.311",
  "Jan 8 at 02.14.07.311000",
]

// Puts `number` in place of each line number, column and part of a time.
pub fn renumbered(line: Str, number: u32) -> Text {
  digits = ascii_set("0123456789")
  var text: Text = line
  for mark in [":", "line "] {
    parts = text.split_text(mark).map(part => "{part}")
    text = parts[0]
    for part in parts[1..] {
      rest = part.trim_start_chars(digits)
      text.add(if rest.size < part.size { "{mark}{number}{rest}" } else { "{mark}{part}" })
    }
  }

  text
}

pub type Wrapping = bare | windows | colored | record | spread_record

pub fn wrapped(text: Str, wrapping: Wrapping) -> Text {
  stack = json.encode("{text}")
  match wrapping {
    :bare => text
    :windows => text.replace("\n", "\r\n")
    :colored => prefixed(text, "\u{1b}[31m", suffix: "\u{1b}[0m")
    :record => "INFO \{\"user\":\"a.okafor\",\"stack\":{stack},\"host\":\"web-1\"}"
    :spread_record => "\{\n  \"user\": \"a.okafor\",\n  \"stack\": {stack}\n}"
  }
}
