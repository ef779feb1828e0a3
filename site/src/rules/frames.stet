// Reads one line of a trace as a frame. A log may have put anything in front of it.
import ./frameworks { node_framework, python_framework }
import ./prefixes { cut_at_call, cut_at_file }
import ./trace { Frame, Language }
import ./words { is_number_or_masked, starts_masked }

// A compiler or a runtime numbers the code that it generates, and the number follows one of these.
const before_serial_numbers = ["$", "$Proxy", "jdk.proxy", "Accessor", "__", "DisplayClass"]

pub fn read_frame(line: Str) -> (Language, Frame)? {
  if python_frame(line) is some(frame) { return (:python, frame) }
  (_, call) = try cut_at_call(line)
  if java_frame(call) is some(frame) { return (:java, frame) }
  if dotnet_frame(call) is some(frame) { return (:dotnet, frame) }
  (:node, try node_frame(call))
}

// "Job failed at 02.14.07(UTC)" has a call's shape, but no name starts with a number.
fn is_call_name(name: Str) -> Bool {
  (owner, some(method)) = name.cut_last('.') else return false
  not name.has(' ') and not starts_with_number(owner) and not starts_with_number(method)
}

fn starts_with_number(text: Str) -> Bool {
  text.get(0) is some('0'..='9') or starts_masked(text) or text.starts_with("<time>")
}

// java.base/java.util.ArrayList.forEach(ArrayList.java:1511) ~[na:na]
fn java_frame(text: Str) -> Frame? {
  (name, some(rest)) = text.cut('(') else return none
  (place, some(_)) = rest.cut(')') else return none
  is_place = place is "Native Method" | "Unknown Source" | "<generated>"
    or (not place.has(' ') and (has_extension(place) or place.has(':')))
  if not is_call_name(name) or not is_place { return none }
  Frame { call: java_call(name), place }
}

// It's true of Job.java, and false of a .NET parameter's type, such as System.String.
fn has_extension(file: Str) -> Bool {
  extension = file.cut_last('.').1 else ""
  not extension.is_empty() and extension.bytes.all(byte => byte is 'a'..='z')
}

// Leaves out the module in front of a call, and what a proxy or a lambda adds to its class's name.
fn java_call(name: Str) -> Text {
  (owner, method) = name.cut_last('.')
  class = owner.cut_text("$$").0.cut_text("/<id>").0
  without_serial_numbers("{class.cut_last('/').1 else class}.{method else ""}")
}

// Bank.Mailer.Send(String to) in C:\src\Mailer.cs:line 42
fn dotnet_frame(text: Str) -> Frame? {
  (name, some(rest)) = text.cut('(') else return none
  if not is_call_name(name) or name.has('/') or not rest.has(')') { return none }
  path = rest.cut_text(") in ").1 else ""
  Frame { call: dotnet_call(name), place: file_name(path).replace(":line ", ":") }
}

// Older runtimes print the async method Mailer.Send as Mailer.<Send>d__4.MoveNext.
fn dotnet_call(name: Str) -> Text {
  if name.cut_text(">d__") is (method, some(_)) { return method.replace(".<", ".") }
  without_serial_numbers(name)
}

// async Pool.query (/app/pool.js:45:11), or just the place if the function has no name.
fn node_frame(text: Str) -> Frame? {
  call = text.trim_suffix(" \{").trim_prefix("async ")
  (name, place) = match call.cut_text(" (") {
    (before, some(after)) if after.ends_with(")") =>
      (before.cut_text(" [as ").0, after[..after.size - 1])
    else => ("<anonymous>", call)
  }

  if place is "<anonymous>" | "native" or place.starts_with("index ") {
    return Frame { call: name }
  }

  (path, some(line)) = place.cut_last(':').0.cut_last(':') else return none
  if not is_number_or_masked(line) or not is_script(path) { return none }
  Frame { call: "{node_module(path)}.{name}", place: "{file_name(path)}:{line}" }
}

fn node_module(path: Str) -> Text {
  if node_framework(path) is some(package) { return "{package}/{module_name(path)}" }
  module_name(path)
}

// A time such as 2027.01.08T02:14:07 also ends like a place, and has a dot where a file's name
// does.
fn is_script(path: Str) -> Bool {
  is_file = path.has('.') and (path.starts_with("/") or path.contains("://") or path.contains(`:\`))
  path.starts_with("node:") or is_file or has_extension(path.cut('?').0)
}

// File "/app/curves.py", line 88, in build
fn python_frame(line: Str) -> Frame? {
  (_, quoted) = try cut_at_file(line)
  (path, some(rest)) = quoted.cut_text(`", line `) else return none
  (number, name) = rest.trim().cut_text(", in ")
  Frame {
    call: "{python_module(path)}.{name else "<module>"}",
    place: "{file_name(path)}:{number}",
  }
}

// Python prints no "Traceback" above a script's syntax error, and its one frame has no function.
pub fn is_syntax_error(frame: Str) -> Bool {
  frame.contains(`File "`)
    and not frame.contains(", in ")
    and read_frame(frame) is some((:python, _))
}

// Python's own packages have files with names such as pool.py, so they keep their folders.
fn python_module(path: Str) -> Text {
  if python_framework(path) is some(package) { return "{package}/{module_name(path)}" }
  slashed = path.replace(`\`, "/")
  for package in ["asyncio", "concurrent/futures", "importlib", "multiprocessing", "unittest"] {
    (folder, some(file)) = slashed.cut_text("/{package}/") else continue
    if file_name(folder) is "Lib" | "lib" or file_name(folder).starts_with("python") {
      return "{package}/{file.trim_suffix(".py")}".replace("/", ".")
    }
  }

  module_name(path)
}

// Folders differ from one machine to the next, so one is kept only if the file's name says nothing.
fn module_name(path: Str) -> Text {
  if path.starts_with("node:") { return path }
  if path.strip_prefix("<frozen ") is some(name) { return name.trim_suffix(">") }
  file = file_name(path)
  stem = file.cut_last('.').0
  if stem is not "index" | "__init__" | "__main__" or file.size == path.size { return stem }
  "{file_name(path[..path.size - file.size - 1])}.{stem}"
}

fn file_name(path: Str) -> Str {
  name = path.cut_last('/').1 else path
  name.cut_last('\\').1 else name
}

fn without_serial_numbers(name: Str) -> Text {
  var kept = "", at = 0, is_serial = false
  for c in name.chars {
    is_serial = c.is_digit()
      and (is_serial or before_serial_numbers.any(before => name[..at].ends_with(before)))
    if not is_serial { kept.push_char(c) }
    at += c.utf8_size()
  }

  kept
}
