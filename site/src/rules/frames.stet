// Reads one line of a trace as a frame. A log may have put anything in front of it.
import ./frameworks { node_framework, python_framework }
import ./timestamps { ends_in_a_sentence, is_at_a_time }
import ./trace { Frame, Language }
import ./words { is_number_or_masked, name_bytes, starts_masked }

const error_endings = ["Exception", "Error", "Throwable", "Failure", "Fault"]

// A compiler or a runtime numbers the code that it generates, and the number follows one of these.
const before_serial_numbers = ["$", "$Proxy", "jdk.proxy", "Accessor", "__", "DisplayClass"]

pub fn read_frame(line: Str) -> (Language, Frame)? {
  if python_frame(line) is some(frame) { return (:python, frame) }
  (_, call) = try cut_at(line)
  if java_frame(call) is some(frame) { return (:java, frame) }
  if dotnet_frame(call) is some(frame) { return (:dotnet, frame) }
  (:node, try node_frame(call))
}

// Whether a word could be a class's name, such as `Timeout` or `java.io.IOException`.
pub fn is_class_name(word: Str) -> Bool {
  class = word.cut_last('.').1 else word
  word.bytes.all(byte => name_bytes.has(byte))
    and class.get(0) is some('A'..='Z')
    and class.bytes.any(byte => byte is 'a'..='z')
}

pub fn is_error_name(word: Str) -> Bool {
  is_class_name(word) and error_endings.any(ending => word.ends_with(ending))
}

// Any class can be thrown, and some of Node's packages call theirs `error`.
pub fn could_name_an_error(word: Str) -> Bool {
  is_class_name(word)
    or (word.bytes.all(byte => name_bytes.has(byte)) and word.lower_ascii().ends_with("error"))
}

// The first word, if it's placed as an error's name is: alone, or before ":", an XML error's ";",
// Node's " [CODE]:" or .NET's " (CODE):".
pub fn heading_name(text: Str) -> Str? {
  (word, after) = text.cut(' ')
  code = (after else "").cut(' ').0
  has_code = (code.starts_with("[") and code.ends_with("]:"))
    or (code.starts_with("(") and code.ends_with("):"))
  if after is none or has_code { return word.trim_suffix(":") }
  word.strip_suffix(":") else word.strip_suffix(";")
}

// What a log has put in front of a frame of Java, Node or .NET.
pub fn prefix_of(frame: Str) -> Str { (cut_at(frame)?.0 else frame).trim_end() }

// What's before and after a frame's "at". One in a timestamp, a sentence or an error's message
// isn't.
fn cut_at(line: Str) -> (Str, Str)? {
  whole = line.trim_end()
  var rest = whole.trim_start()
  loop {
    (word, some(after)) = rest.cut(' ') else return none
    before = whole[..whole.size - rest.size]
    if word == "at" and not is_at_a_time(rest) and not ends_in_a_sentence(before) {
      return (before, after.trim_start())
    }

    if heading_name(rest) is some(name) and is_error_name(name) { return none }
    rest = after.trim_start()
  }
}

// "Job failed at 02.14.07(UTC)" has a call's shape, but no name starts with a number.
fn is_call_name(name: Str) -> Bool {
  (owner, some(method)) = name.cut_last('.') else return false
  not name.has(' ') and not starts_with_number(owner) and not starts_with_number(method)
}

fn starts_with_number(text: Str) -> Bool {
  text.get(0) is some('0'..='9') or starts_masked(text) or text.starts_with("<time>")
}

// java.base/java.util.ArrayList.forEach(ArrayList.java:1511) ~[na:na]
fn java_frame(text: Str) -> Frame? {
  (name, some(rest)) = text.cut('(') else return none
  (place, some(_)) = rest.cut(')') else return none
  is_place = place is "Native Method" | "Unknown Source" | "<generated>"
    or (not place.has(' ') and (has_extension(place) or place.has(':')))
  if not is_call_name(name) or not is_place { return none }
  Frame { call: java_call(name), place }
}

// It's true of Job.java, and false of a .NET parameter's type, such as System.String.
fn has_extension(file: Str) -> Bool {
  extension = file.cut_last('.').1 else ""
  not extension.is_empty() and extension.bytes.all(byte => byte is 'a'..='z')
}

// Leaves out the module in front of a call, and what a proxy or a lambda adds to its class's name.
fn java_call(name: Str) -> Text {
  (owner, method) = name.cut_last('.')
  class = owner.cut_text("$$").0.cut_text("/<id>").0
  without_serial_numbers("{class.cut_last('/').1 else class}.{method else ""}")
}

// Bank.Mailer.Send(String to) in C:\src\Mailer.cs:line 42
fn dotnet_frame(text: Str) -> Frame? {
  (name, some(rest)) = text.cut('(') else return none
  if not is_call_name(name) or name.has('/') or not rest.has(')') { return none }
  path = rest.cut_text(") in ").1 else ""
  Frame { call: dotnet_call(name), place: file_name(path).replace(":line ", ":") }
}

// Older runtimes print the async method Mailer.Send as Mailer.<Send>d__4.MoveNext.
fn dotnet_call(name: Str) -> Text {
  if name.cut_text(">d__") is (method, some(_)) { return method.replace(".<", ".") }
  without_serial_numbers(name)
}

// async Pool.query (/app/pool.js:45:11), or just the place if the function has no name.
fn node_frame(text: Str) -> Frame? {
  call = text.trim_suffix(" \{").trim_prefix("async ")
  (name, place) = match call.cut_text(" (") {
    (before, some(after)) if after.ends_with(")") =>
      (before.cut_text(" [as ").0, after[..after.size - 1])
    else => ("<anonymous>", call)
  }

  if place is "<anonymous>" | "native" or place.starts_with("index ") {
    return Frame { call: name }
  }

  (path, some(line)) = place.cut_last(':').0.cut_last(':') else return none
  if not is_number_or_masked(line) or not is_script(path) { return none }
  Frame { call: "{node_module(path)}.{name}", place: "{file_name(path)}:{line}" }
}

fn node_module(path: Str) -> Text {
  if node_framework(path) is some(package) { return "{package}/{module_name(path)}" }
  module_name(path)
}

// A time such as 2027.01.08T02:14:07 also ends like a place, and has a dot where a file's name
// does.
fn is_script(path: Str) -> Bool {
  is_file = path.has('.') and (path.starts_with("/") or path.contains("://") or path.contains(`:\`))
  path.starts_with("node:") or is_file or has_extension(path.cut('?').0)
}

// File "/app/curves.py", line 88, in build
fn python_frame(line: Str) -> Frame? {
  (before, some(quoted)) = line.cut_text(`File "`) else return none
  if ends_in_a_sentence(before) { return none }
  (path, some(rest)) = quoted.cut_text(`", line `) else return none
  (number, name) = rest.trim().cut_text(", in ")
  Frame {
    call: "{python_module(path)}.{name else "<module>"}",
    place: "{file_name(path)}:{number}",
  }
}

// Python's own packages have files with names such as pool.py, so they keep their folders.
fn python_module(path: Str) -> Text {
  if python_framework(path) is some(package) { return "{package}/{module_name(path)}" }
  slashed = path.replace(`\`, "/")
  for package in ["asyncio", "concurrent/futures", "importlib", "multiprocessing", "unittest"] {
    (folder, some(file)) = slashed.cut_text("/{package}/") else continue
    if file_name(folder) is "Lib" | "lib" or file_name(folder).starts_with("python") {
      return "{package}/{file.trim_suffix(".py")}".replace("/", ".")
    }
  }

  module_name(path)
}

// Folders differ from one machine to the next, so one is kept only if the file's name says nothing.
fn module_name(path: Str) -> Text {
  if path.starts_with("node:") { return path }
  if path.strip_prefix("<frozen ") is some(name) { return name.trim_suffix(">") }
  file = file_name(path)
  stem = file.cut_last('.').0
  if stem is not "index" | "__init__" | "__main__" or file.size == path.size { return stem }
  "{file_name(path[..path.size - file.size - 1])}.{stem}"
}

fn file_name(path: Str) -> Str {
  name = path.cut_last('/').1 else path
  name.cut_last('\\').1 else name
}

fn without_serial_numbers(name: Str) -> Text {
  var kept = "", at = 0, is_serial = false
  for c in name.chars {
    is_serial = c.is_digit()
      and (is_serial or before_serial_numbers.any(before => name[..at].ends_with(before)))
    if not is_serial { kept.push_char(c) }
    at += c.utf8_size()
  }

  kept
}
