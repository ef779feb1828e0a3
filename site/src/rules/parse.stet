// Finds a trace in pasted text, and separates its causes.
import ./frames { is_class_name, is_error_name, read_frame }
import ./trace { Cause, Trace }
import ./values

// The text is scrubbed first, so a Trace has no timestamps or account numbers in it.
pub fn parse(text: Str) -> Trace {
  scrubbed = values.scrub(plain_spacing(text))
  lines = scrubbed.text.lines()
  for at, line in lines {
    (language, _) = read_frame(line) else continue
    (causes, has_another) = read_outermost_first(lines[..at], lines[at..])
    return Trace { language, causes, has_another }
  }

  Trace { causes: if last_heading(lines) is some(cause) { [cause] } else { [] } }
}

// A trace from a JSON log has its line breaks escaped, and one from a chat has no-break spaces.
fn plain_spacing(text: Str) -> Text {
  spaced = text.replace("\t", "    ").replace("\u{a0}", " ")
  if not spaced.contains(`\n\tat `) and not spaced.contains(`\n  `) { return spaced }
  spaced
    .replace(`\\`, "/")
    .replace(`\r`, "")
    .replace(`\n`, "\n")
    .replace(`\t`, "    ")
    .replace(`\"`, `"`)
}

// Java prints an error and then its cause. Also returns whether another trace follows.
fn read_outermost_first(head: [Str], body: [Str]) -> (List<Cause>, Bool) {
  var causes: List<Cause> = [last_heading(head) else Cause {}]
  var suppressed_indent: Int? = none, has_ended = false
  for line in body {
    if read_frame(line) is some((_, frame)) {
      if has_ended { return (causes.reversed(), true) }
      if suppressed_indent is none { causes[causes.size - 1].frames.push(frame) }
    } else if after_marker(line, ["Caused by: "]) is some((indent, heading)) {
      // A suppressed error's own causes are indented as far as it is.
      if has_ended or (suppressed_indent is some(depth) and 0 < depth <= indent) { continue }
      suppressed_indent = none
      causes.push(cause_from(heading))
    } else if after_marker(line, ["Suppressed: "]) is some((indent, _)) {
      suppressed_indent = suppressed_indent else indent
    } else if not causes[causes.size - 1].frames.is_empty() and heading_in(line) is not none {
      has_ended = true
    }
  }

  (causes.reversed(), false)
}

// How far a marker is indented, and what follows it. One space may just end a log's prefix.
fn after_marker(line: Str, markers: [Str]) -> (Int, Text)? {
  for marker in markers {
    (before, some(after)) = line.cut_text(marker) else continue
    return ((before.size - before.trim_end().size) / 2, after)
  }

  none
}

fn last_heading(lines: [Str]) -> Cause? {
  find_heading(lines, is_error_name) else find_heading(lines, is_qualified_class)
}

fn heading_in(line: Str) -> Cause? { last_heading([line]) }

fn is_qualified_class(word: Str) -> Bool { word.has('.') and is_class_name(word) }

// A heading is an error's name that ends its line, or is followed by a colon.
fn find_heading(lines: [Str], is_name: fn(Str) -> Bool) -> Cause? {
  for line in reverse lines {
    var rest = line.trim()
    while not rest.is_empty() {
      (word, after) = rest.cut(' ')
      is_whole = word.ends_with(":") or after is none
      if is_whole and is_name(word.trim_suffix(":")) { return cause_from(rest) }
      rest = after else ""
    }
  }

  none
}

fn cause_from(heading: Str) -> Cause {
  (kind, message) = heading.cut(':')
  Cause { kind: kind.trim().cut(' ').0, message: (message else "").trim() }
}
