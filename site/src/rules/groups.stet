// Finds the end of a group's later errors, which aren't read, and aren't traces of their own.
// `printed` has the same lines as `lines`, with their timestamps and margins still on.
import ./error_lines { starts_a_trace }
import ./prefixes { indent_after }
import ./readers/dotnet
import ./readers/python
import ./trace { Language }

// Where the next trace may start, after the log's first was read up to the line `to`.
pub fn after_later_errors(language: Language, lines: [Str], printed: [Str], to: Int) -> Int {
  match language {
    :python => python.after_later_errors(lines, printed, to)
    :node => after_node_errors(lines, printed, to)
    :dotnet => dotnet.after_later_errors(lines, to)
    :java => to
  }
}

const node_list = "[errors]:"

// A group with no frames of its own opens its list before the line that its trace starts on.
fn after_node_errors(lines: [Str], printed: [Str], to: Int) -> Int {
  var end = to
  for at in 0..to {
    if printed[at].contains(node_list) { end = max(end, end_of_list(lines, printed, at) else to) }
  }

  end
}

// A list ends at its closing bracket. If it was cut off, only its indent can show where.
fn end_of_list(lines: [Str], printed: [Str], opening: Int) -> Int? {
  depth = depth_of_list(printed[opening])
  indent = "  ".repeat(depth + 1)
  is_indented =
    not printed[opening].contains(indent) and (printed.get(opening + 1) else "").contains(indent)
  var open = 0
  for at in opening..lines.size {
    line = printed[at]
    if at > opening and line.contains(node_list) and depth_of_list(line) <= depth {
      return if is_indented { at } else { none }
    }

    if at == opening or not starts_a_trace(lines[at], lines.get(at + 1)) {
      open += line.count("[") - line.count("]")
      if open <= 0 { return at + 1 }
    } else if is_indented and not line.contains(indent) {
      return at
    }
  }

  if is_indented { lines.size } else { none }
}

fn depth_of_list(line: Str) -> Int { indent_after(line.cut_text(node_list).0) }
