// Finds the end of a group's later errors, which aren't read, and aren't traces of their own.
// `printed` has the same lines as `lines`, with their timestamps and margins still on.
import ./frames { read_frame }
import ./error_lines { is_traceback, starts_a_trace }
import ./prefixes { indent_after }
import ./readers/dotnet
import ./trace { Language }

// Where the next trace may start, after the log's first was read up to the line `to`.
pub fn after_later_errors(language: Language, lines: [Str], printed: [Str], to: Int) -> Int {
  match language {
    :python => after_python_errors(lines, printed, to)
    :node => after_node_errors(lines, printed, to)
    :dotnet => dotnet.after_later_errors(lines, to)
    :java => to
  }
}

// A rule's number is masked if it makes a long one with a timestamp, as after 2027-01-08.
pub fn is_first_rule(printed: Str) -> Bool {
  printed.contains("--- 1 ---") or printed.contains("+-+---")
}

// Each error is under a numbered rule, and the last has a plain rule after it. Their lines have a
// bar in the margin, which tells them from what follows a group that was cut off.
fn after_python_errors(lines: [Str], printed: [Str], to: Int) -> Int {
  var end = to, logs_own_bars: Int? = none
  for at in to..lines.size {
    (line, bars) = (lines[at], printed[at].count("|"))
    if printed[at].contains("+---------------- ") and not is_first_rule(printed[at]) {
      (end, logs_own_bars) = (at + 1, bars)
    } else if logs_own_bars is not none and printed[at].contains("+-----------------") {
      (end, logs_own_bars) = (at + 1, none)
    } else if logs_own_bars is some(own) and bars > own {
      end = at + 1
    } else if is_traceback(line) or read_frame(line) is not none {
      break
    }
  }

  end
}

const node_list = "[errors]:"

// A group with no frames of its own opens its list before the line that its trace starts on.
fn after_node_errors(lines: [Str], printed: [Str], to: Int) -> Int {
  var end = to
  for at in 0..to {
    if printed[at].contains(node_list) { end = max(end, end_of_list(lines, printed, at) else to) }
  }

  end
}

// A list ends at its closing bracket. If it was cut off, only its indent can show where.
fn end_of_list(lines: [Str], printed: [Str], opening: Int) -> Int? {
  depth = depth_of_list(printed[opening])
  indent = "  ".repeat(depth + 1)
  is_indented =
    not printed[opening].contains(indent) and (printed.get(opening + 1) else "").contains(indent)
  var open = 0
  for at in opening..lines.size {
    line = printed[at]
    if at > opening and line.contains(node_list) and depth_of_list(line) <= depth {
      return if is_indented { at } else { none }
    }

    if at == opening or not starts_a_trace(lines[at], lines.get(at + 1)) {
      open += line.count("[") - line.count("]")
      if open <= 0 { return at + 1 }
    } else if is_indented and not line.contains(indent) {
      return at
    }
  }

  if is_indented { lines.size } else { none }
}

fn depth_of_list(line: Str) -> Int { indent_after(line.cut_text(node_list).0) }
