// The words that Java and Node put between one error and the next, and after the last.
import ../error_lines { has_error_class }
import ../frames { read_frame }
import ../prefixes { has_same_prefix, indent_after }
import ../words { is_number_or_masked }

pub table Marker | text: Str {
  caused_by      | "Caused by: "
  node_cause     | "[cause]: "
  wrapped_by     | "Wrapped by: "
  suppressed     | "Suppressed: "
}

// A line that has a marker. `heading` is what follows that.
pub data Marked { marker: Marker, indent: Int, heading: Text }

// One in a message doesn't count.
pub fn marker_in(line: Str) -> Marked? {
  markers = Marker.all.filter(marker => line.contains(marker.text))
  marker = try markers.min_by(marker => line.cut_text(marker.text).0.size)
  (before, after) = line.cut_text(marker.text)
  if has_error_class(before) { return none }
  Marked { marker, indent: indent_after(before), heading: try after }
}

// Whether a line goes on to the cause or the wrapper of the error before it.
pub fn is_linked(line: Str) -> Bool {
  marker_in(line) is some(marked) and marked.marker != :suppressed
}

// Java's "... 6 more", or Logback's "... 6 common frames omitted".
pub fn counts_omitted_frames(line: Str) -> Bool {
  (count, some(words)) = (line.cut_text("... ").1 else "").cut(' ') else return false
  is_number_or_masked(count)
    and words.trim() is "more" | "common frames omitted" | "frames truncated"
}

// A count is the trace's own if it has the frames' prefix, unlike "INFO listed a, b ... 6 more".
pub fn is_own_count(line: Str, frame: Str) -> Bool { has_same_prefix(line, "... ", frame) }

// Whether the next frames end in such a count, which shows that they're a cause's own.
pub fn ends_in_a_count(lines: [Str], frame: Str) -> Bool {
  var has_frames = false
  for line in lines {
    if read_frame(line) is some((language, _)) {
      if language is not :java { break }
      has_frames = true
    } else if counts_omitted_frames(line) {
      return is_own_count(line, frame)
    } else if has_frames or marker_in(line) is not none {
      break
    }
  }

  false
}
