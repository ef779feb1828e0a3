// Java and Node print an error's line, its frames, and then its cause in the same way:
//
//     a.JobException: the job failed
//         at a.Job.run(Job.java:31)
//     Caused by: java.io.IOException: disk full
//         at a.Disk.write(Disk.java:9)
//         ... 1 more
//
// Node writes "[cause]:" for "Caused by:". Logback may start at the root, and print each wrapper in
// turn after "Wrapped by:".
import ../error_lines { Named, cause_from, message_may_go_on, owner_of_frames, starts_a_trace }
import ../frames { is_syntax_error, read_frame }
import ../prefixes { has_same_prefix, indent_of }
import ../trace { Cause, Frame, Language }
import ./markers {
  Marked, Marker, counts_omitted_frames, ends_in_a_count, is_linked, is_own_count, marker_in,
}
import ./node_fields { first_of_group }
import ./reading { Reading, Stage }
import ./shared_frames { gap_in, with_gaps_filled }

type Reader {
  lines: [Str],

  // The trace's first frame, which shows the log's prefix.
  frame: Str,
  to: Int,
  stage: Stage = :before_frames,

  // The outermost error is first, and `current` is the one whose frames come next.
  causes: List<Cause>,
  current: Int = 0,

  // How far the suppressed error that's being skipped is indented, if there is one.
  suppressed_indent: Int? = none,

  // The lines before this one are a message's, even if they name an error.
  message_end: Int,
}

pub fn read(lines: [Str], first_frame: Int, language: Language) -> Reading {
  (opening, body) = opening_error(lines[..first_frame], lines[first_frame])
  from = opening?.at else first_frame
  has_more = lines[from..body].any(counts_omitted_frames)
  var reader = Reader {
    lines,
    frame: lines[first_frame],
    to: body,
    causes: [Cause { ..(opening?.cause else Cause {}), has_more }],
    message_end: lines.size,
  }

  for at in body..lines.size {
    if read_frame(lines[at]) is some((_, frame)) {
      if at >= reader.message_end and is_syntax_error(lines[at]) { reader.stage = :past_end }
      reader.stage = reader.stage.at_frame()
      if reader.stage is :at_later_error { break }
      reader.add_frame(at, frame)
    } else if not reader.stage.has_ended() {
      reader.read_other_line(at)
    }
  }

  causes = with_gaps_filled(reader.causes.reversed())
  Reading { trace: reader.stage.trace(language, causes), from, to: reader.to }
}

fn Reader.read_other_line(edit self, at: Int) {
  line = @lines[at]
  if gap_in(line) is some(gap) {
    @causes[@current].frames.push(gap)
    @to = at + 1
  } else if marker_in(line) is some(marked) {
    if @is_suppressed(marked) { @skip_suppressed(at, marked) } else { @add_linked(at, marked) }
  } else if counts_omitted_frames(line) {
    @add_count(at)
  } else if first_of_group(@lines[at - 1], line, @frame) is some(cause) {
    @add_error(at, @causes.size, cause)
    @message_end = @lines.size
  } else if @is_next_trace(at) {
    @stage = :past_end
  }
}

fn Reader.add_frame(edit self, at: Int, take frame: Frame) {
  if @suppressed_indent is none { @causes[@current].frames.push(frame) }
  (@message_end, @to) = (at, at + 1)
}

fn Reader.add_count(edit self, at: Int) {
  @message_end = at
  if not is_own_count(@lines[at], @frame) { return }
  if @suppressed_indent is none { @causes[@current].has_more = true }
  @to = at + 1
}

fn Reader.add_error(edit self, at: Int, position: Int, take cause: Cause) {
  @causes.insert(position, cause)
  (@current, @to) = (position, at + 1)
}

// Adds the cause of the errors so far, or their wrapper.
fn Reader.add_linked(edit self, at: Int, marked: Marked) {
  position = if marked.marker is :wrapped_by { 0 } else { @causes.size }
  @add_error(at, position, cause_from(marked.heading))
  @suppressed_indent = none
  @message_end = at + heading_size(marked.marker, marked.heading, @lines[at..], @frame)
}

// A suppressed error's own causes are indented as far as it is.
fn Reader.is_suppressed(self, marked: Marked) -> Bool {
  marked.marker is :suppressed or (@suppressed_indent is some(depth) and 0 < depth <= marked.indent)
}

// Its lines are part of the trace, though it isn't one of the causes.
fn Reader.skip_suppressed(edit self, at: Int, marked: Marked) {
  @suppressed_indent = @suppressed_indent else marked.indent
  if has_same_prefix(@lines[at], marked.marker.text, @frame) { @to = at + 1 }
  if ends_in_a_count(@lines[at + 1..], @frame) { @message_end = @lines.size }
}

fn Reader.is_next_trace(self, at: Int) -> Bool {
  @stage is :among_frames and at >= @message_end and starts_a_trace(@lines[at], @lines.get(at + 1))
}

// How many lines a cause's heading may take, if no frame comes first. A cause of Java's may have no
// frames, so unless a closing count follows, only the next line and any indented ones are its.
fn heading_size(marker: Marker, heading: Str, lines: [Str], frame: Str) -> Int {
  if not message_may_go_on(heading) { return 1 }
  if marker is :node_cause or ends_in_a_count(lines[1..], frame) { return lines.size }
  depth = indent_of(lines[0], frame)
  var size = 2
  while lines.get(size) is some(line) and indent_of(line, frame) > depth { size += 1 }

  size
}

// The first error, and where its heading ends. The log's earlier lines can sway that, so it's
// looked for again without them.
fn opening_error(head: [Str], frame: Str) -> (Named?, Int) {
  var from = 0
  loop {
    end = from + end_of_opening_error(head[from..], frame)
    named = owner_of_frames(head[from..end], frame) else return (none, end)
    if named.at == 0 { return (Named { ..named, at: from }, end) }
    from += named.at
  }
}

// If the first error has no frames, its heading ends at the next one's marker.
fn end_of_opening_error(head: [Str], frame: Str) -> Int {
  var end = head.size
  while owner_of_frames(head[..end], frame) is some(named) {
    offset = head[named.at..end].find_where(is_linked) else break
    if owner_of_frames(head[..named.at + offset], frame) is none { break }
    end = named.at + offset
  }

  end
}
