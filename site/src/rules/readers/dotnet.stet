// .NET prints all the errors' lines from the outside in, and then their frames from the inside out:
//
//     Bank.SendException: not sent
//      ---> System.TimeoutException: slow
//        at Net.Socket.Open()
//        --- End of inner exception stack trace ---
//        at Bank.Mailer.Send(String to)
import ../error_lines {
  error_by_name, is_dotnet_overflow, last_error_by_name, owner_of_frames, starts_a_trace,
}
import ../frames { is_syntax_error, read_frame }
import ../trace { Cause, Frame }
import ./reading { Reading, Stage }

const arrow = "---> "
const end_of_inner = "--- End of inner exception"
const rethrown = "--- End of stack trace"
const later_error = "(Inner Exception #"

// An overflow's loop is printed once, between two rules, under "Repeat 8040 times:". `start` is
// where the loop begins among its cause's frames.
type Repeat { turns: u32, start: Int }

// The root cause is first, and `current` is the one whose frames come next.
type Reader { causes: List<Cause>, current: Int, repeat: Repeat?, to: Int, stage: Stage }

pub fn read(lines: [Str], first_frame: Int) -> Reading {
  (causes, first_named) = errors_above(lines[..first_frame], lines[first_frame])
  from = first_named
    else lines[..first_frame].find_last_where(line => turns_in(line) is not none)
    else first_frame
  head = lines[from..first_frame]
  var reader = Reader {
    current: min(head.count(line => line.contains(end_of_inner)), causes.size - 1),
    causes,
    repeat: head.filter_map(turns_in).last().map(turns => Repeat { turns, start: 0 }),
    to: first_frame,
    stage: :before_frames,
  }

  for at in first_frame..lines.size {
    if read_frame(lines[at]) is some((_, frame)) {
      if is_syntax_error(lines[at]) { reader.stage = :past_end }
      reader.stage = reader.stage.at_frame()
      if reader.stage is :at_later_error { break }
      reader.causes[reader.current].frames.push(frame)
      reader.to = at + 1
    } else if not reader.stage.has_ended() {
      reader.read_other_line(lines, at)
    }
  }

  Reader { causes: found, to, stage, .. } = take reader
  Reading { trace: stage.trace(:dotnet, found), from, to }
}

fn Reader.read_other_line(edit self, lines: [Str], at: Int) {
  line = lines[at]
  if line.contains(end_of_inner) {
    @go_to_wrapper()
    @to = at + 1
  } else if line.contains(rethrown) {
    @to = at + 1
  } else if turns_in(line) is some(turns) {
    @repeat = Repeat { turns, start: @causes[@current].frames.size }
  } else if line.contains("-----") and @repeat is some(repeat) {
    // The loop's opening rule comes before it has any frames.
    if repeat.start == @causes[@current].frames.size { return }
    add_second_turn(edit @causes[@current].frames, repeat)
    (@repeat, @to) = (none, at + 1)
  } else if starts_a_trace(line, lines.get(at + 1)) {
    @stage = :past_end
  }
}

// A wrapper has no name if the paste began after its line.
fn Reader.go_to_wrapper(edit self) {
  @current += 1
  if @current == @causes.size { @causes.push(Cause {}) }
  @repeat = none
}

fn turns_in(line: Str) -> u32? {
  count = try (try line.strip_suffix(" times:")).cut_last(' ').1
  if line.contains("Repeat") { u32.of(try count.to_int()) } else { none }
}

// The second turn closes the loop, and the first stands for all the others.
fn add_second_turn(edit frames: List<Frame>, repeat: Repeat) {
  turn = frames[repeat.start..].list()
  for edit frame in frames[repeat.start..] { frame.times = max(Int(repeat.turns) - 1, 1) }
  frames.extend(turn)
}

// The errors from the inside out, and the line that they start on.
fn errors_above(head: [Str], frame: Str) -> (List<Cause>, Int?) {
  last = head.find_last_where(line => is_dotnet_overflow(line) or error_by_name(line) is not none)
  if last is some(at) and error_by_name(head[at]) is none {
    return ([Cause { kind: "System.StackOverflowException" }], at)
  }

  var causes = List<Cause>(), from: Int? = none, part_start = head.size - 1
  parts = head.join("\n").split_text(arrow).map(part => "{part}")
  for part in reverse parts {
    // An error starts at its arrow, even if it has no name.
    if not causes.is_empty() { from = part_start }
    part_start -= part.count("\n")
    lines = part.trim_end().lines()
    named = owner_of_frames(lines, frame)
    causes.push(named?.cause else Cause {})
    if named is some(heading) { from = part_start + heading.at }

    // An inner error's heading follows its arrow, so an arrow before any other belongs to the log.
    if lines.size > 1 and ((named?.at else 0) > 0 or last_error_by_name(lines[1..]) is not none) {
      break
    }
  }

  (causes, from)
}

// An AggregateException's later errors are numbered, and the frames of its wrappers follow them.
// This is the line after those, for a trace that was read up to the line `to`.
pub fn after_later_errors(lines: [Str], to: Int) -> Int {
  var end = to
  for at in to..lines.size {
    line = lines[at]
    if line.contains(later_error) {
      end = at + 1
    } else if read_frame(line) is some((language, _)) {
      if end == to or language is :python { break }
      end = at + 1
    } else if end > to and starts_a_trace(line.cut_text(arrow).0, lines.get(at + 1)) {
      break
    }
  }

  end
}
