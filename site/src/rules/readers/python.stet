// Python prints the root cause first. Each error's line comes after its frames, and a sentence, the
// joint, leads on to its wrapper:
//
//     Traceback (most recent call last):
//       File "curves.py", line 12, in walk
//     KeyError: '2W'
//
//     The above exception was the direct cause of the following exception:
//
// So the reader goes through its stages once for each error. A group is printed the other way
// round: it comes before its errors, each of which is under a numbered rule.
//
// `printed` has the same lines as `lines`, with their timestamps and margins still on.
import ../error_lines { error_by_name, is_traceback, last_error_by_name, python_error }
import ../frames { read_frame }
import ../trace { Cause, Frame }
import ../words { masked_digit }
import ./reading { Reading, Stage }

type Reader {
  lines: [Str],
  printed: [Str],
  from: Int,
  to: Int,
  stage: Stage = :before_frames,

  // The errors that have been read, from the root outward.
  causes: List<Cause> = [],

  // The groups that wrap those, which are set aside until the first error in them has ended.
  open_groups: List<Cause> = [],

  // The error that's being read: the line where it was first expected, and its frames so far.
  error_start: Int = 0,
  frames: List<Frame> = [],
  last_frame: Int = 0,

  // A line past the last error's that names another, if no frame has come since.
  later_name: Int? = none,
}

pub fn read(lines: [Str], printed: [Str], first_frame: Int) -> Reading {
  start = lines[..first_frame].find_last_where(is_traceback) else first_frame
  var reader = Reader { lines, printed, from: start, to: first_frame }
  for at, line in lines {
    if read_frame(line) is some((language, frame)) {
      reader.later_name = none
      if reader.stage.has_ended() {
        // Another runtime's frames may be part of the message, which a joint or a rule would show.
        reader.stage = :at_later_error
        if language is :python { break }
      } else if language is :python {
        reader.add_frame(at, frame)
      }
    } else if reader.is_joint_of_next_trace(at) {
      reader.stage = :at_later_error
      break
    } else {
      match reader.stage {
        :before_frames => reader.read_before_frames(at)
        :among_frames => reader.read_among_frames(at)
        :past_end | :at_later_error => reader.read_past_end(at)
      }
    }
  }

  if reader.stage is :among_frames { reader.end_error(Cause {}) }
  Reader { causes, open_groups, from, to, stage, .. } = take reader
  Reading { trace: stage.trace(:python, causes + open_groups), from, to }
}

fn Reader.read_before_frames(edit self, at: Int) {
  if is_joint(@lines[at]) {
    // A cause that was never raised has no frames.
    if last_error_by_name(@lines[@error_start..at]) is some(never_raised) {
      @causes.push(never_raised.cause)
      (@from, @to) = (min(@from, @error_start + never_raised.at), at + 1)
    }

    @expect_error(at)
  } else if @is_end_of_groups(at) {
    @close_groups(at)
  }
}

fn Reader.read_among_frames(edit self, at: Int) {
  line = @lines[at]
  if repeats_in(line) is some(more) {
    @frames[@frames.size - 1].times += more
    @to = at + 1
  } else if is_joint(line) {
    @end_error(Cause {})
    @expect_error(at)
  } else if @is_end_of_groups(at) {
    @end_error(Cause {})
    @close_groups(at)
  } else if python_error(line, @lines[@last_frame]) is some(named) {
    @end_error(named)
    @to = at + 1
  } else if is_traceback(line) and line.ends_with("last):") {
    @end_error(Cause {})
  }
}

fn Reader.read_past_end(edit self, at: Int) {
  line = @lines[at]
  if is_joint(line) {
    @expect_error(at)
  } else if is_first_rule(@printed[at]) {
    @open_groups = replace(edit @causes, []) + @open_groups
    @expect_error(at)
  } else if @is_end_of_groups(at) {
    @close_groups(at)
  } else if python_error(line, @lines[@last_frame]) is not none
      and error_by_name(line) is not none {
    @later_name = at
  }
}

fn Reader.expect_error(edit self, at: Int) { (@stage, @error_start) = (:before_frames, at) }

fn Reader.add_frame(edit self, at: Int, take frame: Frame) {
  @frames.push(frame)
  (@stage, @last_frame, @to) = (:among_frames, at, at + 1)
}

// `named` has no kind if the frames ended without a line that could be read as their error's.
fn Reader.end_error(edit self, take named: Cause) {
  @causes.push(Cause { ..named, frames: @frames.reversed() })
  (@stage, @frames) = (:past_end, [])
}

// A joint that's just under a later error's line is the next trace's, which starts with a cause
// that was never raised.
fn Reader.is_joint_of_next_trace(self, at: Int) -> Bool {
  @later_name is some(name) and at - name <= 2 and is_joint(@lines[at])
}

// Only a group's first error is read, so the next rule of any kind ends it.
fn Reader.is_end_of_groups(self, at: Int) -> Bool {
  not @open_groups.is_empty() and @lines[at].contains(any_rule)
}

fn Reader.close_groups(edit self, at: Int) {
  @causes.append(replace(edit @open_groups, []))
  @stage = :past_end
  if not is_second_rule(@lines[at]) { @to = at + 1 }
}

const joints = ["above exception was the direct cause", "above exception, another exception"]

fn is_joint(line: Str) -> Bool { joints.any(joint => line.contains(joint)) }

fn repeats_in(line: Str) -> u32? {
  count = try line.cut_text("[Previous line repeated ").1
  u32.of(try count.cut(' ').0.to_int())
}

// Each of a group's errors is under a rule such as "+---------------- 2 ----------------", and the
// last has one with no number after it. A number is masked if it makes a long one with a timestamp.
const any_rule = "-----"
const numbered_rule = "+---------------- "
const closing_rule = "+-----------------"
const masked_rule: Text = "--- {masked_digit} ---"

fn is_first_rule(printed: Str) -> Bool {
  printed.contains("--- 1 ---") or printed.contains("+-+---")
}

fn is_second_rule(line: Str) -> Bool { line.contains("--- 2 ---") or line.contains(masked_rule) }

// The line after a group's later errors, for a trace that was read up to the line `to`. Their lines
// have a bar in the margin, which tells them from what follows a group that was cut off.
pub fn after_later_errors(lines: [Str], printed: [Str], to: Int) -> Int {
  var end = to, logs_own_bars: Int? = none
  for at in to..lines.size {
    (line, bars) = (lines[at], printed[at].count("|"))
    if printed[at].contains(numbered_rule) and not is_first_rule(printed[at]) {
      (end, logs_own_bars) = (at + 1, bars)
    } else if logs_own_bars is not none and printed[at].contains(closing_rule) {
      (end, logs_own_bars) = (at + 1, none)
    } else if logs_own_bars is some(own) and bars > own {
      end = at + 1
    } else if is_traceback(line) or read_frame(line) is not none {
      break
    }
  }

  end
}

// What wraps a group is printed after its later errors, so it's no trace of its own. `rest` is the
// lines after those.
pub fn starts_with_a_wrapper(rest: [Str]) -> Bool { rest.first_items(2).any(is_joint) }
