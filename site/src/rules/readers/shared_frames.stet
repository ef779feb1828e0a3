// Node prints a count in place of the frames that an error shares with its cause.
import ../trace { Cause, Frame }
import ../words { starts_masked }

// Until they're put back, a frame with no call stands for them. Its `times` is 0 if the count was
// masked along with a timestamp.
pub fn gap_in(line: Str) -> Frame? {
  (before, some(_)) = line.cut_text(" lines matching cause") else return none
  count = try before.cut_last(' ').1
  Frame { call: "", times: if starts_masked(count) { 0 } else { try u16.of(try count.to_int()) } }
}

// The root cause is first.
pub fn with_gaps_filled(causes: [Cause]) -> List<Cause> {
  var filled = List<Cause>()
  for cause in causes {
    var frames = List<Frame>()
    for at, frame in cause.frames {
      if not frame.call.is_empty() {
        frames.push(frame)
      } else if filled.last() is some(inner) {
        frames.extend(between(inner.frames, frames.last(), frame.times, cause.frames.get(at + 1)))
      }
    }

    filled.push(Cause { ..cause, frames })
  }

  filled
}

// The first `size` frames in a row that come between those two, or as many as do if it's 0.
fn between(frames: [Frame], before: Frame?, size: Int, after: Frame?) -> [Frame] {
  for at, frame in frames {
    if before != frame or after is none { continue }
    rest = frames[at + 1..]
    end = if size > 0 { size } else { rest.find_where(later => after == later) else continue }
    if rest.get(end) == after { return rest[..end] }
  }

  []
}
