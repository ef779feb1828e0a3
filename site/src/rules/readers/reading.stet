// What each runtime's reader gives back, and the stages that they all go through.
import ../trace { Cause, Language, Trace }

// A trace, which was read from the lines `from..to` of a log. Those lines alone have the same
// causes.
pub data Reading { trace: Trace, from: Int, to: Int }

// A reader goes down the lines. Once it's `past_end`, it only looks for a sign of a later error,
// which is usually a frame.
pub type Stage = before_frames | among_frames | past_end | at_later_error

pub fn Stage.has_ended(self) -> Bool { self is :past_end | :at_later_error }

pub fn Stage.at_frame(self) -> Stage {
  if @has_ended() { :at_later_error } else { :among_frames }
}

// The trace of a reader that stopped at this stage. The root cause is first.
pub fn Stage.trace(self, language: Language, take causes: List<Cause>) -> Trace {
  Trace { language, causes, has_later_error: self is :at_later_error }
}
