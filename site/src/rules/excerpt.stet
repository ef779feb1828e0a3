// The part of a pasted log that may be saved or copied: the trace that was read, and no more.
import ./accounts { Masked, only_has_safe_digits }
import ./log_text { unwrap }
import ./parse { read }
import ./values

// Blank lines don't count as being left out.
pub data Excerpt { trace: Masked, leaves_some_out: Bool }

pub fn excerpt_of(log: Str) -> Excerpt {
  // The whole log is masked first, so no cut can make an account number too short to be hidden.
  claim only_has_safe_digits(result.trace, unwrap(log).text)

  unwrapped = unwrap(log)
  masked = values.scrub(unwrapped.text)
  reading = read(masked)
  lines = masked.text.split('\n').list()
  (before, after) = (lines[..reading.from], lines[reading.to..])
  start = before.sum(line => line.char_count() + 1)
  size = lines[reading.from..reading.to].join("\n").char_count()
  Excerpt {
    trace: masked.part(start, start + size),
    leaves_some_out: unwrapped.has_lost_fields
      or before.any(line => not line.is_blank())
      or after.any(line => not line.is_blank()),
  }
}
