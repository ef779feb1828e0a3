// The part of a pasted log that may be saved or copied: the trace that was read, and no more.
import ./accounts { Masked, only_has_safe_digits }
import ./log_text { unwrap }
import ./parse { parse, parse_log }
import ./readers/reading { Reading }

// Blank lines don't count as being left out.
pub data Excerpt { trace: Masked, has_calls: Bool, leaves_some_out: Bool }

pub fn excerpt_of(log: Str) -> Excerpt {
  // The whole log is masked first, so no cut can make an account number too short to be hidden.
  claim only_has_safe_digits(result.trace, unwrap(log).text)
  claim result.has_calls == any cause in parse(log).causes { not cause.frames.is_empty() }

  parsed = parse_log(log, most_traces: 1)
  reading = parsed.first()
  lines = parsed.masked.text.split('\n').list()
  (before, after) = (lines[..reading.from], lines[reading.to..])
  Excerpt {
    trace: cut_out(parsed.masked, reading),
    has_calls: reading.trace.causes.any(cause => not cause.frames.is_empty()),
    leaves_some_out: parsed.has_lost_fields
      or before.any(line => not line.is_blank())
      or after.any(line => not line.is_blank()),
  }
}

// The lines that a trace was read from.
pub fn cut_out(log: Masked, reading: Reading) -> Masked {
  claim every original: Text {
    if only_has_safe_digits(log, original) { only_has_safe_digits(result, original) }
  }

  lines = log.text.split('\n').list()
  start = lines[..reading.from].sum(line => line.char_count() + 1)
  size = lines[reading.from..reading.to].join("\n").char_count()
  log.part(start, start + size)
}
