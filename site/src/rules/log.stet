// Every trace in a pasted log.
import ./accounts { Masked, only_has_safe_digits }
import ./chain { Chain, chain_of }
import ./excerpt { cut_out }
import ./log_text { unwrap }
import ./parse { Reading, read_traces }
import ./values

// `line` is where a trace starts in the log as it was pasted, counting from 1.
pub data Entry { reading: Reading, line: Int }

pub type Log { pub readonly entries: List<Entry>, masked: Masked }

pub fn Log.new(text: Str) -> Log {
  claim only_has_safe_digits(result.masked, unwrap(text).text)

  unwrapped = unwrap(text)
  masked = values.scrub(unwrapped.text)
  entries = read_traces(masked, unwrapped.records)
    .map(reading => Entry { reading, line: unwrapped.origins[reading.from] + 1 })
  Log { entries, masked }
}

pub fn Log.chains(self) -> List<Chain> { @entries.map(entry => chain_of(entry.reading.trace)) }

// What may be saved or copied of one trace.
pub fn Log.excerpt(self, at: Int) -> Masked {
  require 0 <= at < @entries.size
  claim every original: Text {
    if only_has_safe_digits(@masked, original) { only_has_safe_digits(result, original) }
  }

  cut_out(@masked, @entries[at].reading)
}
