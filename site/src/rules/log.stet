// Every trace in a pasted log.
import ./accounts { Masked, only_has_safe_digits }
import ./chain { Chain, chain_of, fits_in_memory, is_same_crash }
import ./excerpt { cut_out }
import ./log_text { unwrap }
import ./parse { Parsed, parse_log }
import ./readers/reading { Reading }

// `line` is where a trace starts in the log as it was pasted, counting from 1.
pub data Entry { reading: Reading, line: Int }

pub type Log { pub readonly entries: List<Entry>, masked: Masked }

pub fn Log.new(text: Str) -> Log {
  claim only_has_safe_digits(result.masked, unwrap(text).text)

  Parsed { masked, readings, origins, .. } = parse_log(text)
  entries = readings.map(reading => Entry { reading, line: origins[reading.from] + 1 })
  Log { entries, masked }
}

pub fn Log.chains(self) -> List<Chain> {
  claim result.size == @entries.size
  claim every at, entry in @entries { result[at] == chain_of(entry.reading.trace) }

  @entries.map(entry => chain_of(entry.reading.trace))
}

// The crashes are made from the chains alone, so these two logs have the same ones.
pub proof fn same_crashes_have_same_chains(deep: Log, shallow: Log) {
  require deep.entries.size == shallow.entries.size
  require every at, entry in deep.entries {
    (mine, theirs) = (entry.reading.trace, shallow.entries[at].reading.trace)
    is_same_crash(mine, theirs) and fits_in_memory(mine) and fits_in_memory(theirs)
  }

  claim if deep.chains() returns first {
    if shallow.chains() returns second { first == second }
  }

  prove every at, entry in deep.entries {
    chain_of(entry.reading.trace) == chain_of(shallow.entries[at].reading.trace)
  } by {
    chain.same_crash_has_same_chain(entry.reading.trace, shallow.entries[at].reading.trace)
  }
}

// What may be saved or copied of one trace.
pub fn Log.excerpt(self, at: Int) -> Masked {
  require 0 <= at < @entries.size
  claim every original: Text {
    if only_has_safe_digits(@masked, original) { only_has_safe_digits(result, original) }
  }

  cut_out(@masked, @entries[at].reading)
}
