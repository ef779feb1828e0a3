// Each letter is a call, and the first is the one that failed.
fn cause(letters: Str, kind: Str = "Error") -> Cause {
  Cause { kind, frames: letters.char_list().map(letter => Frame { call: "{letter}" }) }
}

fn chained(causes: List<Cause>) -> Text { chain_of(Trace { causes }).calls.join("") }

test "recursion is folded, however deep it went and wherever it stopped" {
  expect chained([cause(each("xcbam", "xcbacbam", "xacbam", "xbacbacbam", "xcccbbaam"))]) == "xcbam"
}

test "the chain runs from the root cause through its wrappers" {
  causes: List<Cause> = [cause("xyr", "Root"), cause("wrm", "Wrapper")]
  expect chain_of(Trace { causes }) == Chain { failure: "Root", calls: ["x", "y", "w", "r", "m"] }
}

test "it makes no difference whether a cause repeats its wrapper's frames" {
  expect chained([cause(each("xy", "xyr", "xyrm")), cause("rm")]) == "xyrm"
}

test "an overflow has one chain, wherever in its loop it was cut off" {
  window = "cabcabcabcab"[each(0..3)..each(8..12)]
  expect chained([cause(window, "java.lang.StackOverflowError")]) == "abc"
}

expect chain_of(Trace {}) == Chain { failure: "", calls: [] }
