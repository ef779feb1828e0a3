// Each letter is a call, and the first is the one that failed.
fn cause(letters: Str, kind: Str = "Error") -> Cause {
  Cause { kind, frames: letters.char_list().map(letter => Frame { call: "{letter}" }) }
}

fn chained(causes: List<Cause>) -> Text { chain_of(Trace { causes }).calls.join("") }

test "recursion is folded, however deep it went and wherever it stopped" {
  expect chained([cause(each("xcbam", "xcbacbam", "xacbam", "xbacbacbam", "xcccbbaam"))]) == "xcbam"
}

test "the chain runs from the root cause through its wrappers" {
  causes: List<Cause> = [cause("xyr", "Root"), cause("wrm", "Wrapper")]
  expect chain_of(Trace { causes }) == Chain { failure: "Root", calls: ["x", "y", "w", "r", "m"] }
}

test "it makes no difference whether a cause repeats its wrapper's frames" {
  expect chained([cause(each("xy", "xyr", "xyrm")), cause("rm")]) == "xyrm"
}

test "an overflow has one chain, wherever in its loop it was cut off" {
  window = "cabcabcabcab"[each(0..3)..each(8..12)]
  expect chained([cause(window, "java.lang.StackOverflowError")]) == "abc"
}

fn overflowed(letters: Str) -> Text { chained([cause(letters, "java.lang.StackOverflowError")]) }

test "an overflow has one chain, whatever its loop was calling and whoever called the loop" {
  under = each("", "x", "xyz", "xxyxxy", "xaby", "abcxabcy")
  outside = each("", "m", "mnmn")
  turns = "cabcab".repeat(each(5, 170))
  expect overflowed("{under}{turns[each(0..3)..turns.size - each(0..3)]}{outside}") == "abc"
}

test "Node's ten frames are enough for a loop of up to ten calls, or a short one with calls under it" {
  (under, turn) = each(
    ("", "a"),
    ("", "aab"),
    ("", "abcdef"),
    ("", "abacdef"),
    ("", "abcdefghi"),
    ("", "abcdefghij"),
    ("xyzxy", "a"),
    ("xyzw", "ab"),
    ("xx", "abc"),
    ("xxx", "abcd"),
    ("xay", "abc"),
    ("xy", "abcdef"),
  )
  frames = "{under}{turn.repeat(20)[each(0..turn.size)..]}"[..10]
  expect overflowed(frames) == Text.from_chars(Set.of(turn.char_list()).keys().sorted())
}

test "an overflow that shows one turn or two is the same loop" {
  expect overflowed(each("cab", "cabc", "cabcab")) == "abc"
}

test "a whole overflow keeps the callers of its loop, in order" {
  frames = "{each("", "x", "xxy", "xbay")}{"ba".repeat(each(11, 500))[each(0..2)..]}nnnm"
  expect chained([cause(frames, "RecursionError")]) == "banm"
}

test "a whole overflow that was shortened by hand keeps its loop" {
  expect chained([cause("babannnnm", "RecursionError")]) == "banm"
}

test "an error that isn't an overflow keeps the calls under a recursion" {
  expect chained([cause("xy{"ba".repeat(500)}m")]) == "xybam"
}

expect chain_of(Trace {}) == Chain { failure: "", calls: [] }
