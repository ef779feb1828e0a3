// Boils a trace down to what's ranked: the kind of its root error, and one chain of calls.
import ./overflow {
  Loop, Overflow, calls_in, counted_frames, is_loop_of, is_wrapped_in, names, overflow_in,
  with_counted_causes, with_wrappers_loop,
}
import ./trace { Cause, Frame, Trace }

part proofs/chain

// The calls run from the failure outward, through every cause. Each is there once.
pub data Chain { failure: Text, calls: List<Text> }

pub fn chain_of(trace: Trace) -> Chain {
  claim result.calls == outermost(counted_causes(trace).flat_map(calls_of))
  claim if not trace.causes.is_empty() { result.failure == trace.causes[0].kind }

  Chain {
    failure: trace.causes.first()?.kind else "",
    calls: fold_repeats(with_counted_causes(trace, causes => causes.flat_map(calls_of))),
  }
}

// The depth decides where in its loop a cut-off trace begins and ends. Its order then means
// nothing, and the calls go by name.
pub fn calls_of(cause: Cause) -> List<Text> {
  // Folding invents no call, and only an overflow loses any, though never all.
  claim every call in result { names(cause.frames).has(call) }
  claim if overflow_in(cause.kind, cause.message) is none {
    result == outermost(names(cause.frames))
  }

  claim result.is_empty() == cause.frames.is_empty()

  calls = fold_repeats(counted_frames(cause).map(frame => frame.call))
  if overflow_in(cause.kind, cause.message) is some(:cut_off) { calls.sorted() } else { calls }
}

// Keeps the outermost of each call, which is the same however deep a recursion went.
fn fold_repeats(calls: [Text]) -> List<Text> {
  claim result == outermost(calls)

  var kept = List<Text>(), seen = Set<Text>()
  for at, call in reverse calls {
    invariant kept.reversed() == outermost(calls[at..])
    invariant every other: Text { seen.has(other) == calls[at..].has(other) }

    if not seen.has(call) { kept.push(call) }
    seen.add(call)
  }

  kept.reversed()
}

spec fn outermost(calls: [Text]) -> [Text] {
  claim every call: Text { result.has(call) == calls.has(call) }
  claim every later in 0..result.size {
    every earlier in 0..later { result[earlier] != result[later] }
  }

  call = calls.first() else return []
  if calls[1..].has(call) { outermost(calls[1..]) } else { [call] + outermost(calls[1..]) }
}

// `deep` is `shallow` with more calls put in at `at`, each of which is already active further out.
// That's any number of turns of any recursion, whole or in part, including none.
spec fn is_deeper_at(deep: [Text], shallow: [Text], at: Int) -> Bool {
  end = at + deep.size - shallow.size
  0 <= at <= end <= deep.size
    and deep[..at] + deep[end..] == shallow
    and every call in deep[at..end] { deep[end..].has(call) }
}

// Nothing is asked of the places, or of the values in the messages.
spec fn is_same_cause(deep: Cause, shallow: Cause) -> Bool {
  overflow = overflow_in(deep.kind, deep.message)
  if deep.kind != shallow.kind or overflow != overflow_in(shallow.kind, shallow.message) {
    return false
  }

  match overflow {
    none => any at in 0..=shallow.frames.size {
      is_deeper_at(names(deep.frames), names(shallow.frames), at)
    }
    some(kind) => differ_in_places(deep.frames, shallow.frames) or any first: Loop {
      any second: Loop {
        is_same_loop(deep.frames, first, shallow.frames, second, kind)
      }
    }
  }
}

spec fn differ_in_places(a: [Frame], b: [Frame]) -> Bool {
  a.size == b.size
    and every at, frame in a { frame.call == b[at].call and frame.times == b[at].times }
}

// Nothing is asked of how often the loops went round, or of the calls under them. A whole trace has
// to come into its loop the same way.
spec fn is_same_loop(a: [Frame], first: Loop, b: [Frame], second: Loop, kind: Overflow) -> Bool {
  if not is_loop_of(first, a, kind) or not is_loop_of(second, b, kind) { return false }
  match kind {
    :cut_off => every call: Text {
      calls_in(first, a).has(call) == calls_in(second, b).has(call)
    }
    :whole => names(a)[first.to - first.size..] == names(b)[second.to - second.size..]
  }
}

// An overflow that its recursion wraps is compared by the wrappers' frames.
pub spec fn is_same_crash(deep: Trace, shallow: Trace) -> Bool {
  (mine, theirs) = (counted_causes(deep), counted_causes(shallow))
  mine.size == theirs.size and every at, cause in mine { is_same_cause(cause, theirs[at]) }
}

spec fn counted_causes(trace: Trace) -> [Cause] {
  with_wrappers_loop(trace.causes) else trace.causes
}

pub spec fn fits_in_memory(trace: Trace) -> Bool {
  chain_of(trace) returns _
    and with_wrappers_loop(trace.causes) returns _
    and every cause in counted_causes(trace) { calls_of(cause) returns _ }
}

pub proof fn same_crash_has_same_chain(deep: Trace, shallow: Trace) {
  require is_same_crash(deep, shallow) and fits_in_memory(deep) and fits_in_memory(shallow)
  claim chain_of(deep) == chain_of(shallow)

  (mine, theirs) = (counted_causes(deep), counted_causes(shallow))
  prove every at, cause in mine { calls_of(cause) == calls_of(theirs[at]) } by {
    same_cause_has_same_calls(cause, theirs[at])
  }

  prove chain_of(deep).calls == chain_of(shallow).calls
  prove chain_of(deep).failure == chain_of(shallow).failure
}

// So whatever such an overflow was calling, and whether or not it's printed with its loop, two runs
// are the same crash if their wrappers have the same loop.
pub proof fn a_wrapped_loop_is_one_crash(
  deep: Trace,
  first: Loop,
  shallow: Trace,
  second: Loop,
  kind: Overflow,
) {
  require is_wrapped_in(first, deep.causes, kind) and is_wrapped_in(second, shallow.causes, kind)
  require every at, cause in deep.causes {
    other = shallow.causes[at]
    cause.kind == other.kind
      and overflow_in(cause.kind, cause.message) == overflow_in(other.kind, other.message)
  }

  require is_same_loop(deep.causes[1].frames, first, shallow.causes[1].frames, second, kind)
  require fits_in_memory(deep) and fits_in_memory(shallow)
  claim is_same_crash(deep, shallow)
}
