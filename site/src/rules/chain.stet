// Boils a trace down to what's ranked: the kind of its root error, and one chain of calls.
import ./overflow { counted_frames, overflow_in }
import ./trace { Cause, Frame, Trace }

// The calls run from the failure outward, through every cause. Each is there once.
pub data Chain { failure: Text, calls: List<Text> }

pub fn chain_of(trace: Trace) -> Chain {
  Chain {
    failure: trace.causes.first()?.kind else "",
    calls: fold_repeats(trace.causes.flat_map(calls_of)),
  }
}

// The depth decides where in its loop a cut-off trace begins and ends. Its order then means
// nothing, and the calls go by name.
pub fn calls_of(cause: Cause) -> List<Text> {
  calls = fold_repeats(counted_frames(cause).map(frame => frame.call))
  if overflow_in(cause.kind, cause.message) is some(:cut_off) { calls.sorted() } else { calls }
}

// Keeps the outermost of each call, which is the same however deep a recursion went.
fn fold_repeats(calls: [Text]) -> List<Text> {
  claim result == outermost(calls)

  var kept = List<Text>(), seen = Set<Text>()
  for at, call in reverse calls {
    invariant kept.reversed() == outermost(calls[at..])
    invariant every other: Text { seen.has(other) == calls[at..].has(other) }

    if not seen.has(call) { kept.push(call) }
    seen.add(call)
  }

  kept.reversed()
}

spec fn outermost(calls: [Text]) -> [Text] {
  call = calls.first() else return []
  if calls[1..].has(call) { outermost(calls[1..]) } else { [call] + outermost(calls[1..]) }
}

// `deep` is `shallow` with more calls put in at `at`, each of which is already active further out.
// That's any number of turns of any recursion, whole or in part, including none.
spec fn is_deeper_at(deep: [Text], shallow: [Text], at: Int) -> Bool {
  end = at + deep.size - shallow.size
  0 <= at <= end <= deep.size
    and deep[..at] + deep[end..] == shallow
    and every call in deep[at..end] { deep[end..].has(call) }
}

spec fn names(frames: [Frame]) -> [Text] { frames.map(frame => frame.call) }

// Nothing is asked of the places, the counts of repeats, or the values in the messages.
spec fn is_same_cause(deep: Cause, shallow: Cause) -> Bool {
  deep.kind == shallow.kind
    and overflow_in(deep.kind, deep.message) is none
    and overflow_in(shallow.kind, shallow.message) is none
    and any at in 0..=shallow.frames.size {
      is_deeper_at(names(deep.frames), names(shallow.frames), at)
    }
}

pub spec fn is_same_crash(deep: Trace, shallow: Trace) -> Bool {
  deep.causes.size == shallow.causes.size
    and every at, cause in deep.causes { is_same_cause(cause, shallow.causes[at]) }
}

pub spec fn fits_in_memory(trace: Trace) -> Bool {
  every cause in trace.causes { calls_of(cause) returns _ }
}

pub proof fn same_crash_has_same_chain(deep: Trace, shallow: Trace) {
  require is_same_crash(deep, shallow) and fits_in_memory(deep) and fits_in_memory(shallow)
  claim chain_of(deep) == chain_of(shallow)

  prove every at, cause in deep.causes {
    outermost(names(cause.frames)) == outermost(names(shallow.causes[at].frames))
  } by {
    same_cause_folds_alike(cause, shallow.causes[at])
  }

  prove every at, cause in deep.causes { calls_of(cause) == calls_of(shallow.causes[at]) }
  prove every size in 0..=deep.causes.size {
    deep.causes[..size].flat_map(calls_of) == shallow.causes[..size].flat_map(calls_of)
  }

  prove deep.causes.flat_map(calls_of) == shallow.causes.flat_map(calls_of)
}

proof fn same_cause_folds_alike(deep: Cause, shallow: Cause) {
  require is_same_cause(deep, shallow)
  claim outermost(names(deep.frames)) == outermost(names(shallow.frames))

  (long, short) = (names(deep.frames), names(shallow.frames))
  added = long.size - short.size
  prove every at in 0..=short.size {
    if is_deeper_at(long, short, at) { outermost(long) == outermost(short) }
  } by {
    repeats_fold_away(long[..at], long[at..at + added], long[at + added..])
  }
}

proof fn repeats_fold_away(inner: [Text], repeats: [Text], outer: [Text]) {
  require every call in repeats { outer.has(call) }
  decreases inner.size + repeats.size
  claim outermost(inner + repeats + outer) == outermost(inner + outer)

  if inner.size > 0 {
    repeats_fold_away(inner[1..], repeats, outer)
  } else if repeats.size > 0 {
    repeats_fold_away(inner, repeats[1..], outer)
  }
}
