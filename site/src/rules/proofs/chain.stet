part of chain

proof fn same_cause_has_same_calls(deep: Cause, shallow: Cause) {
  require is_same_cause(deep, shallow) and calls_of(deep) returns _ and calls_of(shallow) returns _
  claim calls_of(deep) == calls_of(shallow)

  kind = overflow_in(deep.kind, deep.message) else return same_cause_folds_alike(deep, shallow)
  if differ_in_places(deep.frames, shallow.frames) {
    prove overflow.times_of(deep.frames) == overflow.times_of(shallow.frames)
    prove names(counted_frames(deep)) == names(counted_frames(shallow))
    return
  }

  prove every first: Loop {
    every second: Loop {
      if is_same_loop(deep.frames, first, shallow.frames, second, kind) {
        calls_of(deep) == calls_of(shallow)
      }
    }
  } by {
    keeps_the_loop(deep, first, kind)
    keeps_the_loop(shallow, second, kind)
    if kind is :cut_off { sorted_alike(calls_of(deep), calls_of(shallow)) }
  }
}

spec fn is_ascending(calls: [Text]) -> Bool {
  every later in 0..calls.size {
    every earlier in 0..later { calls[earlier] < calls[later] }
  }
}

proof fn sorted_alike(first: [Text], second: [Text]) {
  require is_ascending(first) and is_ascending(second)
  require every call: Text { first.has(call) == second.has(call) }
  claim first == second
}

proof fn keeps_the_loop(cause: Cause, cycle: Loop, kind: Overflow) {
  require overflow_in(cause.kind, cause.message) == kind and is_loop_of(cycle, cause.frames, kind)
  require calls_of(cause) returns _
  claim if kind is :whole {
    calls_of(cause) == outermost(names(cause.frames)[cycle.to - cycle.size..])
  }

  claim if kind is :cut_off {
    is_ascending(calls_of(cause)) and every call: Text {
      calls_of(cause).has(call) == calls_in(cycle, cause.frames).has(call)
    }
  }

  calls = names(cause.frames)
  (from, to) =
    overflow.counted_range(overflow.links_of(cause.frames), overflow.times_of(cause.frames), kind)
  prove names(counted_frames(cause)) == calls[from..to]
  if kind is :cut_off {
    overflow.has_the_loops_calls(cause.frames, kind, cycle, from, to)
  } else {
    last_turn = cycle.to - cycle.size
    overflow.has_the_loops_calls(cause.frames, kind, cycle, from, cycle.to)
    overflow.has_the_loops_calls(cause.frames, kind, cycle, last_turn, cycle.to)
    repeats_fold_away([], calls[from..last_turn], calls[last_turn..])
    prove calls[from..to] == calls[from..last_turn] + calls[last_turn..]
  }
}

proof fn same_cause_folds_alike(deep: Cause, shallow: Cause) {
  require is_same_cause(deep, shallow) and overflow_in(deep.kind, deep.message) is none
  claim outermost(names(deep.frames)) == outermost(names(shallow.frames))

  (long, short) = (names(deep.frames), names(shallow.frames))
  added = long.size - short.size
  prove every at in 0..=short.size {
    if is_deeper_at(long, short, at) { outermost(long) == outermost(short) }
  } by {
    repeats_fold_away(long[..at], long[at..at + added], long[at + added..])
  }
}

proof fn repeats_fold_away(inner: [Text], repeats: [Text], outer: [Text]) {
  require every call in repeats { outer.has(call) }
  decreases inner.size + repeats.size
  claim outermost(inner + repeats + outer) == outermost(inner + outer)

  if inner.size > 0 {
    repeats_fold_away(inner[1..], repeats, outer)
  } else if repeats.size > 0 {
    repeats_fold_away(inner, repeats[1..], outer)
  }
}
