// Finds the loop in a stack overflow. The stack runs out in whichever call the loop was making, so
// the calls inside the loop's last turn depend on the depth, and mustn't count. A plain
// overflow comes first here, and then one that its recursion wraps.
import ./trace { Cause, Frame, Trace }

part proofs/overflow

// Java and Node print only the top of the stack, and Node just ten frames of it. .NET prints it
// whole, and so does Python at its usual limit. So one of theirs with few turns was shortened by
// hand, and its loop can't be told by counting.
pub table Overflow | fewest_turns: Int {
  cut_off          | 2
  whole            | 10
}

pub fn overflow_in(kind: Str, message: Str) -> Overflow? {
  if kind.ends_with("StackOverflowError") or message.contains("Maximum call stack size exceeded") {
    return :cut_off
  }

  if kind is "RecursionError" | "System.StackOverflowException" { :whole } else { none }
}

// A loop is found by its links, since a call such as Array.map may be made both in and under it.
pub data Link { call: Text, caller: Text? }

// The frames that count toward a ranking.
pub fn counted_frames(cause: Cause) -> [Frame] {
  overflow = overflow_in(cause.kind, cause.message) else return cause.frames
  (from, to) = counted_range(links_of(cause.frames), times_of(cause.frames), overflow)
  cause.frames[from..to]
}

// Whether a cut-off trace reaches the callers outside its loop depends on the depth too, so it
// keeps only the loop.
pub fn counted_range(links: [Link], times: [Int], overflow: Overflow) -> (Int, Int) {
  require links.size == times.size
  claim 0 <= result.0 <= result.1 <= links.size
  claim links.is_empty() or result.0 < result.1
  claim if overflow is :whole { result.1 == links.size }

  // A whole turn of the loop counts, and nothing that's under it.
  claim every cycle: Loop {
    if is_loop_among(cycle, links, times, overflow) {
      end = if overflow is :cut_off { result.1 } else { cycle.to }
      cycle.from <= result.0 and result.0 + cycle.size <= end <= cycle.to
    }
  }

  (link, turns) = busiest(links, times) else return (0, links.size)
  if turns < overflow.fewest_turns { return (0, links.size) }

  // The calls under the loop may have that link too, so the innermost third is passed over.
  count = links.count(other => other == link)
  (first, last) = (position_of(links, link, count / 3), position_of(links, link, count - 1))
  prove every cycle: Loop {
    if is_loop_among(cycle, links, times, overflow) {
      cycle.from <= first and first + cycle.size <= last + 1 <= cycle.to
    }
  } by {
    a_whole_turn_is_left(links, cycle, link, first, last)
  }

  (first, if overflow is :cut_off { last + 1 } else { links.size })
}

// The link that was followed most often, and how often. Of those that tie, it's the outermost.
fn busiest(links: [Link], times: [Int]) -> (Link, Int)? {
  proved require links.size == times.size
  claim (result is none) == links.is_empty()
  claim if result is some((link, most)) {
    links.has(link)
      and most == turns_of(links, times, link)
      and every other in links { turns_of(links, times, other) <= most }
  }

  var turns = Map<Link, Int>()
  for at, link in links {
    invariant every other: Link {
      (turns.get(other) else 0) == turns_before(links, times, other, at)
    }

    turns.get_or_insert(link, 0) += times[at]
  }

  prove every other in links { (turns.get(other) else 0) == turns_of(links, times, other) }
  var best: (Link, Int)? = none
  for at, link in links {
    invariant (best is none) == (at == 0)
    invariant if best is some((leader, most)) {
      links.has(leader)
        and most == turns_of(links, times, leader)
        and every other in links[..at] { turns_of(links, times, other) <= most }
    }

    count = turns.get(link) else 0
    if best is not some((_, most)) or count >= most { best = (link, count) }
  }

  best
}

// Where a link is, after it's been passed `skipped` times.
fn position_of(links: [Link], link: Link, skipped: Int) -> Int {
  proved require 0 <= skipped < links.count_of(link)
  claim 0 <= result < links.size and links[result] == link
  claim links[..result].count_of(link) == skipped
  claim never panics

  var seen = 0
  for at, other in links {
    invariant seen == links[..at].count_of(link) and seen <= skipped

    if other != link { continue }
    if seen == skipped { return at }
    seen += 1
  }

  panic("the link isn't there that often")
}

pub fn links_of(frames: [Frame]) -> List<Link> {
  claim result == all_links(frames)

  List.filled_by(frames.size, at => link_at(frames, at))
}

pub fn times_of(frames: [Frame]) -> List<Int> { frames.map(frame => frame.times) }

fn link_at(frames: [Frame], at: Int) -> Link {
  require 0 <= at < frames.size

  Link { call: frames[at].call, caller: frames.get(at + 1)?.call }
}

// Gives `f` the causes as they count toward a ranking. They're the trace's own unless it has a
// wrapped overflow, so they're lent and not copied.
pub fn with_counted_causes<T: Owned>(trace: Trace, f: fn([Cause]) -> T) -> T {
  f(with_wrappers_loop(trace.causes) else trace.causes)
}

// A recursion may catch its own overflow and wrap it. The loop is then in the wrappers' frames,
// while the depth decides what's in the overflow's own. So this gives it theirs in place of its
// own. It's none for any other trace, whose causes count as they are.
pub fn with_wrappers_loop(causes: [Cause]) -> List<Cause>? {
  // Only an overflow whose wrappers have a loop loses its own frames, and every error stays.
  claim if result is some(moved) {
    moved.size == causes.size
      and (every at, cause in causes {
        moved[at].kind == cause.kind and moved[at].message == cause.message
      })
      and any at, own in causes {
        overflow_in(own.kind, own.message) is some(overflow)
          and has_a_loop(causes[at + 1..].flat_map(wrapper => wrapper.frames), overflow)
      }
  }

  claim every cycle: Loop {
    every overflow: Overflow {
      if is_wrapped_in(cycle, causes, overflow) {
        result is some(moved) and moved[0].frames == causes[1].frames and moved[1].frames.is_empty()
      }
    }
  }

  at = try causes.find_where(cause => overflow_in(cause.kind, cause.message) is not none)
  (own, wrappers) = (causes[at], causes[at + 1..])
  outer = wrappers.flat_map(wrapper => wrapper.frames)
  loop_end = try end_of_shared_loop(own, outer, try overflow_in(own.kind, own.message))
  count = causes_holding(wrappers, loop_end)
  causes[..at].list()
    + [Cause { ..own, frames: wrappers[..count].flat_map(wrapper => wrapper.frames) }]
    + wrappers[..count].map(wrapper => Cause { ..wrapper, frames: [] })
    + wrappers[count..].list()
}

// Where the loop in the wrappers' frames ends, if it's the one that overflowed. They may have a
// recursion of their own, further out than that.
fn end_of_shared_loop(own: Cause, outer: [Frame], overflow: Overflow) -> Int? {
  claim result is none or has_a_loop(outer, overflow)
  claim every cycle: Loop {
    if leads_into(cycle, own, outer, overflow) { result is not none }
  }

  (links, times, own_links) = (links_of(outer), times_of(outer), links_of(own.frames))
  (link, turns) = try busiest(links, times)
  own_turns = busiest(own_links, times_of(own.frames))?.1 else 0

  // The loop that overflowed is the busiest. If the overflow's own frames go round the wrappers'
  // loop too, those turns are added to it, or it could lose to itself.
  shared = own_links.count(other => other == link)
  if turns < overflow.fewest_turns or turns + shared < own_turns { return none }

  // Only the loop is wanted here, and that's what `:cut_off` gives. `:whole` would go on to its
  // callers.
  (from, to) = counted_range(links, times, :cut_off)
  proof each_loop_is_in_range(outer, overflow, from, to)

  // The overflow's frames are in that loop or lead into it, or the trace is whole and has no other.
  leads_in = own.frames.last() is some(last) and outer[from..to].any(it => it.call == last.call)
  has_no_other = overflow is :whole and own_turns < overflow.fewest_turns
  if shared > 0 or own.has_more or leads_in or has_no_other { to } else { none }
}

// How many causes it takes to have that many frames.
fn causes_holding(causes: [Cause], frames: Int) -> Int {
  claim result <= causes.size and (result > 0 or causes.is_empty())

  var held = 0
  for at, cause in causes {
    held += cause.frames.size
    if held >= frames { return at + 1 }
  }

  causes.size
}

// The rest of this file is what the claims mean, and is never run.

// The frames from `from` to `to` go round a loop of `size` calls.
pub data Loop { from: Size, to: Size, size: Size }

// What the claims mean by an overflow's loop. Any calls at all may be under it, in `..from`.
pub spec fn is_loop_of(cycle: Loop, frames: [Frame], overflow: Overflow) -> Bool {
  is_loop_among(cycle, all_links(frames), frames.map(frame => frame.times), overflow)
}

spec fn is_loop_among(cycle: Loop, links: [Link], times: [Int], overflow: Overflow) -> Bool {
  require links.size == times.size

  (from, to) = (cycle.from, cycle.to)
  if not goes_round_twice(links, cycle) { return false }
  turn = links[from..from + cycle.size]
  fewest_turns = if overflow is :cut_off { 2 } else { 10 }

  // It isn't met again further out, and the calls under it add at most half as much to it again.
  stands_apart = every link in turn {
    not links[to..].has(link) and 2 * links[..from].count_of(link) <= links[from..to].count_of(link)
  }

  // It goes round more often than anything else in the trace.
  stands_apart and any link in turn {
    turns_of(links, times, link) >= fewest_turns and every other in links {
      turn.has(other) or turns_of(links, times, other) < turns_of(links, times, link)
    }
  }
}

spec fn goes_round_twice(links: [Link], cycle: Loop) -> Bool {
  cycle.size > 0
    and cycle.from + 2 * cycle.size <= cycle.to <= links.size
    and every at in cycle.from..cycle.to - cycle.size { links[at] == links[at + cycle.size] }
}

pub spec fn all_links(frames: [Frame]) -> [Link] {
  range_list(0, frames.size).map(at => link_at(frames, at))
}

spec fn turns_of(links: [Link], times: [Int], link: Link) -> Int {
  require links.size == times.size

  range_list(0, links.size).sum(at => if links[at] == link { times[at] } else { 0 })
}

pub spec fn names(frames: [Frame]) -> [Text] { frames.map(frame => frame.call) }

pub spec fn calls_in(cycle: Loop, frames: [Frame]) -> [Text] {
  require cycle.from + cycle.size <= frames.size

  names(frames)[cycle.from..cycle.from + cycle.size]
}

spec fn has_a_loop(frames: [Frame], overflow: Overflow) -> Bool {
  (links, times) = (all_links(frames), frames.map(frame => frame.times))
  any link in links { turns_of(links, times, link) >= overflow.fewest_turns }
}

// What the claims mean by an overflow that's wrapped, once, from inside its loop.
pub spec fn is_wrapped_in(cycle: Loop, causes: [Cause], overflow: Overflow) -> Bool {
  if causes.size != 2 { return false }
  overflow_in(causes[0].kind, causes[0].message) == overflow
    and leads_into(cycle, causes[0], causes[1].frames, overflow)
}

// The overflow's frames end in that loop or in a count, and nothing in them goes round more often.
spec fn leads_into(cycle: Loop, own: Cause, outer: [Frame], overflow: Overflow) -> Bool {
  if not is_loop_of(cycle, outer, overflow) { return false }
  (links, times) = (all_links(outer), outer.map(frame => frame.times))
  (own_links, own_times) = (all_links(own.frames), own.frames.map(frame => frame.times))
  (own.has_more or (own.frames.last() is some(last) and calls_in(cycle, outer).has(last.call)))
    and every mine in own_links {
      any link in links {
        turns_of(own_links, own_times, mine) <= turns_of(links, times, link)
      }
    }
}
