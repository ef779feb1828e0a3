part of overflow

spec fn turns_before(links: [Link], times: [Int], link: Link, end: Int) -> Int {
  require 0 <= end <= links.size and links.size == times.size

  range_list(0, end).sum(at => if links[at] == link { times[at] } else { 0 })
}

// Two thirds of the loop's sightings of `link` are from `first` on, and one turn has at most half.
proof fn a_whole_turn_is_left(links: [Link], cycle: Loop, link: Link, first: Int, last: Int) {
  require goes_round_twice(links, cycle) and not links[cycle.to..].has(link)
  require 2 * links[..cycle.from].count_of(link) <= links[cycle.from..cycle.to].count_of(link)
  require 0 <= first <= last < links.size and links[first] == link and links[last] == link
  require links[..first].count_of(link) == links.count_of(link) / 3
  require links[..last].count_of(link) == links.count_of(link) - 1
  claim cycle.from <= first and first + cycle.size <= last + 1 <= cycle.to

  (from, to, size) = (cycle.from, cycle.to, cycle.size)
  counts_add(links, link, 0, from, to)
  counts_add(links, link, 0, to, links.size)
  if first < from { counts_add(links, link, 0, first + 1, from) }

  counts_add(links, link, from, from + size, from + 2 * size)
  counts_add(links, link, from, from + 2 * size, to)
  if last + 1 < first + size {
    start = min(first, to - size)
    turns_are_alike(links, cycle, link, start)
    counts_add(links, link, start, first, last + 1)
    counts_add(links, link, start, last + 1, start + size)
  }
}

// A turn has each link as often, wherever it starts.
proof fn turns_are_alike(links: [Link], cycle: Loop, link: Link, start: Int) {
  require goes_round_twice(links, cycle) and cycle.from <= start <= cycle.to - cycle.size
  decreases start
  claim links[start..start + cycle.size].count_of(link)
    == links[cycle.from..cycle.from + cycle.size].count_of(link)

  if start > cycle.from { turns_are_alike(links, cycle, link, start - 1) }
}

proof fn counts_add(links: [Link], link: Link, from: Int, at: Int, to: Int) {
  require 0 <= from <= at <= to <= links.size
  claim links[from..to].count_of(link)
    == links[from..at].count_of(link) + links[at..to].count_of(link)
}

proof fn is_in_each_turn(frames: [Frame], cycle: Loop, at: Int, start: Int) {
  require goes_round_twice(all_links(frames), cycle) and cycle.from <= at < cycle.to
  require cycle.from <= start <= cycle.to - cycle.size
  decreases max(start - at, 0) + max(at - (start + cycle.size - 1), 0)
  claim names(frames)[start..start + cycle.size].has(names(frames)[at])

  links = all_links(frames)
  if at < start {
    prove links[at] == links[at + cycle.size]
    is_in_each_turn(frames, cycle, at + cycle.size, start)
  } else if at >= start + cycle.size {
    prove links[at - cycle.size] == links[at]
    is_in_each_turn(frames, cycle, at - cycle.size, start)
  }
}

// Any stretch of a loop that's as long as a turn has just the loop's calls.
pub proof fn has_the_loops_calls(
  frames: [Frame],
  overflow: Overflow,
  cycle: Loop,
  from: Int,
  to: Int,
) {
  require is_loop_of(cycle, frames, overflow)
  require cycle.from <= from and from + cycle.size <= to <= cycle.to
  claim every call in names(frames)[from..to] { calls_in(cycle, frames).has(call) }
  claim every call in calls_in(cycle, frames) { names(frames)[from..to].has(call) }

  prove every at in from..to { calls_in(cycle, frames).has(names(frames)[at]) } by {
    is_in_each_turn(frames, cycle, at, cycle.from)
  }

  prove every at in cycle.from..cycle.from + cycle.size {
    names(frames)[from..from + cycle.size].has(names(frames)[at])
  }
}

// The range that's counted for a cut-off trace has each of the loop's calls, in a whole one too.
proof fn each_loop_is_in_range(frames: [Frame], overflow: Overflow, from: Int, to: Int) {
  require 0 <= from <= to <= frames.size
  require every cycle: Loop {
    if is_loop_of(cycle, frames, :cut_off) {
      cycle.from <= from and from + cycle.size <= to <= cycle.to
    }
  }

  claim every cycle: Loop {
    if is_loop_of(cycle, frames, overflow) {
      every call in calls_in(cycle, frames) { frames[from..to].any(it => it.call == call) }
    }
  }

  prove every cycle: Loop {
    if is_loop_of(cycle, frames, overflow) {
      every call in calls_in(cycle, frames) { frames[from..to].any(it => it.call == call) }
    }
  } by {
    has_the_loops_calls(frames, :cut_off, cycle, from, to)
  }
}

// An example, which shows that `is_loop_of` doesn't ask the impossible.
pub proof fn a_loop_may_have_a_call_under_it(frames: [Frame]) {
  require names(frames) == ["get", "sum", "visit", "sum", "visit", "sum"]
  require every frame in frames { frame.times == 1 }
  claim is_loop_of(Loop { from: 1, to: 5, size: 2 }, frames, :cut_off)
}
