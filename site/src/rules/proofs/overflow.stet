part of overflow

spec fn turns_before(links: [Link], times: [Int], link: Link, end: Int) -> Int {
  require 0 <= end <= links.size and links.size == times.size

  range_list(0, end).sum(at => if links[at] == link { times[at] } else { 0 })
}

// Two thirds of the loop's sightings of `link` are from `first` on, and one turn has at most half.
proof fn a_whole_turn_is_left(links: [Link], cycle: Loop, link: Link, first: Int, last: Int) {
  require goes_round_twice(links, cycle) and not links[cycle.to..].has(link)
  require 2 * links[..cycle.from].count_of(link) <= links[cycle.from..cycle.to].count_of(link)
  require 0 <= first <= last < links.size and links[first] == link and links[last] == link
  require links[..first].count_of(link) == links.count_of(link) / 3
  require links[..last].count_of(link) == links.count_of(link) - 1
  claim cycle.from <= first and first + cycle.size <= last + 1 <= cycle.to

  (from, to, size) = (cycle.from, cycle.to, cycle.size)
  counts_add(links, link, 0, from, to)
  counts_add(links, link, 0, to, links.size)
  if first < from { counts_add(links, link, 0, first + 1, from) }

  counts_add(links, link, from, from + size, from + 2 * size)
  counts_add(links, link, from, from + 2 * size, to)
  if last + 1 < first + size {
    start = min(first, to - size)
    turns_are_alike(links, cycle, link, start)
    counts_add(links, link, start, first, last + 1)
    counts_add(links, link, start, last + 1, start + size)
  }
}

// A turn has each link as often, wherever it starts.
proof fn turns_are_alike(links: [Link], cycle: Loop, link: Link, start: Int) {
  require goes_round_twice(links, cycle) and cycle.from <= start <= cycle.to - cycle.size
  decreases start
  claim links[start..start + cycle.size].count_of(link)
    == links[cycle.from..cycle.from + cycle.size].count_of(link)

  if start > cycle.from { turns_are_alike(links, cycle, link, start - 1) }
}

proof fn counts_add(links: [Link], link: Link, from: Int, at: Int, to: Int) {
  require 0 <= from <= at <= to <= links.size
  claim links[from..to].count_of(link)
    == links[from..at].count_of(link) + links[at..to].count_of(link)
}

proof fn is_in_each_turn(frames: [Frame], cycle: Loop, at: Int, start: Int) {
  require goes_round_twice(all_links(frames), cycle) and cycle.from <= at < cycle.to
  require cycle.from <= start <= cycle.to - cycle.size
  decreases max(start - at, 0) + max(at - (start + cycle.size - 1), 0)
  claim names(frames)[start..start + cycle.size].has(names(frames)[at])

  links = all_links(frames)
  if at < start {
    prove links[at] == links[at + cycle.size]
    is_in_each_turn(frames, cycle, at + cycle.size, start)
  } else if at >= start + cycle.size {
    prove links[at - cycle.size] == links[at]
    is_in_each_turn(frames, cycle, at - cycle.size, start)
  }
}
