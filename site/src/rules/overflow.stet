// Finds the loop in a stack overflow. The stack runs out in whichever call the loop was making, so
// the calls inside the loop's last turn depend on the depth, and mustn't count.
import ./trace { Cause, Frame }

// Java and Node print only the top of the stack, and Node just ten frames of it. Python and .NET
// print it whole, so one with few turns was shortened by hand, and its loop can't be told by
// counting.
pub table Overflow | fewest_turns: Int {
  cut_off          | 2
  whole            | 10
}

pub fn overflow_in(kind: Str, message: Str) -> Overflow? {
  if kind.ends_with("StackOverflowError") or message.contains("Maximum call stack size exceeded") {
    return :cut_off
  }

  if kind is "RecursionError" | "System.StackOverflowException" { :whole } else { none }
}

// A loop is found by its links, since a call such as Array.map may be made both in and under it.
data Link { call: Text, caller: Text? }

// The frames that count toward a ranking. Whether a cut-off trace reaches the callers outside its
// loop depends on the depth too, so it keeps only the loop.
pub fn counted_frames(cause: Cause) -> [Frame] {
  overflow = overflow_in(cause.kind, cause.message) else return cause.frames
  links = links_of(cause.frames)
  (link, turns) = busiest(links, cause.frames) else return cause.frames
  if turns < overflow.fewest_turns { return cause.frames }

  // The last turn's own calls may have that link too, so the innermost third is passed over.
  count = links.count(other => other == link)
  from = position_of(links, link, count / 3)
  to = if overflow is :cut_off { position_of(links, link, count - 1) + 1 } else { links.size }
  cause.frames[from..to]
}

fn links_of(frames: [Frame]) -> List<Link> {
  List.filled_by(frames.size, at => Link {
    call: frames[at].call,
    caller: frames.get(at + 1)?.call,
  })
}

// The link that was followed most often, and how often. Of those that tie, it's the outermost.
fn busiest(links: [Link], frames: [Frame]) -> (Link, Int)? {
  var turns = Map<Link, Int>()
  for at, link in links { turns.get_or_insert(link, 0) += frames[at].times }

  var best: (Link, Int)? = none
  for link, count in turns {
    if best is not some((_, most)) or count >= most { best = (link, count) }
  }

  best
}

// Where a link is, after it's been passed `skipped` times.
fn position_of(links: [Link], link: Link, skipped: Int) -> Int {
  var seen = 0
  for at, other in links {
    if other != link { continue }
    if seen == skipped { return at }
    seen += 1
  }

  panic("the link isn't there that often")
}
