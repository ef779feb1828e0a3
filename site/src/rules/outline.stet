// Lays out a trace as lines, and two traces side by side.
import ./chain { calls_of, chain_of }
import ./library { Library, Standing }
import ./overflow { with_counted_causes }
import ./search { Match }
import ./trace { Cause, Trace }

// One call of a trace's chain. `times` is how often its cause has it.
pub data Step {
  position: Int,
  call: Text,
  place: Text,
  times: Int,
  standing: Standing,
  weight: Int,
}

pub data Heading { kind: Text, message: Text, is_root: Bool }

// `noise` stands for that many calls in a row that have no weight.
pub type Line = heading(Heading) | step(Step) | noise(Int)

pub data Row { left: Line?, right: Line?, is_paired: Bool = false }

pub fn lines_of(library: Library, trace: Trace) -> List<Line> {
  calls = chain_of(trace).calls
  weights = library.weigh(calls)
  sightings = with_counted_causes(trace, last_sightings)

  var lines = List<Line>(), position = 0
  for at, cause in trace.causes {
    lines.push(:heading(Heading { kind: cause.kind, message: cause.message, is_root: at == 0 }))
    while calls.get(position) is some(call) and sightings[call].cause == at {
      Sighting { place, times, .. } = sightings[call]
      (standing, weight) = (library.standing(call), weights[position])
      lines.push(:step(Step { position, call, place, times, standing, weight }))
      position += 1
    }
  }

  lines
}

type Sighting { cause: Int, place: Text, times: Int }

// A chain keeps the outermost of each call, so that's the one that's shown.
fn last_sightings(causes: [Cause]) -> Map<Text, Sighting> {
  var sightings = Map<Text, Sighting>()
  for at, cause in causes {
    counted = Set.of(calls_of(cause))
    for frame in cause.frames {
      if not counted.has(frame.call) { continue }
      before = if sightings.get(frame.call) is some(seen) and seen.cause == at {
        seen.times
      } else {
        0
      }

      sightings[frame.call] = Sighting {
        cause: at,
        place: frame.place,
        times: before + frame.times,
      }
    }
  }

  sightings
}

// How many of an overflow's frames have no line, since they aren't part of its loop.
pub fn frames_left_out(trace: Trace) -> Int {
  counted = Set.of(chain_of(trace).calls)
  trace.causes.sum(cause => cause.frames.sum(frame => if counted.has(frame.call) {
    0
  } else {
    frame.times
  }))
}

pub fn telling_steps(lines: [Line]) -> List<Step> {
  lines.filter_map(line => if line is :step(step) and step.weight > 0 { some(step) } else { none })
}

pub fn fold_noise(lines: [Line]) -> List<Line> {
  var folded = List<Line>()
  for line in lines {
    if line is not :step(Step { weight: 0, .. }) {
      folded.push(line)
    } else if folded.last() is some(:noise(count)) {
      folded[folded.size - 1] = :noise(count + 1)
    } else {
      folded.push(:noise(1))
    }
  }

  folded
}

// Each pair gets a row to itself, and the lines between two pairs share the rows between.
pub fn side_by_side(library: Library, trace: Trace, found: Match, shows_noise: Bool) -> List<Row> {
  var left = lines_of(library, trace), right = lines_of(library, found.case.trace)
  if not shows_noise { (left, right) = (fold_noise(left), fold_noise(right)) }

  var rows = List<Row>(), left_done = 0, right_done = 0
  for pair in found.pairs {
    (i, j) = (line_at(left, pair.left), line_at(right, pair.right))
    rows.append(unpaired(left[left_done..i], right[right_done..j]))
    rows.push(Row { left: left[i], right: right[j], is_paired: true })
    (left_done, right_done) = (i + 1, j + 1)
  }

  rows + last_rows(left[left_done..], right[right_done..])
}

// Noise that ends both traces shares the last row.
fn last_rows(left: [Line], right: [Line]) -> List<Row> {
  if (left.last(), right.last()) is not (some(:noise(_)), some(:noise(_))) {
    return unpaired(left, right)
  }

  unpaired(left[..left.size - 1], right[..right.size - 1])
    + [Row { left: left.last(), right: right.last() }]
}

fn line_at(lines: [Line], position: Int) -> Int {
  lines.find_where(line => line is :step(step) and step.position == position)
    else panic("a paired call has no line")
}

// Headings face each other where both sides have one.
fn unpaired(left: [Line], right: [Line]) -> List<Row> {
  var rows = List<Row>(), mine = left, theirs = right
  while (first_heading(mine), first_heading(theirs)) is (some(i), some(j)) {
    rows.append(zipped(mine[..i], theirs[..j]))
    rows.push(Row { left: mine[i], right: theirs[j] })
    (mine, theirs) = (mine[i + 1..], theirs[j + 1..])
  }

  rows + zipped(mine, theirs)
}

fn first_heading(lines: [Line]) -> Int? { lines.find_where(line => line is :heading(_)) }

fn zipped(left: [Line], right: [Line]) -> List<Row> {
  List.filled_by(max(left.size, right.size), at => Row { left: left.get(at), right: right.get(at) })
}

// Shortens "com.bank.Journal.append" to "Journal.append".
pub fn short_call(call: Str) -> Str {
  (package, some(_)) = call.cut_last('.').0.cut_last('.') else return call
  call[package.size + 1..]
}

pub fn short_kind(kind: Str) -> Str {
  if kind.is_empty() { "Unnamed error" } else { kind.cut_last('.').1 else kind }
}
