import icons { Icon }
import ../rules/outline { fold_noise, lines_of, side_by_side }
import ../rules/search { Match }
import ../rules/trace { Trace }
import ../write_ups
import ./trace_line { TraceLine }

var shows_noise = false

pub view Comparison(trace: Trace, found: Match) {
  live rows = side_by_side(write_ups.all, trace, found, @shows_noise)

  <section class="traces" aria-label="The two traces">
    <Caption text={explain(found)}/>
    <div class="pair">
      <h3 class="eyebrow">"Your trace"</h3>
      <span></span>
      <h3 class="eyebrow">"{found.case.id}'s trace"</h3>
    </div>
    <ol>
      for at, row in @rows key at {
        <li class="pair" class.shared={row.is_paired}>
          <TraceLine line={row.left} is_paired={row.is_paired}/>
          <span class="joint">
            if row.is_paired { <Icon name={icons.equal}/> }
            <span class="sr-only">
              if row.is_paired { "lines up with" } else { "is beside" }
            </span>
          </span>
          <TraceLine line={row.right} is_paired={row.is_paired} is_mirrored={true}/>
        </li>
      }
    </ol>
    <Legend/>
  </section>
}

pub view SingleTrace(trace: Trace, caption: Str) {
  live all_lines = lines_of(write_ups.all, trace)
  live lines = if @shows_noise { @all_lines } else { fold_noise(@all_lines) }

  <section class="traces" aria-label="The trace">
    <Caption text={caption}/>
    <ol>
      for at, line in @lines key at { <li><TraceLine line={line}/></li> }
    </ol>
    <Legend/>
  </section>
}

view Caption(text: Str) {
  <header>
    <p>{text}</p>
    <label><input type="checkbox" role="switch" checked={edit @shows_noise}/>"Show noise"</label>
  </header>
}

view Legend() {
  <small class="muted">
    "A bar is a call's weight. It's longer for a rarer call, and for one nearer the failure."
  </small>
}

fn explain(found: Match) -> Text {
  calls = found.pairs.size.with_noun("call lines", "calls line")
  overlap = "{calls} up, with {found.overlap}% of the two traces' weight."
  if found.is_same_failure {
    overlap
  } else {
    "{overlap} The root errors differ, so it scores {found.score()}."
  }
}
