import icons { Icon }
import ../rules/library { Standing, heaviest }
import ../rules/outline { Heading, Line, Step, short_call, short_kind }
import ../rules/overflow { overflow_in }
import ./message { Message }

// A mirrored line has its weight bar first, so that two traces' bars meet in the middle.
pub view TraceLine(line: Line?, is_paired: Bool = false, is_mirrored: Bool = false) {
  <div class="line" class.paired={is_paired} class.mirrored={is_mirrored}>
    match line {
      some(:heading(heading)) => <CauseHeading heading={heading}/>
      some(:step(step)) => <Call step={step}/>
      some(:noise(count)) => <span class="folded">
        {count.with_noun("noise call", "noise calls")}
      </span>
      none => <span class="gap"></span>
    }
  </div>
}

view CauseHeading(heading: Heading) {
  <div class="cause" class.root={heading.is_root}>
    <strong class="mono">
      <Icon name={if heading.is_root { icons.zap } else { icons.corner_down_right }}/>
      {short_kind(heading.kind)}
    </strong>
    <Message text={heading.message}/>
    match overflow_in(heading.kind, heading.message) {
      some(:cut_off) => <small>
        "A loop can overflow anywhere, so only its calls count, by name."
      </small>
      some(:whole) => <small>
        "A loop can overflow anywhere, so the calls under it don't count."
      </small>
      none => {}
    }
  </div>
}

view Call(step: Step) {
  <div class="call" class.ignored={step.weight == 0}>
    <span class="mono" tabindex="0" data-tip={step.call}>
      <span class="name">
        match short_call(step.call).cut('.') {
          (owner, some(method)) => { "{owner}." <wbr/> {method} }
          (name, none) => "{name}"
        }
      </span>
      if step.times > 1 { <span class="times">"×{step.times.with_commas()}"</span> }
    </span>
    <small>
      if not step.place.is_empty() { "{step.place} · " }
      <span class="standing">{describe(step.standing)}</span>
    </small>
  </div>
  <span class="weight" aria-hidden="true">
    <i style.width="{(step.weight * 100).ceil_div(heaviest)}%"></i>
  </span>
}

fn describe(standing: Standing) -> Text {
  match standing {
    :plumbing => "runtime plumbing"
    :framework => "framework code"
    :common => "too common to count"
    :telling(0) => "in no case"
    :telling(cases) => "in {cases.with_noun("case", "cases")}"
  }
}
