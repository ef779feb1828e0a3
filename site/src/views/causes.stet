import ../rules/outline { frames_left_out, lines_of, short_kind, telling_steps }
import ../rules/trace { Trace }
import ../write_ups
import ./message { Message }
import ./stepper { Stepper }

// What the page made of the open trace.
pub view Causes(trace: Trace, is_listed: Bool) {
  live lines = lines_of(write_ups.all, trace)
  live frames = trace.causes.sum(cause => cause.frames.sum(frame => frame.times))
  live calls = @lines.count(line => line is :step(_)) + frames_left_out(trace)
  live telling = telling_steps(@lines).size

  <section class="panel causes" aria-label="Causes">
    if is_listed { <Stepper/> }
    <header>
      <h2 class="eyebrow">{trace.causes.size.with_noun("cause", "causes")}</h2>
      if trace.language is some(language) { <span class="badge">{language.label}</span> }
    </header>
    <ol tabindex="0" aria-label="Causes, from the root outward">
      for at, cause in trace.causes key at {
        <li class.root={at == 0}>
          <strong class="mono">{short_kind(cause.kind)}</strong>
          <small>
            if at == 0 { "root cause" } else { "wraps it" }
          </small>
          <Message text={cause.message}/>
        </li>
      }
    </ol>
    if trace.has_later_error and not is_listed {
      <p class="warning">"There's another trace after this one. Only the first was read."</p>
    }
    if @frames > 0 {
      <FrameTally telling={@telling} noise={@calls - @telling} repeats={@frames - @calls}/>
    }
  </section>
}

view FrameTally(telling: Int, noise: Int, repeats: Int) {
  <footer>
    <div class="tally" aria-hidden="true">
      <span class="telling" style.flex-grow="{telling}"></span>
      <span class="noise" style.flex-grow="{noise}"></span>
      <span class="repeats" style.flex-grow="{repeats}"></span>
    </div>
    <ul class="legend">
      <li><b>{(telling + noise + repeats).with_noun("frame", "frames")}</b></li>
      <li><i class="telling"></i>"{telling.with_commas()} telling"</li>
      <li><i class="noise"></i>"{noise.with_commas()} noise"</li>
      <li><i class="repeats"></i>"{repeats.with_commas()} repeated"</li>
    </ul>
  </footer>
}
