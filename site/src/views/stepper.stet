// Steps through the traces of the open crash, in the log's order.
import icons { Icon }
import ./open_trace

pub view Stepper() {
  traces = open_trace.crash?.traces else return
  at = traces.find(open_trace.place) else return

  <div class="stepper" role="group" aria-label="This crash's traces">
    <button class="small" disabled={at == 0} on.click={step(traces, at - 1)}>
      <Icon name={icons.chevron_left}/>"Previous"
    </button>
    <p id="place" role="status" tabindex="-1">
      <b>"{(at + 1).with_commas()} of {traces.size.with_commas()}"</b>
      ", at line {open_trace.pasted.entries[open_trace.place].line.with_commas()}"
    </p>
    <button class="small" disabled={at == traces.size - 1} on.click={step(traces, at + 1)}>
      "Next"<Icon name={icons.chevron_right}/>
    </button>
  </div>
}

fn step(traces: [Int], to: Int) {
  open_trace.go_to(traces.get(to) else return)

  // The button that was pressed is about to be disabled, and would lose the focus.
  if to == 0 or to == traces.size - 1 { Window.focus("place") }
}
