// The crashes in the pasted log, and the one trace that's open.
import ../rules/accounts { Masked }
import ../rules/chain { Chain, chain_of }
import ../rules/crashes { Crash, crashes_in }
import ../rules/log { Log }
import ../rules/trace { Trace }
import ../write_ups
import ./paste_box
import ./results

pub live pasted = Log(paste_box.text)
pub live has_several = @pasted.entries.size > 1
live chains = @pasted.chains()
pub live all_crashes = if @has_several { crashes_in(write_ups.all, @chains) } else { [] }

// A trace keeps its place in the log, while a new write-up can move, merge or part the crashes.
pub var place = 0
pub live trace = @pasted.entries.get(@place)?.reading.trace else Trace {}
pub live crash = @all_crashes.first_where(listed => listed.traces.has(@place))

pub var shows_all = false

// This outlasts a change of the text, to tell whether that's brought another crash.
var open_chain = chain_of(Trace {})

// Choices that were made for one crash would hide the best match for the next.
task open_first_row {
  restart on paste_box.text

  before = copy @open_chain
  go_to(@all_crashes.first()?.first() else 0)
  @shows_all = false
  if @open_chain != before { results.forget_choices() }
}

pub fn open(chosen: Crash) {
  if not chosen.traces.has(@place) { results.forget_choices() }
  go_to(chosen.first())
}

pub fn go_to(next: Int) {
  @place = next
  @open_chain = chain_of(@trace)
}

pub fn toggle_all() { @shows_all = not @shows_all }

pub fn excerpt() -> Masked { @pasted.excerpt(@place) }

// The form cuts a paste down to its first trace itself, and says what it left out.
pub fn text_for_form() -> Text {
  if @has_several { excerpt().text } else { paste_box.text }
}
