// What's shown when a paste finds nothing.
import ../rules/outline { lines_of, telling_steps }
import ../rules/trace { Trace }
import ../sharing
import ../write_ups
import ./editor
import ./comparison { SingleTrace }
import ./open_trace

pub view NoMatch(trace: Trace) {
  live telling = telling_steps(lines_of(write_ups.all, trace)).size

  <article class="panel stack">
    if trace.language is none {
      <hgroup>
        <h2>"There are no calls in that"</h2>
        <p>"Paste the whole trace, with the lines that start with “at” or “File”."</p>
      </hgroup>
    } else if @telling == 0 {
      <hgroup>
        <h2>"That trace is all noise"</h2>
        <p>"Nearly any crash has these calls. Look further down your log for a “Caused by”."</p>
      </hgroup>
      <SingleTrace trace={trace} caption="None of these calls has any weight."/>
    } else {
      <hgroup>
        <h2>"Nobody has written this one up"</h2>
        <p>"No write-up shares enough of its telling calls. Shared noise doesn't count."</p>
      </hgroup>
      <div class="row">
        <button class="primary" on.click={editor.open_new(open_trace.text_for_form())}>
          "Write it up"
        </button>
        <button on.click={sharing.copy_trace(open_trace.excerpt())}>
          "Copy it for the tools group"
        </button>
      </div>
      <SingleTrace trace={trace} caption="These are the calls that were searched for."/>
    }
  </article>
}
