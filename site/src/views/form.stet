// Draws the form for a write-up, and holds what's typed in it.
import icons { Icon }
import extra/code_view
import widgets/dialog
import ../rules/excerpt { Excerpt, excerpt_of }
import ../rules/notebook
import ../rules/problems { Problem, field_problems, trace_problems }
import ../rules/unfinished { is_note }
import ../rules/write_up { Draft }
import ../write_ups
import ./editor { Opened }
import ./form_fields { Field, TextField, ToolField, VersionsField, field_of }
import ./warnings { AskBeforeLeaving }

pub view OpenForm() {
  if editor.opened is some(opened) { <Form opened={opened}/> }
}

view Form(opened: Opened) {
  var draft = opened.draft
  var next_version = ""
  var was_submitted = false
  var was_refused = false
  live has_changes = @draft != opened.draft
  live own_id = opened.original.map(original => notebook.id_of(original.number))
  live tool = write_ups.all.spelling_of(@draft.tool, @own_id)
  live fields = Draft { ..@draft, tool: @tool, trace: "" }.masked()

  // The trace may be a whole log, so it's only read again when it changes.
  live typed_trace = copy @draft.trace
  live excerpt = excerpt_of(@typed_trace)
  live has_note = is_note(@typed_trace, @excerpt, opened.searched)
  live in_trace = trace_problems(@excerpt.trace, write_ups.all)
  live all_problems = field_problems(@fields) + @in_trace
  live shown = @all_problems.filter(_ => @was_submitted)

  fn submit() {
    @was_submitted = true
    if @all_problems.first() is some(problem) { return Window.focus(field_of(problem)) }
    editor.save(opened, Draft { ..@draft, tool: @tool }.masked())
  }

  action finish_later() {
    skip if running

    if await editor.finish_later(opened, @draft) is :refused { @was_refused = true }
  }

  if @has_changes { <AskBeforeLeaving/> }
  <dialog.AlertDialog
    class="editor"
    aria-labelledby="editor-title"
    on.close={editor.cancel(@has_changes)}
  >
    <form autocomplete="off" on.submit={submit()}>
      <h2 id="editor-title">
        if @own_id is some(id) { "Edit {id}" } else { "New write-up" }
      </h2>
      <div class="halves">
        <div class="stack">
          <TextField
            id="title"
            label="Title"
            text={edit @draft.title}
            problems={@shown}
            is_short={true}
          />
          <ToolField tool={edit @draft.tool} saved={@fields.tool} problems={@shown}/>
          <VersionsField
            versions={edit @draft.versions}
            query={edit @next_version}
            tool={@fields.tool.text}
            problems={@shown}
          />
          <TextField id="why" label="Why it happens (optional)" text={edit @draft.why}/>
          <TextField id="fix" label="The fix" text={edit @draft.fix} problems={@shown}/>
          <TextField id="snippet" label="Command or setting (optional)" text={edit @draft.snippet}/>
        </div>
        <div class="stack">
          <TraceField trace={edit @draft.trace} problems={@shown}/>
          <SavedTrace excerpt={@excerpt} has_note={@has_note}/>
        </div>
      </div>
      if @was_refused {
        <p class="danger" role="alert">
          "This browser wouldn't store it, so it hasn't been kept. Its storage may be full or turned off."
        </p>
      }
      <Buttons
        is_blank={@draft.is_blank() and @next_version.is_blank()}
        on.cancel={editor.cancel(@has_changes)}
        on.finish_later={finish_later()}
      />
    </form>
  </dialog.AlertDialog>
}

view TraceField(edit trace: Text, problems: [Problem]) {
  <Field id="known-trace" label="Trace" problems={problems}>
    <code_view.CodeField
      id="known-trace"
      aria-label="Trace"
      value={edit @trace}
      on.keydown={leave_on_tab(event)}
    />
  </Field>
}

// A code field indents on Tab, unless Escape comes first. Here Escape cancels the form, so the
// keyboard would never get past the trace to the buttons.
fn leave_on_tab(key: KeyEvent) {
  if key.key != "Tab" { return }
  key.prevent_default()
  if key.shift { Window.focus("snippet") } else { Window.focus("as-saved") }
}

view SavedTrace(excerpt: Excerpt, has_note: Bool) {
  <div class="saved-trace" id="as-saved" tabindex="-1">
    <code_view.Code title="As it will be saved" text={excerpt.trace.text}/>
    <small role="status">
      if has_note {
        "There's no trace in this. “Finish later” keeps all of it, with its numbers masked."
      } else if excerpt.leaves_some_out {
        "Some of the log was left out. Only its first trace is saved."
      }
    </small>
  </div>
}

view Buttons(is_blank: Bool, on.cancel, on.finish_later) {
  <footer>
    <small>
      <Icon name={icons.shield_check}/>
      "Any number of eight digits or more is masked, in every field."
    </small>
    <button type="button" on.click={on.cancel()}>"Cancel"</button>
    <button type="button" disabled={is_blank} on.click={on.finish_later()}>"Finish later"</button>
    <button class="primary">"Save"</button>
  </footer>
}
