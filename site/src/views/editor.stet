// The form for a write-up.
import icons { Icon }
import extra/code_view
import widgets/dialog
import widgets/toasts
import ../rules/excerpt { excerpt_of }
import ../rules/notebook
import ../rules/problems { field_problems, trace_problems }
import ../rules/unfinished { Original, Unfinished, is_note }
import ../rules/write_up { Draft }
import ../write_ups
import ./form_fields { Field, TextField, ToolField, VersionsField, field_of }
import ./warnings { AskBeforeLeaving }

// `continued` is the unfinished write-up that the form was opened from.
data Opened { draft: Draft, original: Original? = none, continued: Unfinished? = none }

var opened: Opened? = none

pub fn open(draft: Draft) { @opened = Opened { draft } }

pub fn revise(number: Int, continued: Unfinished? = none) {
  write_up = write_ups.get(number) else return
  @opened = Opened { draft: write_up.draft(), original: Original { number, write_up }, continued }
}

pub fn resume(unfinished: Unfinished) {
  // Saving it a second time mustn't add it twice.
  if write_ups.pending_number is some(number) { return revise(number, continued: copy unfinished) }
  @opened = Opened {
    draft: unfinished.contents.draft(),
    original: unfinished.original,
    continued: unfinished,
  }
}

fn announce(saved: Int, wanted: Int, was_continued: Bool) {
  if write_ups.has_failed { return }
  (id, wanted_id) = (notebook.id_of(saved), notebook.id_of(wanted))
  if saved == wanted {
    toasts.show("Saved {id} in this browser.", kind: :success)
  } else if was_continued {
    toasts.show("{wanted_id} was changed after this edit began, so this was saved as {id}.")
  } else {
    toasts.show("{wanted_id} was changed in another tab, so this was saved as {id}.")
  }
}

// A code field indents on Tab, unless Escape comes first. Here Escape cancels the form, so the
// keyboard would never get past the trace to the buttons.
fn leave_on_tab(key: KeyEvent) {
  if key.key != "Tab" { return }
  key.prevent_default()
  if key.shift { Window.focus("snippet") } else { Window.focus("as-saved") }
}

pub view Editor() {
  if @opened is some(opened) {
    <Form first={opened.draft} original={opened.original} continued={opened.continued}/>
  }
}

view Form(first: Draft, original: Original?, continued: Unfinished?) {
  var draft = first
  var next_version = ""
  var was_submitted = false
  var was_refused = false
  live own_id = original.map(known => notebook.id_of(known.number))
  live tool = write_ups.all.spelling_of(@draft.tool, @own_id)
  live fields = Draft { ..@draft, tool: @tool, trace: "" }.masked()

  // The trace may be a whole log, so it's only read again when it changes.
  live typed_trace = copy @draft.trace
  live excerpt = excerpt_of(@typed_trace)
  live searched = if original is none and continued is none { first.trace } else { "" }
  live has_note = is_note(@typed_trace, @excerpt, @searched)
  live in_trace = trace_problems(@excerpt.trace, write_ups.all)
  live all_problems = field_problems(@fields) + @in_trace
  live shown = @all_problems.filter(_ => @was_submitted)

  fn submit() {
    @was_submitted = true
    if @all_problems.first() is some(problem) { return Window.focus(field_of(problem)) }
    write_up = Draft { ..@draft, tool: @tool }.masked()
    number = match original {
      some(known) => write_ups.put(known.number, write_up, known.write_up)
      none => write_ups.add(write_up)
    }

    if continued is some(unfinished) { write_ups.remove_once_stored(unfinished, number) }
    announce(number, original?.number else number, continued is not none)
    @opened = none
  }

  action finish_later() {
    skip if running

    next = Unfinished(@draft, original, @searched)
    var seen = continued

    // Another tab may keep a different one while the question is open.
    loop {
      match write_ups.keep_for_later(next, seen) {
        :done => @opened = none
        :refused => @was_refused = true
        :found_another => {
          seen = write_ups.unfinished
          is_sure = await dialog.confirm(
            "Replace the unfinished write-up?",
            detail: "Only one can be kept, so “{seen?.title() else ""}” would be discarded.",
            accept: "Replace",
            decline: "Keep editing",
            is_destructive: true,
          )
          if is_sure { continue }
        }
      }

      return
    }
  }

  action cancel() {
    skip if running

    is_sure = @draft == first
      or await dialog.confirm(
        "Discard your changes?",
        accept: "Discard",
        decline: "Keep editing",
        is_destructive: true,
      )
    if is_sure { @opened = none }
  }

  if @draft != first { <AskBeforeLeaving/> }
  <dialog.AlertDialog class="editor" aria-labelledby="editor-title" on.close={cancel()}>
    <form autocomplete="off" on.submit={submit()}>
      <h2 id="editor-title">
        if @own_id is some(id) { "Edit {id}" } else { "New write-up" }
      </h2>
      <div class="halves">
        <div class="stack">
          <TextField
            id="title"
            label="Title"
            text={edit @draft.title}
            problems={@shown}
            is_short={true}
          />
          <ToolField tool={edit @draft.tool} saved={@fields.tool} problems={@shown}/>
          <VersionsField
            versions={edit @draft.versions}
            query={edit @next_version}
            tool={@fields.tool.text}
            problems={@shown}
          />
          <TextField id="why" label="Why it happens (optional)" text={edit @draft.why}/>
          <TextField id="fix" label="The fix" text={edit @draft.fix} problems={@shown}/>
          <TextField id="snippet" label="Command or setting (optional)" text={edit @draft.snippet}/>
        </div>
        <div class="stack">
          <Field id="known-trace" label="Trace" problems={@shown}>
            <code_view.CodeField
              id="known-trace"
              aria-label="Trace"
              value={edit @draft.trace}
              on.keydown={leave_on_tab(event)}
            />
          </Field>
          <div class="saved-trace" id="as-saved" tabindex="-1">
            <code_view.Code title="As it will be saved" text={@excerpt.trace.text}/>
            <small role="status">
              if @has_note {
                "There's no trace in this. “Finish later” keeps all of it, with its numbers masked."
              } else if @excerpt.leaves_some_out {
                "Some of the log was left out. Only its first trace is saved."
              }
            </small>
          </div>
        </div>
      </div>
      if @was_refused {
        <p class="danger" role="alert">
          "This browser wouldn't store it, so it hasn't been kept. Its storage may be full or turned off."
        </p>
      }
      <footer>
        <small>
          <Icon name={icons.shield_check}/>
          "Any number of eight digits or more is masked, in every field."
        </small>
        <button type="button" on.click={cancel()}>"Cancel"</button>
        <button
          type="button"
          disabled={@draft.is_blank() and @next_version.is_blank()}
          on.click={finish_later()}
        >
          "Finish later"
        </button>
        <button class="primary">"Save"</button>
      </footer>
    </form>
  </dialog.AlertDialog>
}
