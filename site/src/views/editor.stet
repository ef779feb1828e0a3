// The form for a write-up.
import icons { Icon }
import text_search
import extra/code_view
import widgets/combobox
import widgets/dialog
import widgets/toasts
import ../rules/notebook
import ../rules/problems { Problem, problems_with }
import ../rules/write_up { Draft }
import ../write_ups

// A new write-up has no number yet.
data Opened { draft: Draft, number: Int? }

var opened: Opened? = none

pub fn open(draft: Draft, number: Int? = none) { @opened = Opened { draft, number } }

pub view Editor() {
  if @opened is some(opened) { <Form first={opened.draft} number={opened.number}/> }
}

view Form(first: Draft, number: Int?) {
  var draft = first
  var was_submitted = false
  live masked = Draft { ..@draft, tool: write_ups.all.spelling_of(@draft.tool) }.masked()
  live all_problems = problems_with(@masked, write_ups.all)
  live shown = @all_problems.filter(_ => @was_submitted)

  fn submit() {
    @was_submitted = true
    if @all_problems.first() is some(problem) { return Window.focus(field_of(problem)) }
    id = notebook.id_of(write_ups.save(number, @masked))
    if not write_ups.has_failed { toasts.show("Saved {id} in this browser.", kind: :success) }
    @opened = none
  }

  action cancel() {
    skip if running

    is_sure = @draft == first
      or await dialog.confirm(
        "Discard your changes?",
        accept: "Discard",
        decline: "Keep editing",
        is_destructive: true,
      )
    if is_sure { @opened = none }
  }

  <dialog.AlertDialog class="editor" aria-labelledby="editor-title" on.close={cancel()}>
    <form autocomplete="off" on.submit={submit()}>
      <h2 id="editor-title">
        if number is some(known) { "Edit {notebook.id_of(known)}" } else { "New write-up" }
      </h2>
      <div class="halves">
        <div class="stack">
          <Field
            id="title"
            label="Title"
            problems={@shown}
            saved_as={changed(@draft.title, @masked.title.text)}
          >
            <input id="title" autofocus value={edit @draft.title}/>
          </Field>
          <Field
            id="tool"
            label="Tool"
            problems={@shown}
            saved_as={changed(@draft.tool, @masked.tool.text)}
          >
            <ToolPicker tool={edit @draft.tool}/>
          </Field>
          <Field
            id="versions"
            label="Versions"
            problems={@shown}
            saved_as={changed(@draft.versions.join(", "), @masked.draft().versions.join(", "))}
          >
            <VersionPicker
              versions={edit @draft.versions}
              known={write_ups.all.versions_of(@masked.tool.text)}
            />
          </Field>
          <Field
            id="why"
            label="Why it happens (optional)"
            saved_as={changed(@draft.why, @masked.why.text)}
          >
            <textarea id="why" value={edit @draft.why}></textarea>
          </Field>
          <Field
            id="fix"
            label="The fix"
            problems={@shown}
            saved_as={changed(@draft.fix, @masked.fix.text)}
          >
            <textarea id="fix" value={edit @draft.fix}></textarea>
          </Field>
          <Field
            id="snippet"
            label="Command or setting (optional)"
            saved_as={changed(@draft.snippet, @masked.snippet.text)}
          >
            <textarea id="snippet" class="mono" value={edit @draft.snippet}></textarea>
          </Field>
        </div>
        <div class="stack">
          <Field id="known-trace" label="Trace" problems={@shown}>
            <code_view.CodeField id="known-trace" line_numbers={false} value={edit @draft.trace}/>
          </Field>
          <code_view.Code
            title="As it will be saved"
            text={@masked.trace.text}
            line_numbers={false}
            wrap={true}
          />
        </div>
      </div>
      <footer>
        <small>
          <Icon name={icons.shield_check}/>
          "Any number of eight digits or more is masked, in every field."
        </small>
        <button type="button" on.click={cancel()}>"Cancel"</button>
        <button class="primary">"Save"</button>
      </footer>
    </form>
  </dialog.AlertDialog>
}

table field_of(problem: Problem) -> Str {
  :no_title                => "title"
  :no_tool                 => "tool"
  :no_version              => "versions"
  :no_fix                  => "fix"
  :no_calls or :only_noise => "known-trace"
}

fn changed(typed: Str, saved: Str) -> Text? {
  if typed.trim() == saved.trim() { none } else { "{saved}" }
}

view Field(
  id: HtmlName,
  label: Str,
  problems: [Problem] = [],
  saved_as: Text? = none,
  children: view(),
) {
  <div class="field">
    <label for={id}>{label}</label>
    children()
    if problems.first_where(problem => field_of(problem) == id) is some(problem) {
      <small class="danger" role="alert">{problem.advice}</small>
    }
    if saved_as is some(text) { <small class="saved-as">"Saved as: {text}"</small> }
  </div>
}

view ToolPicker(edit tool: Text) {
  <combobox.Combobox
    id="tool"
    text={@tool}
    options={write_ups.all.tools().filter(known => text_search.contains(known, @tool))}
    no_options="That will be a new tool."
    on.input={@tool = value}
    on.pick={@tool = value}
  >
    view row(known) { {known} }
  </combobox.Combobox>
}

view VersionPicker(edit versions: List<Text>, known: [Text]) {
  var typed = ""

  <combobox.MultiSelect
    id="versions"
    allows_custom={true}
    chosen={@versions.map(as_option)}
    options={known.filter(version => version.starts_with(@typed)).map(as_option)}
    on.search={@typed = value}
    on.change={@versions = value.map(option => copy option.value)}
  />
}

fn as_option(version: Text) -> combobox.Option {
  combobox.Option { value: version, label: version }
}
