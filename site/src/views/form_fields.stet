// The fields of the form for a write-up.
import text_search
import widgets/combobox
import ../rules/accounts { Masked }
import ../rules/problems { Problem }
import ../write_ups

pub table field_of(problem: Problem) -> Str {
  :no_title                => "title"
  :no_tool                 => "tool"
  :no_version              => "versions"
  :no_fix                  => "fix"
  :no_calls or :only_noise => "known-trace"
}

// If what's `saved` differs from what was `typed`, the field shows it.
pub view Field(
  id: HtmlName,
  label: Str,
  problems: [Problem],
  typed: Str = "",
  saved: Str = "",
  children: view(),
) {
  <div class="field">
    <label for={id}>{label}</label>
    children()
    if problems.first_where(problem => field_of(problem) == id) is some(problem) {
      <small class="danger" role="alert">{problem.advice}</small>
    }
    if typed.trim() != saved.trim() { <small class="saved-as">"Saved as: {saved}"</small> }
  </div>
}

pub view TextField(
  id: HtmlName,
  label: Str,
  edit text: Text,
  problems: [Problem] = [],
  is_short: Bool = false,
) {
  <Field id={id} label={label} problems={problems} typed={@text} saved={Masked(@text).text}>
    if is_short {
      <input id={id} aria-label={label} value={edit @text}/>
    } else {
      <textarea id={id} aria-label={label} value={edit @text}></textarea>
    }
  </Field>
}

pub view ToolField(edit tool: Text, saved: Masked, problems: [Problem]) {
  <Field id="tool" label="Tool" problems={problems} typed={@tool} saved={saved.text}>
    <combobox.Combobox
      id="tool"
      aria-label="Tool"
      text={@tool}
      options={write_ups.all.tools().filter(known => text_search.contains(known, @tool))}
      no_options="That will be a new tool."
      on.input={@tool = value}
      on.pick={@tool = value}
    >
      view row(known) { {known} }
    </combobox.Combobox>
  </Field>
}

// `query` is a version that's still being typed. Leaving the field adds it to the others.
pub view VersionsField(
  edit versions: List<Text>,
  edit query: Text,
  tool: Str,
  problems: [Problem],
) {
  live offered = write_ups.all.versions_of(tool).filter(version => version.starts_with(@query))
  live typed = @versions.join(", ")

  <Field
    id="versions"
    label="Versions"
    problems={problems}
    typed={@typed}
    saved={Masked(@typed).text}
  >
    <combobox.MultiSelect
      id="versions"
      aria-label="Versions"
      allows_custom={true}
      chosen={@versions.map(as_option)}
      options={@offered.map(as_option)}
      on.search={@query = value}
      on.change={@versions = value.map(option => copy option.value)}
    />
  </Field>
}

fn as_option(version: Text) -> combobox.Option {
  combobox.Option { value: version, label: version }
}
