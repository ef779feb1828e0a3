// Where a trace is pasted. Its text is only ever in memory, since it isn't masked.
import icons { Icon }
import uploads
import extra/code_view
import ../cases/examples { Example }

const largest_log = 2_000_000

pub var text = ""

var refusal: Text? = none

fn replace_text(next: Str) { (@text, @refusal) = (next, none) }

action open_log(file: File) {
  restart if running

  if Files.size(file) > largest_log {
    @refusal = "That file is over 2 MB. Paste just the trace from it."
  } else if await Files.read_text(file) is some(contents) {
    replace_text(contents)
  } else {
    @refusal = "That file couldn't be read as text."
  }
}

pub view PasteBox() {
  <section class="paste">
    <uploads.DropZone
      class="console dark"
      on.files={if value.first() is some(file) { open_log(file) }}
    >
      <div class="tools">
        <label class="eyebrow" for="trace">"Stack trace"</label>
        <uploads.FileButton
          class="ghost small"
          multiple={false}
          on.files={if value.first() is some(file) { open_log(file) }}
        >
          <Icon name={icons.file_up}/>"Open a log"
        </uploads.FileButton>
        <button
          class="ghost small"
          disabled={@text.is_empty()}
          on.click={
            replace_text("")
            Window.focus("trace")
          }
        >
          <Icon name={icons.eraser}/>"Clear"
        </button>
      </div>
      <code_view.CodeField
        id="trace"
        autofocus
        autocomplete="off"
        placeholder="Paste a trace here"
        value={edit @text}
        on.input={@refusal = none}
      />
    </uploads.DropZone>
    if @refusal is some(refusal) { <p class="danger" role="alert">{refusal}</p> }
    <div class="examples" role="group" aria-label="Examples">
      <span class="muted">"Try"</span>
      for example in Example.all {
        <button class="small" on.click={replace_text(example.trace())}>{example.label}</button>
      }
    </div>
  </section>
}
