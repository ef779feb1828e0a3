// Which write-up is being edited, and what "Save", "Finish later" and "Cancel" do with it.
// form.stet draws it.
import widgets/dialog
import widgets/toasts
import ../rules/notebook
import ../rules/unfinished { Original, Unfinished }
import ../rules/write_up { Draft, WriteUp }
import ../write_ups { Replacing }

// What the form was opened with.
pub data Opened {
  draft: Draft,

  // The saved write-up that it edits, and the unfinished one that it was continued from.
  original: Original? = none,
  continued: Unfinished? = none,

  // The text that came from the search box, which "Finish later" mustn't keep whole as a note. Only
  // a new write-up has any, since the others' text has already been stored.
  searched: Text = "",
}

pub var opened: Opened? = none

pub fn open_new(searched: Str) {
  @opened = Opened { draft: Draft { trace: searched }, searched }
}

pub fn revise(number: Int, continued: Unfinished? = none) {
  write_up = write_ups.get(number) else return
  @opened = Opened { draft: write_up.draft(), original: Original { number, write_up }, continued }
}

pub fn resume(unfinished: Unfinished) {
  // Saving it a second time mustn't add it twice.
  if write_ups.pending_number is some(number) { return revise(number, continued: copy unfinished) }
  @opened = Opened {
    draft: unfinished.contents.draft(),
    original: unfinished.original,
    continued: unfinished,
  }
}

pub fn save(form: Opened, write_up: WriteUp) {
  number = match form.original {
    some(original) => write_ups.put(original.number, write_up, original.write_up)
    none => write_ups.add(write_up)
  }

  if form.continued is some(unfinished) { write_ups.remove_once_stored(unfinished, number) }
  announce(number, form.original?.number else number, form.continued is not none)
  @opened = none
}

fn announce(saved: Int, wanted: Int, was_continued: Bool) {
  if write_ups.has_failed { return }
  (id, wanted_id) = (notebook.id_of(saved), notebook.id_of(wanted))
  if saved == wanted {
    toasts.show("Saved {id} in this browser.", kind: :success)
  } else if was_continued {
    toasts.show("{wanted_id} was changed after this edit began, so this was saved as {id}.")
  } else {
    toasts.show("{wanted_id} was changed in another tab, so this was saved as {id}.")
  }
}

// The form only closes if the answer is `:done`.
pub fn finish_later(form: Opened, draft: Draft) -> Replacing {
  next = Unfinished(draft, form.original, form.searched)
  var outcome = write_ups.keep_for_later(next, form.continued)

  // Another tab may keep a different one while the question is open.
  while outcome is :found_another {
    seen = copy write_ups.unfinished
    is_sure = await dialog.confirm(
      "Replace the unfinished write-up?",
      detail: "Only one can be kept, so “{seen?.title() else ""}” would be discarded.",
      accept: "Replace",
      decline: "Keep editing",
      is_destructive: true,
    )
    if not is_sure { break }
    outcome = write_ups.keep_for_later(next, seen)
  }

  if outcome is :done { @opened = none }
  outcome
}

pub action cancel(has_changes: Bool) {
  skip if running

  is_sure = not has_changes
    or await dialog.confirm(
      "Discard your changes?",
      accept: "Discard",
      decline: "Keep editing",
      is_destructive: true,
    )
  if is_sure { @opened = none }
}
