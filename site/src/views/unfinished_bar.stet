// The bar that every screen has while a write-up is unfinished.
import widgets/dialog
import widgets/toasts
import ../rules/unfinished { Unfinished }
import ../write_ups
import ./editor

action discard(unfinished: Unfinished) {
  skip if running

  is_sure = await dialog.confirm(
    "Discard the unfinished write-up?",
    detail: "“{unfinished.title()}” can't be brought back.",
    accept: "Discard",
    decline: "Keep it",
    is_destructive: true,
  )
  if not is_sure { return }
  match write_ups.discard(unfinished) {
    :done => {}
    :refused => toasts.show("This browser wouldn't discard it.", kind: :error)
    :found_another => toasts.show("It was changed in another tab, so it wasn't discarded.")
  }
}

pub view UnfinishedBar() {
  if write_ups.unfinished is some(unfinished) {
    <section class="unfinished" aria-label="Unfinished write-up">
      <p>"Unfinished: {unfinished.title()}"</p>
      <div class="row">
        <button on.click={editor.resume(unfinished)}>"Continue"</button>
        <button class="ghost" on.click={discard(unfinished)}>"Discard"</button>
      </div>
    </section>
  }
}
