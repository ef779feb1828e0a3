// The bar that every screen has while a write-up is unfinished.
import ../write_ups
import ./editor

pub view UnfinishedBar() {
  if write_ups.unfinished is some(kept) {
    <section class="unfinished" aria-label="Unfinished write-up">
      <p>"Unfinished: {kept.title()}"</p>
      <div class="row">
        <button on.click={editor.resume(kept)}>"Continue"</button>
      </div>
    </section>
  }
}
