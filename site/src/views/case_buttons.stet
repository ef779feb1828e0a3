import icons { Icon }
import router
import widgets/toasts
import ../rules/notebook
import ../rules/write_up { Case }
import ../write_ups
import ./editor

action delete(number: Int) {
  overlap if running

  removed = write_ups.remove(number) else return
  if router.query("case") is not none { router.replace("?view=library") }
  if await toasts.show_with_button("Deleted {notebook.id_of(number)}.", "Undo") {
    write_ups.restore(number, removed)
  }
}

// Only one's own write-ups can be changed, and only the others have a link that works for everyone.
pub view CaseButtons(case: Case) {
  if notebook.number_of(case.id) is some(number) {
    <button class="ghost small" on.click={editor.revise(number)}>
      <Icon name={icons.pencil}/>"Edit"
    </button>
    // The next match takes this one's place, so a double click would delete that too.
    <button class="ghost small" on.click={if event.click_count < 2 { delete(number) }}>
      <Icon name={icons.trash}/>"Delete"
    </button>
  } else if router.query("case") is none {
    <a class="button ghost small" href="?case={case.id}"><Icon name={icons.link}/>"Permalink"</a>
  }
}
