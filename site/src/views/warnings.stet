// Warnings that someone's work is at risk.
import router
import ../write_ups

// While it's drawn, the browser asks before a reload or a close. A link inside the page loses
// nothing, so that goes on.
pub view AskBeforeLeaving() {
  live leaving = router.hold_before_leaving(true, "Leave without saving?")

  task follow_links {
    run while @leaving.is_held

    @leaving.go_on()
  }
}

pub view StorageWarnings() {
  if write_ups.has_failed { <AskBeforeLeaving/> }
  if write_ups.is_unreadable {
    <p class="danger" role="alert">
      "The write-ups that you saved in this browser couldn't be read, so they aren't shown. Import them again, or ask the tools group, since their text is still stored."
    </p>
  }
}
