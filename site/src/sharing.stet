// The ways that text leaves the page, other than storage. Each takes only what's been masked.
import browser
import json
import widgets/toasts
import ./rules/accounts { Masked }
import ./rules/write_up { WriteUp }

pub fn download(write_ups: List<WriteUp>) {
  Files.download(File([json.encode(write_ups)], "known-errors.json"))
}

pub action copy_trace(trace: Masked) {
  skip if running

  if await Clipboard.write(trace.text) {
    toasts.show("Copied, with its values masked.", kind: :success)
  } else {
    toasts.show("This browser wouldn't copy it.", kind: :error)
  }
}
