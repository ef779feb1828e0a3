// With no server, write-ups reach a colleague as a file.
import icons { Icon }
import json
import uploads
import widgets/toasts
import ../rules/problems { problems_with }
import ../rules/write_up { WriteUp }
import ../sharing
import ../write_ups

// One that's all noise is let through, since it wasn't in the library where it was written.
fn is_complete(write_up: WriteUp) -> Bool {
  problems_with(write_up, write_ups.all).all(problem => problem == :only_noise)
}

action import_file(file: File) {
  queue if running

  // There's no limit on its size, since there's none on an export's.
  text = await Files.read_text(file)
  if json.try_decode<List<WriteUp>>(text else "") is some(found) and found.all(is_complete) {
    added = write_ups.merge(found)
    if write_ups.has_failed { return }
    toasts.show(
      "Added {added} of {found.size.with_noun("write-up", "write-ups")}.{if added < found.size { " You had the rest." } else { "" }}"
    )
  } else {
    toasts.show("That isn't a file of write-ups, so nothing was added.", kind: :error)
  }
}

pub view TransferButtons() {
  <div class="row end">
    <uploads.FileButton accept=".json" on.files={for file in value { import_file(file) }}>
      <Icon name={icons.upload}/>"Import"
    </uploads.FileButton>
    <button disabled={write_ups.own.is_empty()} on.click={sharing.download(write_ups.own)}>
      <Icon name={icons.download}/>"Export mine"
    </button>
  </div>
}
