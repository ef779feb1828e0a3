// The one unfinished write-up, which all tabs share.
part of write_ups

const unfinished_key = "unfinished"

live unfinished_slot = storage.slot<Unfinished?>(unfinished_key, none, area: :unsent)

pub live unfinished = @unfinished_slot.value

pub type Replacing = done | refused | found_another

pub fn keep_for_later(next: Unfinished, seen: Unfinished?) -> Replacing {
  replace_unfinished(seen, copy next)
}

pub fn discard(seen: Unfinished) -> Replacing { replace_unfinished(copy seen, none) }

// Replaces or removes the unfinished write-up, unless it's another than the caller has `seen`.
fn replace_unfinished(seen: Unfinished?, next: Unfinished?) -> Replacing {
  @unfinished_slot.read_again()
  if @unfinished is not none and @unfinished != seen { return :found_another }

  // The slot's own `set` would go on showing a value that the browser had refused.
  is_stored = Storage.set(:unsent, unfinished_key, next.map(it => json.encode(it)))
  @unfinished_slot.read_again()
  if is_stored { :done } else { :refused }
}

// An unfinished write-up that's been continued and saved, and the number that it took. The browser
// may not have stored that write-up yet, and until then this is all that would outlast a reload.
data PendingSave { continued: Unfinished, number: Int }

var pending: PendingSave? = none

// The number that the unfinished write-up took, while its save is pending.
pub live pending_number: Int? = match @pending {
  some(save) if @unfinished == save.continued and @stored.value.write_ups.has(save.number) =>
    save.number
  else => none
}

pub fn remove_once_stored(continued: Unfinished, number: Int) {
  @pending = PendingSave { continued, number }
}

task remove_when_stored {
  run while @pending_number is not none and not @has_failed

  _ = replace_unfinished(@pending?.continued, none)
  @pending = none
}
