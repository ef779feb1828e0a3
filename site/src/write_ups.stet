// The library that the page searches, and the only module that stores anything.
import json
import storage
import ./cases/shelf
import ./rules/library { Library, with_one_spelling }
import ./rules/notebook { Notebook }
import ./rules/unfinished { Unfinished }
import ./rules/write_up { WriteUp }

const unfinished_key = "unfinished"

live stored = storage.slot("write-ups", Notebook(), area: :unsent)
live kept = storage.slot<Unfinished?>(unfinished_key, none, area: :unsent)

pub live all = Library(with_one_spelling(shelf.known_cases() + @stored.value.cases()))
pub live own = @stored.value.write_ups.values()
pub live has_failed = @stored.has_failed
pub live is_unreadable = @stored.is_unreadable
pub live unfinished = @kept.value

// This is as it's stored. The library may spell its tool another way.
pub fn get(number: Int) -> WriteUp? { @stored.value.write_ups.get(number) }

pub fn add(write_up: WriteUp) -> Int { @stored.change(book => book.add(write_up)) }

pub fn put(number: Int, write_up: WriteUp, seen: WriteUp) -> Int {
  @stored.change(book => book.put(number, write_up, seen))
}

pub fn merge(incoming: [WriteUp]) -> Int { @stored.change(book => book.merge(incoming)) }

pub fn remove(number: Int) -> WriteUp? { @stored.change(book => book.remove(number)) }

pub type Replacing = done | refused | found_another

pub fn keep(next: Unfinished, seen: Unfinished?) -> Replacing {
  replace_unfinished(seen, copy next)
}

pub fn discard(seen: Unfinished) -> Replacing { replace_unfinished(copy seen, none) }

// Replaces or removes the unfinished write-up, unless it's another than the caller has `seen`.
fn replace_unfinished(seen: Unfinished?, next: Unfinished?) -> Replacing {
  @kept.read_again()
  if @unfinished is not none and @unfinished != seen { return :found_another }

  // The slot's own `set` would go on showing a value that the browser had refused.
  is_stored = Storage.set(:unsent, unfinished_key, next.map(it => json.encode(it)))
  @kept.read_again()
  if is_stored { :done } else { :refused }
}

// The unfinished write-up that was last saved, and the number that it took.
var finished: (Unfinished, Int)? = none

// It's none unless the write-up that the unfinished one became has yet to be stored.
pub live finished_as: Int? = match @finished {
  some((was, number)) if @unfinished == was and @stored.value.write_ups.has(number) => number
  else => none
}

pub fn finish(was: Unfinished, number: Int) { @finished = (was, number) }

// Until the browser has stored the write-up, the unfinished one is all that would outlast a reload.
task drop_finished {
  run while @finished_as is not none and not @has_failed

  _ = replace_unfinished(@finished?.0, none)
  @finished = none
}
