// The library that the page searches, and the only module that stores anything. This file has the
// saved write-ups, and for_later.stet has the unfinished one.
import json
import storage
import ./cases/shelf
import ./rules/library { Library, with_one_spelling }
import ./rules/notebook { Notebook }
import ./rules/unfinished { Unfinished }
import ./rules/write_up { WriteUp }

part for_later

live stored = storage.slot("write-ups", Notebook(), area: :unsent)

pub live all = Library(with_one_spelling(shelf.known_cases() + @stored.value.cases()))
pub live own = @stored.value.write_ups.values()
pub live has_failed = @stored.has_failed
pub live is_unreadable = @stored.is_unreadable

// This is as it's stored. The library may spell its tool another way.
pub fn get(number: Int) -> WriteUp? { @stored.value.write_ups.get(number) }

pub fn add(write_up: WriteUp) -> Int { @stored.change(book => book.add(write_up)) }

pub fn put(number: Int, write_up: WriteUp, seen: WriteUp) -> Int {
  @stored.change(book => book.put(number, write_up, seen))
}

pub fn merge(incoming: [WriteUp]) -> Int { @stored.change(book => book.merge(incoming)) }

pub fn remove(number: Int) -> WriteUp? { @stored.change(book => book.remove(number)) }

pub fn restore(number: Int, removed: WriteUp) {
  @stored.change(book => book.restore(number, removed))
}
