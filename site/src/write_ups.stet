// The library that the page searches, and the only module that stores anything.
import storage
import ./cases/shelf
import ./rules/library { Library }
import ./rules/notebook { Notebook }
import ./rules/write_up { WriteUp }

live stored = storage.slot("write-ups", Notebook(), area: :unsent)

pub live all = Library(shelf.known_cases() + @stored.value.cases())
pub live own = @stored.value.write_ups.values()
pub live has_failed = @stored.has_failed

// With no number, it's a new write-up. Returns the number that it's kept under.
pub fn save(number: Int?, write_up: WriteUp) -> Int {
  known = number else return @stored.change(book => book.add(write_up))
  @stored.change(book => book.put(known, write_up))
  known
}

pub fn merge(incoming: [WriteUp]) -> Int { @stored.change(book => book.merge(incoming)) }

pub fn remove(number: Int) -> WriteUp? { @stored.change(book => book.remove(number)) }
