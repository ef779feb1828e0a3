// The write-ups that someone has added in this browser.
import json { Json }
import ./write_up { Case, WriteUp }

// A number is never given out twice, so an old link or a late Undo can't reach another write-up.
pub type Notebook { pub readonly write_ups: Map<Int, WriteUp>, last_number: Int }
  claim every number, _ in @write_ups { number <= @last_number }

pub Notebook is Json

pub fn Notebook.new() -> Notebook { Notebook { write_ups: Map(), last_number: 0 } }

pub fn Notebook.add(edit self, write_up: WriteUp) -> Int {
  claim result > old @last_number and @last_number == result
  claim @write_ups.get(result) == write_up
  claim every number, other in old @write_ups { @write_ups.get(number) == other }

  @last_number += 1
  @write_ups[@last_number] = write_up
  @last_number
}

// Adds those that it doesn't have yet, and returns how many that was.
pub fn Notebook.merge(edit self, incoming: [WriteUp]) -> Int {
  claim every number, other in old @write_ups { @write_ups.get(number) == other }

  size_before = @write_ups.size
  for write_up in incoming {
    if not @write_ups.any((_, other) => other == write_up) { _ = @add(write_up) }
  }

  @write_ups.size - size_before
}

// Replaces the write-up that the caller has `seen`, or puts back one that was removed. If another
// tab has changed it since, both are kept. Returns the number that this one is kept under.
pub fn Notebook.put(edit self, number: Int, write_up: WriteUp, seen: WriteUp) -> Int {
  claim @write_ups.get(result) == write_up

  // Nothing is erased but what the caller meant to replace.
  claim every other_number, other in old @write_ups {
    @write_ups.get(other_number) == other or (other_number == number and other == seen)
  }

  claim if (old @write_ups).get(number) is none or (old @write_ups).get(number) == seen {
    result == number
  }

  if @write_ups.get(number) is some(current) and current != seen and current != write_up {
    return @add(write_up)
  }

  @write_ups[number] = write_up
  @last_number = max(@last_number, number)
  number
}

pub fn Notebook.remove(edit self, number: Int) -> WriteUp? { @write_ups.swap_remove(number) }

// Undoes a removal. Another tab may have saved an edit under that number since, and then both are
// kept. That's what `put` does for a caller that has seen nothing but the removed one.
pub fn Notebook.restore(edit self, number: Int, removed: WriteUp) {
  claim every other_number, other in old @write_ups { @write_ups.get(other_number) == other }
  claim if (old @write_ups).get(number) is none { @write_ups.get(number) == removed }

  _ = @put(number, removed, seen: removed)
}

pub fn Notebook.cases(self) -> List<Case> {
  @write_ups.keys().sorted().map(number => Case(id_of(number), @write_ups[number]))
}

pub fn id_of(number: Int) -> Text { "MY-{number}" }

// It's none for a write-up that came with the page.
pub fn number_of(id: Str) -> Int? { (try id.strip_prefix("MY-")).to_int() }
