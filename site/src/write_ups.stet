// The library that the page searches.
import ./cases/shelf
import ./rules/library { Library }

pub live all = Library(shelf.known_cases())
