import ./write_up { Draft }

fn titled(title: Str) -> WriteUp { Draft { title }.masked() }

test "a removed write-up keeps its number, and comes back in its place" {
  var book = Notebook()
  for title in ["a", "b", "c"] { _ = book.add(titled(title)) }
  first = book.remove(1) else panic("it was added")
  _ = book.remove(3)
  _ = book.add(titled("d"))
  book.restore(1, first)
  expect book.cases().map(case => "{case.id} {case.title()}") == ["MY-1 a", "MY-2 b", "MY-4 d"]
}

test "an account number is masked in every field that's stored" {
  it = "see 40317729"
  trace = "a.JobError: {it}"
  var book = Notebook()
  _ = book.add(
    Draft { title: it, tool: it, versions: [it], why: it, fix: it, snippet: it, trace }.masked()
  )
  stored = json.encode(book)
  expect stored.count("see ••••••••") == 7 and not stored.contains("4031")
  expect json.try_decode<Notebook>(stored) == book
}

test "a notebook that was stored when less was masked is still read, and is masked now" {
  var book = Notebook()
  _ = book.add(titled("see ACCOUNT"))
  stored = json.encode(book).replace("ACCOUNT", "4031%207729")
  expect json.try_decode<Notebook>(stored)?.write_ups.get(1) == titled("see ••••%20••••")
}
