import ../cases/examples { Example }
import ../helpers/samples { push, short_log }

fn continued(draft: Draft, searched: Str = "") -> Draft {
  stored = json.encode(Unfinished(draft, none, searched))
  (json.try_decode<Unfinished>(stored) else panic("it was just written")).contents.draft()
}

test "each field comes back as it was left, with its spaces and its spelling" {
  draft = Draft {
    title: " Push times ",
    tool: "ledgerline ",
    versions: ["2.2", "2.1"],
    why: "Because\n\n",
    fix: "1. Raise it.\n2. ",
    snippet: "  push:\n    ",
    trace: each("", push, "a.OddError: no", "Ask Ann for it.\n\n  She has the log. "),
  }

  expect continued(draft) == draft
}

test "an account number is masked in every field, and in a note even if a color splits it" {
  it = "see 4031-7729"
  trace = each(it, "a.JobError: {it}", "see 4031-\u{1b}[0m7729")
  draft = Draft { title: it, tool: it, versions: [it], why: it, fix: it, snippet: it, trace }
  stored = json.encode(Unfinished(draft, none))
  expect stored.count("see ••••-••••") == 7 and not stored.contains("4031")
}

test "only the first trace of a log is kept" {
  record = "\{\"user\":\"a.okafor\",\"stack\":{json.encode("{push}")}}"
  expect continued(Draft { trace: each(short_log, record) }).trace == push
}

test "a log with no trace isn't kept from a search, but a note in its place is" {
  searched = "INFO password=hunter2\n\nINFO done"
  expect continued(Draft { trace: each(searched, "{searched}\n\nAsk Ann.") }, searched).trace == ""
  expect continued(Draft { trace: "Ask Ann.\n\nOr Bo." }, searched).trace == "Ask Ann.\n\nOr Bo."
}

test "a note isn't cut for naming an error or a place" {
  line =
    each("a.OddError: no", "It's in Marlow.Metrics", "It fails at app.js:12:5", "Caused by: Ann")
  note = "Ask Ann.\n{line}\nOr Bo."
  expect continued(continued(Draft { trace: note })).trace == note
}

test "finishing later saves the same write-up as saving at once" {
  trace = Example.all[each(0..Example.all.size)].trace()
  draft = Draft { title: " For 40317729 ", versions: ["2.1"], fix: "Wait.\n", trace }
  expect continued(continued(draft)).masked() == draft.masked()
}

expect Unfinished(Draft { title: " " }, none).title() == "Untitled"
