import json
import test_tabs { css, open_tab, role }
import ./cases/examples { Example }
import ./rules/accounts { Masked }
import ./rules/notebook { Notebook }
import ./rules/write_up { Draft, WriteUp }
import ./helpers/steps

with test_tabs

test "a trace's causes are separated, with their changing values masked" {
  tab = open_tab("/")
  tab.click("Java timeout")
  expect tab.texts(css(".causes strong"))
    == ["SQLTransientConnectionException", "StepFailedException"]
  expect tab.texts(css(".causes mark")) == ["number", "account", "time"]
  expect tab.texts(css(".legend li")) == ["17 frames", "7 telling", "7 noise", "3 repeated"]
}

test "Clear goes back to the first screen, ready for a paste" {
  tab = open_tab("/")
  tab.click("Deep recursion")
  expect tab.texts(css(".legend li")) == ["1,023 frames", "3 telling", "0 noise", "1,020 repeated"]
  tab.click("Clear")
  expect tab.value("Stack trace") == "" and tab.is_focused("Stack trace")
  expect tab.count(css(".causes")) == 0 and tab.is_disabled("Clear")
}

test "the calls under an overflow's loop are counted as noise, and don't lower its score" {
  tab = open_tab("/")
  under =
    "  at java.util.HashMap.hash(HashMap.java:338)\n  at java.util.HashMap.get(HashMap.java:556)"
  tab.paste("Stack trace", Example.overflow.trace().replace("Error\n", "Error\n{under}\n"))
  expect tab.texts(css(".legend li")) == ["1,025 frames", "3 telling", "2 noise", "1,020 repeated"]
  expect tab.texts(css(".dial")) == ["100"] and tab.texts(css(".times"))[0] == "×341"
}

test "a trace that's only searched for isn't stored, or put in the address" {
  tab = open_tab("/")
  tab.paste("Stack trace", Example.java.trace())
  tab.click("Ledgerline, 2 fixes")
  expect tab.stored(:unsent, "write-ups") is none and tab.address() == "/"
  tab.reload()
  expect tab.value("Stack trace") == ""
}

test "a dropped log is read, and a file that isn't text leaves it in place" {
  tab = open_tab("/")
  tab.add_file("job.log", "text/plain", "a.OddError: no\n\tat a.Job.run(Job.java:1)".bytes)
  tab.add_file("heap.bin", "application/octet-stream", [0xff, 0xfe, 0xff])
  tab.drop_files(css(".console"), ["job.log"])
  tab.drop_files(css(".console"), ["heap.bin"])
  expect tab.is_visible("That file couldn't be read as text.")
  expect tab.texts(css(".causes strong")) == ["OddError"]
}

test "the first screen counts each tool's write-ups, with one's own" {
  tab = open_tab("/")
  steps.write_up_example(tab, "No sweep")
  tab.click("Clear")
  expect tab.texts(css(".shelves h2"))
    == ["Ledgerline", "Keystone", "Riskgrid", "Tellerkit", "Postbag"]
  expect tab.texts(css(".shelves p"))[..3]
    == ["Java · 6 write-ups", "Java · 5 write-ups", "Python · 5 write-ups"]
}

test "every screen fits a phone" {
  tab = open_tab("/")
  tab.resize(360, 740)
  for button in [".NET render", "Show noise", "Something new", "Library"] {
    tab.click(button)
    expect not tab.overflows_horizontally(css("html"))
  }

  tab.click("New write-up")
  expect not tab.overflows_horizontally(css("dialog"))
}

test "random use doesn't break the page" {
  set_time_limit(120s)
  tab = open_tab("/")
  tab.click("Java timeout")
  tab.run_random_steps(60)
}

test "a log of nearly 2 MB is searched, even on one line, and a larger one is refused" {
  set_time_limit(120s)
  tab = open_tab("/")
  log = "02:14:07 [posté] row{each("\n", " ")}".repeat(90_000)
  tab.add_file("large.log", "text/plain", "{log}\n{Example.java.trace()}".bytes)
  tab.add_file("larger.log", "text/plain", "x".repeat(2_000_001).bytes)
  tab.drop_files(css(".console"), ["larger.log"])
  expect tab.is_visible("That file is over 2 MB. Paste just the trace from it.")
  tab.drop_files(css(".console"), ["large.log"])
  expect tab.texts(css(".dial")) == ["93", "54", "45"]
}

test "write-ups that can't be read don't vanish without a word" {
  tab = open_tab("/")
  steps.write_up_example(tab, "No sweep")
  expect tab.count(role(:alert)) == 0
  tab.store(:unsent, "write-ups", (tab.stored(:unsent, "write-ups") else "")[..40])
  tab.reload()
  expect tab.has_text(role(:alert), "couldn't be read")
}

type Work = nothing | searched | form_untouched | typed | discarded | saved | not_stored

test "leaving asks first just when something would be lost, and a link inside the page never does" {
  work = Work.all[each(0..Work.all.size)]
  tab = open_tab("/")
  tab.click("Library")
  tab.click(css("nav a", text: "Search"))
  tab.set_storage_full(work is :not_stored)
  if work is not :nothing { tab.click("Something new") }
  if work is not :nothing | :searched { tab.click("New write-up") }
  if work is :typed | :discarded | :saved | :not_stored { steps.fill_in(tab, "Odd") }
  if work is :saved | :not_stored { tab.click("Save") }
  if work is :discarded {
    tab.click("Cancel")
    tab.click("Discard")
  }

  tab.back()
  expect tab.address() == "/?view=library" and tab.browser_messages().is_empty()
  if work is :typed { expect tab.value("Title") == "Odd" }
  tab.reload()
  expect tab.browser_messages().size == if work is :typed | :not_stored { 1 } else { 0 }
}

test "a tool is listed once, whatever put its write-ups in storage" {
  spellings = [" keystone", "KEYSTONE", "Métier", "MÉTIER ", "Me\u{301}tier"]
  var book = Notebook()
  first = each(0..spellings.size)
  for at in 0..spellings.size {
    _ = book.add(WriteUp {
      ..Draft {}.masked(),
      tool: Masked(spellings[(first + at) % spellings.size]),
    })
  }

  tab = open_tab("/")
  tab.store(:unsent, "write-ups", json.encode(book))
  expect tab.texts(css(".shelves p"))[1] == "Java · 7 write-ups"
  expect tab.texts(css(".shelves p"))[5..] == ["3 write-ups"]
}

test "everything that has a tooltip can take the focus, on every screen" {
  tab = open_tab("/")
  for button in ["Java timeout", "Permalink", "Show noise", "Library", "New write-up"] {
    tab.click(button)
    expect tab.count(css("[data-tip]:not(button, a, input, [tabindex='0'])")) == 0
  }
}
