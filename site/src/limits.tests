// Holds README.md's limits to what the page does today. Mending one changes both.
import json
import test_tabs { css, open_tab, role }
import ./helpers/printing { prefixed, python_joint }
import ./helpers/samples { info, push, push_and_lock, schema_lock, sweep, unauthorized }
import ./helpers/steps { error_names, fixes, paste_over, rows, save_open_trace, search_for }
import ./rules/notebook { Notebook }
import ./rules/write_up { Draft }

with test_tabs

// `schema_lock`, with more lines after its first `count`.
fn lock_with(more: Str, count: Int) -> Text {
  lines = schema_lock.lines()
  (lines[..count] + [more] + lines[count..]).join("\n")
}

test "grep's prefix may touch an error's name, unless it has a line number" {
  tab = search_for(prefixed(push_and_lock, "app.log:"))
  expect rows(tab) == ["×1 at 5: KE-202 at 100", "×1 at 1: No write-up"]
  expect tab.texts(css(".crashes .kind")) == ["LockException", "SocketTimeoutException"]

  lines = push_and_lock.lines()
  numbered = search_for(List.filled_by(8, at => "app.log:{at + 1}:{lines[at]}").join("\n"))
  expect rows(numbered) == [] and error_names(numbered) == ["Unnamed error"]
  expect fixes(numbered) == ["KE-202 at 60"]
}

test "a log's line is taken for a frame if no plain word comes before its 'at'" {
  text = lock_with("WARN [config] at application.yml:12:5", 4)
  tab = search_for(text)
  expect fixes(tab) == ["KE-202 at 86"] and save_open_trace(tab) == text
}

test "a log's line that could be an error's parts the trace that it's in" {
  tab = search_for(lock_with("INFO Status: ok", 2))
  expect rows(tab) == ["×1 at 1: KE-202 at 75", "×1 at 3: KE-202 at 47"]
}

test "a message's last line is taken for the error's if a plain line comes before it" {
  joined = lock_with("Status: 500", 1)
  parted = lock_with("while it waited\nStatus: 500", 1)
  (text, name, fix, saved) = each(
    (joined, "LockException", "KE-202 at 100", joined),
    (parted, "Status", "KE-202 at 75", parted.lines()[2..].join("\n")),
  )
  tab = search_for(text)
  expect error_names(tab) == [name] and fixes(tab) == [fix] and save_open_trace(tab) == saved
}

const key_error =
  "Traceback (most recent call last):\n  File \"a.py\", line 3, in load\nKeyError: 0"

test "a prefix that touches an error's name loses it in Python, or if its message goes on" {
  text = each(key_error, lock_with("while it waited", 1))
  expect error_names(search_for(prefixed(text, "app.log:"))) == ["Unnamed error"]
}

test "traces run together if each line is in a record of Docker's" {
  records = push_and_lock.lines().map(line => "\{\"log\":{json.encode("{line}\n")}}")
  tab = search_for(records.join("\n"))
  expect error_names(tab) == ["Unnamed error"] and fixes(tab) == ["KE-202 at 60"]
  expect save_open_trace(tab).contains(info)
}

test "what a runtime prints in place of a cause is taken for the root error" {
  (text, root, best) = each(
    ("{unauthorized} \{\n  [cause]: undefined\n}", "undefined", "KE-402 at 75"),
    ("{schema_lock}\nCaused by: [CIRCULAR REFERENCE: a.LockError]", "[CIRCULAR", "KE-202 at 75"),
  )
  tab = search_for(text)
  expect error_names(tab)[0] == root and fixes(tab)[0] == best
}

test "a Python trace is dropped if it follows another with no blank lines, and has an unraised cause" {
  log = "{key_error}\na.StaleError: no\n{python_joint.trim()}\n{key_error}"
  tab = search_for(log)
  expect rows(tab) == [] and tab.count(css(".causes .warning")) == 1
  paste_over(tab, "Stack trace", "{push}\n{log}")
  expect tab.is_visible("2 crashes in 2 traces") and tab.count(css(".causes .warning")) == 0
}

test "rsyslog's tabs, pino's causes and Lambda's lists aren't read as they're meant" {
  tab = search_for(schema_lock.replace("    ", "#011"))
  expect tab.is_visible("There are no calls in that")
  paste_over(tab, "Stack trace", "Error: no\n    at run (/a.js:1:2)\ncaused by: {unauthorized}")
  expect tab.is_visible("2 crashes in 2 traces")
  stack = unauthorized.lines().map(line => "{line}")
  paste_over(tab, "Stack trace", "\{\"stack\":{json.encode(stack)}}")
  expect error_names(tab) == ["Unnamed error"] and fixes(tab) == ["KE-402 at 100", "KE-403 at 60"]
}

test "two of Node 14's crashes match on its plumbing alone" {
  loader = "    at Module.load (internal/modules/cjs/loader.js:950:32)"
  tab = search_for("TypeError: no\n    at fees (/app/fees.js:3:9)\n{loader}")
  steps.write_up(tab, "Fees")
  paste_over(tab, "Stack trace", "TypeError: no\n    at mail (/app/mail.js:3:9)\n{loader}")
  expect fixes(tab) == ["MY-1 at 39"]
}

test "a tool's fifth write-up can make its other four all noise" {
  five = [push, push, push, push, sweep].map(trace => Draft { tool: "Beacon", trace }.masked())
  var book = Notebook()
  tab = search_for(push)
  for saved in five {
    expect fixes(tab).size == book.write_ups.size
    _ = book.add(saved)
    tab.store(:unsent, "write-ups", json.encode(book))
  }

  expect tab.is_visible("That trace is all noise")
}

test "two tabs that continue one unfinished write-up add it twice" {
  (one, other) = (search_for(push), open_tab("/"))
  one.click("Write it up")
  steps.fill_in(one, "Odd")
  one.click("Finish later")
  for button in ["Continue", "Save"] {
    for tab in [one, other] { tab.click(button) }
  }

  expect fixes(one) == ["MY-1 at 100", "MY-2 at 100"]
}

test "importing an export brings back the old version of a write-up that's been edited since" {
  tab = search_for(push)
  steps.write_up(tab, "Old")
  file = steps.export_file(tab)
  tab.click("Old")
  tab.click("Edit")
  paste_over(tab, "Title", "New")
  tab.click("Save")
  tab.click("Library")
  steps.import_file(tab, file)
  expect steps.exported(tab).map(it => copy it.title.text) == ["New", "Old"]
}

test "a save ends the warning about unreadable write-ups, and a damaged unfinished one has none" {
  tab = search_for(push)
  for key in ["write-ups", "unfinished"] { tab.store(:unsent, key, "\{") }
  expect tab.texts(role(:alert)).map(alert => alert.contains("couldn't be read")) == [true]
  expect tab.count(css(".unfinished")) == 0
  steps.write_up(tab, "Odd")
  expect tab.count(role(:alert)) == 0
}

test "Enter adds the version that's offered, and not the one that was typed" {
  tab = search_for(push)
  tab.click("Write it up")
  tab.paste("Tool", "Keystone")
  tab.type("Versions", "2.1")
  tab.press("enter")
  expect tab.is_visible("Remove: 2.10") and not tab.is_visible("Remove: 2.1")
}
