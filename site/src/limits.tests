// Holds README.md's limits to what the page does today. Mending one changes both.
import test_tabs { css }
import ./helpers/printing { prefixed }
import ./helpers/samples { push_and_lock, schema_lock }
import ./helpers/steps { error_names, fixes, rows, save_open_trace, search_for }

with test_tabs

// `schema_lock`, with more lines after its first `count`.
fn lock_with(more: Str, count: Int) -> Text {
  lines = schema_lock.lines()
  (lines[..count] + [more] + lines[count..]).join("\n")
}

test "grep's prefix may touch an error's name, unless it has a line number" {
  tab = search_for(prefixed(push_and_lock, "app.log:"))
  expect rows(tab) == ["×1 at 5: KE-202 at 100", "×1 at 1: No write-up"]
  expect tab.texts(css(".crashes .kind")) == ["LockException", "SocketTimeoutException"]

  lines = push_and_lock.lines()
  numbered = search_for(List.filled_by(8, at => "app.log:{at + 1}:{lines[at]}").join("\n"))
  expect rows(numbered) == [] and error_names(numbered) == ["Unnamed error"]
  expect fixes(numbered) == ["KE-202 at 60"]
}

test "a log's line is taken for a frame if no plain word comes before its 'at'" {
  text = lock_with("WARN [config] at application.yml:12:5", 4)
  tab = search_for(text)
  expect fixes(tab) == ["KE-202 at 86"] and save_open_trace(tab) == text
}

test "a log's line that could be an error's parts the trace that it's in" {
  tab = search_for(lock_with("INFO Status: ok", 2))
  expect rows(tab) == ["×1 at 1: KE-202 at 75", "×1 at 3: KE-202 at 47"]
}

test "a message's last line is taken for the error's if a plain line comes before it" {
  joined = lock_with("Status: 500", 1)
  parted = lock_with("while it waited\nStatus: 500", 1)
  (text, name, fix, saved) = each(
    (joined, "LockException", "KE-202 at 100", joined),
    (parted, "Status", "KE-202 at 75", parted.lines()[2..].join("\n")),
  )
  tab = search_for(text)
  expect error_names(tab) == [name] and fixes(tab) == [fix] and save_open_trace(tab) == saved
}
