// What's saved, exported and copied of a log.
import json
import test_tabs { BrowserTab, css, open_tab }
import ../cases/examples { Example }
import ../cases/ledgerline
import ../helpers/samples { short_log, sweep }
import ../rules/notebook { Notebook }
import ../rules/write_up { WriteUp }
import ../helpers/steps { choose, exported, fill_in, import_file, paste_over }

with test_tabs

const masked_sweep = sweep.replace("4031-7729-06", "••••-••••-••")

const log =
  "INFO login user=a.okafor password=hunter2\n{sweep}\nINFO mailed a.okafor@marlow.example"

const notice = "Some of the log was left out. Only its first trace is saved."

fn stored(tab: BrowserTab) -> List<WriteUp> {
  book = json.try_decode<Notebook>(tab.stored(:unsent, "write-ups") else "") else return []
  book.write_ups.values()
}

fn traces_of(write_ups: [WriteUp]) -> List<Text> { write_ups.map(it => copy it.trace.text) }

test "only the trace of a log or a JSON record is copied, shown, saved and exported" {
  tab = open_tab("/")
  tab.paste("Stack trace", each(log, "\{\"user\":\"a.okafor\",\"stack\":{json.encode("{sweep}")}}"))
  tab.click("Copy it for the tools group")
  expect tab.copied() == masked_sweep
  tab.click("Write it up")
  expect tab.is_visible(notice)
  expect tab.has_text(css(".saved-trace"), "••••-••••-••")
    and not tab.has_text(css(".saved-trace"), "okafor")
  fill_in(tab, "No sweep")
  tab.click("Save")
  expect traces_of(stored(tab)) == [masked_sweep] and tab.texts(css(".dial")) == ["100"]
  expect traces_of(exported(tab)) == [masked_sweep]
}

test "a log that's pasted into the form loses its other lines and its second trace" {
  tab = open_tab("/")
  tab.click("New write-up")
  fill_in(tab, "No tenor")
  python = Example.python.trace()
  tab.paste("Trace", "\n{python}\n\n")
  expect not tab.is_visible(notice)
  paste_over(tab, "Trace", "INFO started\n{python}\nINFO retrying\n{ledgerline.drafts[2].trace}")
  expect tab.is_visible(notice)
  tab.click("Save")
  expect traces_of(stored(tab)) == [python.replace("2027-01-07", "<time>")]
  tab.visit("/?case=MY-1")
  expect tab.texts(css(".cause strong")) == ["KeyError", "CurveError"]
}

test "a log that was imported or stored is only cut once it's edited and saved" {
  whole = log.replace(sweep, masked_sweep)
  file = `[{"title":"Odd","tool":"Loom","versions":["1"],"why":"","fix":"Wait","snippet":"","trace":LOG}]`
  tab = open_tab("/?view=library")
  import_file(tab, file.replace("LOG", json.encode(whole)))
  tab.reload()
  expect traces_of(exported(tab)) == [whole]
  tab.click("Odd")
  tab.click("Edit")
  expect tab.is_visible(notice) and traces_of(stored(tab)) == [whole]
  tab.click("Save")
  expect traces_of(stored(tab)) == [masked_sweep]
}

test "only the open trace of a log is copied, put in the form, saved and exported" {
  tab = open_tab("/")
  tab.paste("Stack trace", each(short_log, "{short_log}\n{samples.push}"))
  choose(tab, "SweepRule.target")
  tab.click("Copy it for the tools group")
  expect tab.copied() == masked_sweep
  tab.click(each("Write it up", "New write-up"))
  expect tab.value("Trace") == masked_sweep
  fill_in(tab, "No sweep")
  tab.click("Save")
  expect traces_of(stored(tab)) == [masked_sweep] and traces_of(exported(tab)) == [masked_sweep]
}

test "Logback's count of truncated frames is the last line that's saved" {
  trace = "{samples.schema_lock}\n    ... 12 frames truncated"
  tab = steps.search_for("{trace}\n{samples.info}")
  expect steps.fixes(tab) == ["KE-202 at 100"] and steps.save_open_trace(tab) == trace
}
