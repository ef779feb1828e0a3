// Uses the page with as many write-ups as a browser can store, and with the longest logs.
import json
import test_tabs { BrowserTab, css, open_tab }
import ./helpers/samples
import ./rules/write_up { Draft }
import ./helpers/steps { open_row, rows }

with test_tabs

fn draft(number: Int) -> Draft {
  own = List.filled_by(15, depth => "\tat marlow.Job{number}.step{depth}(Job.java:1)\n")
  shared = List.filled_by(25, depth => "\tat frame.Filter{(number + depth) % 60}.run(F.java:1)\n")
  trace = "a.JobException: no\n{own.join("")}{shared.join("")}"
  Draft { title: "T{number}", tool: "Tool {number % 12}", versions: ["1"], fix: "Wait", trace }
}

test "2,500 write-ups are imported, searched, edited, deleted and loaded again" {
  set_time_limit(180s)
  tab = open_tab("/?view=library")
  steps.import_file(tab, json.encode(List.filled_by(2500, number => draft(number).masked())))
  tab.visit("/")
  tab.paste("Stack trace", draft(7).trace.replace("step9", "unknown"))
  expect tab.texts(css(".match strong")) == ["T7"]
  tab.click("Edit")
  steps.paste_over(tab, "Title", "Seventh")
  tab.click("Save")
  tab.click("Delete")
  tab.click("Undo")
  expect tab.texts(css(".match strong")) == ["Seventh"]
}

fn open_log(log: Str) -> BrowserTab {
  tab = open_tab("/")
  steps.drop_log(tab, log)
  tab
}

test "none of 11,001 traces is skipped" {
  set_time_limit(180s)
  tab = open_log(samples.long_log())
  expect tab.texts(css(".crashes h2")) == ["1,002 crashes in 11,001 traces"]
  expect rows(tab).size == 10 and rows(tab)[0] == "×1 at 30,001: KE-103 at 100"
  expect tab.texts(css(".crashes .call"))[1] == "Rule1000.target"
  tab.click("Show 992 more")
  expect rows(tab).size == 1002 and rows(tab)[1001] == "×10,000 at 1: No write-up"
}

test "the last of more crashes than are drawn at once can be scrolled to and opened" {
  set_time_limit(180s)
  tab = open_log(samples.sweeps(2100))
  tab.click("Show 2,090 more")
  for _ in 0..3 { tab.scroll_by(css(".crashes .rows"), 0.0, 1_000_000.0) }

  tab.click(css(".crashes .row-link", showing: "Rule1.target"))
  expect open_row(tab) == "Rule1.target" and tab.texts(css("#place")) == ["1 of 1, at line 1"]
}

test "a trace or a note of nearly 2 MB is kept for later, and comes back whole" {
  set_time_limit(180s)
  line = each("\tat a.Job.run(Job.java:1) {"x".repeat(900)}", "note {"x".repeat(900)}")
  text = "{line}\n".repeat(2000) + line
  tab = open_tab("/?view=library")
  tab.click("New write-up")
  tab.paste("Trace", text)
  tab.click("Finish later")
  tab.reload()
  tab.click("Continue")
  expect tab.value("Trace") == text
}
