// Which trace is open, as someone steps through a crash or changes their write-ups.
import json
import test_tabs { BrowserTab, css, open_tab }
import ../cases/examples { Example }
import ../helpers/samples { deadlock, push, second_push, short_log, sweep }
import ../rules/write_up { Draft }
import ../helpers/steps { choose, fill_in, open_row, paste_over, rows, search_for }

with test_tabs

fn place(tab: BrowserTab) -> Text { tab.texts(css("#place")).join("") }

// It comes back to the search, whose text is as it was.
fn add_write_ups_for(tab: BrowserTab, traces: [Text]) {
  write_ups = List.filled_by(
    traces.size,
    at => Draft {
      title: "T{at}",
      tool: "Loom",
      versions: ["1"],
      fix: "Wait",
      trace: traces[at],
    }.masked(),
  )

  tab.click("Library")
  steps.import_file(tab, json.encode(write_ups))
  tab.click(css("nav a", text: "Search"))
}

test "Previous and Next step through a crash, and its trace stays open until the text changes" {
  tab = search_for(short_log)
  choose(tab, "Push.send")
  expect place(tab) == "1 of 2, at line 2" and tab.is_disabled("Previous")
  tab.click("Next")
  expect place(tab) == "2 of 2, at line 11" and tab.is_disabled("Next")
  expect tab.texts(css(".causes .message")) == ["Connect timed out"]
  tab.click("Copy it for the tools group")
  expect tab.copied() == second_push
  tab.click("Library")
  tab.click(css("nav a", text: "Search"))
  expect place(tab) == "2 of 2, at line 11" and open_row(tab) == "Push.send"
  tab.click("Previous")
  expect place(tab) == "1 of 2, at line 2"
  paste_over(tab, "Stack trace", "{short_log}\nINFO done")
  expect place(tab) == "1 of 1, at line 5" and open_row(tab) == "BalanceLock.take"
}

test "stepping keeps the facet and the chosen fix, even to a trace with other noise" {
  java = Example.java.trace()
  tab = search_for("{java}\n{java.replace("CglibAopProxy", "JdkProxy")}")
  tab.click("Ledgerline, 2 fixes")
  tab.click(css(".match", showing: "KE-102"))
  tab.click("Next")
  expect place(tab) == "2 of 2, at line 23" and tab.texts(css(".dial")) == ["93", "54"]
  expect tab.has_text(css("article hgroup"), "KE-102")
}

test "a change of text clears the facet if it opens another crash" {
  log = "{Example.java.trace()}\n{Example.java.trace().replace("MonthlyFees", "Interest")}"
  tab = search_for(log)
  tab.click("Keystone, 1 fix")
  paste_over(tab, "Stack trace", "{log}\nINFO done")
  expect tab.texts(css(".dial")) == ["45"]
  tab.click(css("tbody tr:nth-child(2) .row-link"))
  tab.click("Keystone, 1 fix")
  paste_over(tab, "Stack trace", log)
  expect place(tab) == "1 of 1, at line 23" and tab.texts(css(".dial")) == ["93", "54", "45"]
}

test "a write-up moves its crash up the list and back, and the same trace stays open" {
  tab = search_for(short_log)
  choose(tab, "SweepRule.target")
  tab.click("Write it up")
  fill_in(tab, "No sweep")
  paste_over(tab, "Tool", "Savings")
  tab.click("Save")
  expect rows(tab) == ["×1 at 14: MY-1 at 100", "×1 at 5: KE-103 at 100", "×2 at 2: No write-up"]
  expect open_row(tab) == "SweepRule.target" and tab.texts(css(".dial")) == ["100"]
  tab.click("Edit")
  paste_over(tab, "Title", "Renamed")
  tab.click("Save")
  expect tab.texts(css(".crashes .best small"))[0] == "Renamed"
  tab.click("Delete")
  expect rows(tab) == ["×1 at 5: KE-103 at 100", "×1 at 14: No write-up", "×2 at 2: No write-up"]
  expect open_row(tab) == "SweepRule.target" and tab.is_visible("Nobody has written this one up")
}

test "the trace that started open stays so, and shown, when ten others pass it" {
  tab = search_for("{samples.sweeps(11)}{push}")
  expect open_row(tab) == "Push.send"
  add_write_ups_for(tab, [sweep.replace("SweepRule", "Rule1")])
  expect rows(tab).size == 11 and rows(tab)[10] == "×1 at 34: No write-up"
  expect open_row(tab) == "Push.send" and tab.is_visible("Show 1 more")
}

test "the open row is in view when it has moved far down the whole list" {
  tab = search_for("{samples.sweeps(each(40, 2100))}{push}")
  tab.click(css(".crashes > button"))
  add_write_ups_for(tab, [sweep.replace("SweepRule", "Rule1")])
  (list, row) =
    (tab.bounding_box(css(".crashes .rows")), tab.bounding_box(css("tr [aria-current]")))
  expect open_row(tab) == "Push.send" and list.y < row.y < list.y + list.height
}

test "the same trace stays open when two crashes merge, and when another tab parts them" {
  tick = push.lines()[2]
  tab = search_for("{push.replace("\n{tick}", "")}\n{deadlock}\n{push}")
  tab.click(css("tbody tr:nth-child(2) .row-link"))
  expect place(tab) == "1 of 1, at line 8"

  // Once five of a tool's write-ups have that call, it's noise.
  add_write_ups_for(
    tab,
    List.filled_by(5, at => "a.JobError\n\tat a.Job{at}.run(J.java:1)\n{tick}"),
  )
  expect tab.is_visible("2 crashes in 3 traces") and place(tab) == "2 of 2, at line 8"
  open_tab("/?case=MY-1").click("Delete")
  expect tab.is_visible("3 crashes in 3 traces") and place(tab) == "1 of 1, at line 8"
}

test "the list and the stepper work by keyboard" {
  tab = search_for(short_log)
  tab.focus(css(".crashes .row-link", showing: "SweepRule"))
  tab.press("tab")
  tab.press(each("enter", "space"))
  expect open_row(tab) == "Push.send"
  tab.press("tab")
  expect tab.is_focused("Next")
  tab.press("enter")
  expect place(tab) == "2 of 2, at line 11" and tab.is_focused(css("#place"))
  tab.press("shift+tab")
  expect tab.is_focused("Previous")
}

test "the list fits a phone, even with long names" {
  tab = search_for("{short_log}\n{push.replace("Socket", "Socket".repeat(20))}")
  tab.resize(360, 740)
  choose(tab, "SweepRule.target")
  expect place(tab) == "1 of 1, at line 14"
  expect not tab.overflows_horizontally(css("html"))
    and not tab.overflows_horizontally(css(".crashes .rows"))
}

test "random use of a log doesn't break the page" {
  set_time_limit(120s)
  tab = open_tab("/")
  tab.click("A night's log")
  tab.run_random_steps(40)
}
