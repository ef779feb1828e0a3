// Uses every screen with as many write-ups as a browser can store.
import json
import test_tabs { css, open_tab }
import ./rules/write_up { Draft }
import ./steps

with test_tabs

fn draft(number: Int) -> Draft {
  own = List.filled_by(15, depth => "\tat marlow.Job{number}.step{depth}(Job.java:1)\n")
  shared = List.filled_by(25, depth => "\tat frame.Filter{(number + depth) % 60}.run(F.java:1)\n")
  trace = "a.JobException: no\n{own.join("")}{shared.join("")}"
  Draft { title: "T{number}", tool: "Tool {number % 12}", versions: ["1"], fix: "Wait", trace }
}

test "2,500 write-ups are imported, searched, edited, deleted and loaded again" {
  set_time_limit(180s)
  tab = open_tab("/?view=library")
  file = json.encode(List.filled_by(2500, number => draft(number).masked()))
  tab.add_file("theirs.json", "application/json", file.bytes)
  tab.type(css("input[type=file]"), "theirs.json")
  tab.visit("/")
  tab.paste("Stack trace", draft(7).trace.replace("step9", "unknown"))
  expect tab.texts(css(".match strong")) == ["T7"]
  tab.click("Edit")
  steps.paste_over(tab, "Title", "Seventh")
  tab.click("Save")
  tab.click("Delete")
  tab.click("Undo")
  expect tab.texts(css(".match strong")) == ["Seventh"]
}
