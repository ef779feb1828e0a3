import test_tabs { css, open_tab, role }
import ../helpers/samples
import ../helpers/steps { fill_in, paste_over }

with test_tabs

test "a new crash is written up, masked, and then found" {
  tab = open_tab("/")
  tab.click("Something new")
  tab.click("Write it up")
  fill_in(tab, "No sweep for 7741-0358")
  expect tab.texts(css(".saved-as")) == ["Saved as: No sweep for ••••-••••", "Saved as: Ledgerline"]
  tab.click("Save")
  expect tab.texts(css(".dial")) == ["100"] and tab.is_visible("Saved MY-1 in this browser.")

  stored = tab.stored(:unsent, "write-ups") else ""
  expect stored.contains("Account •••••••• has") and not stored.contains("7741")
  tab.reload()
  expect tab.value("Stack trace") == ""
  tab.click("Something new")
  expect tab.texts(css("article hgroup > *")) == ["No sweep for ••••-••••", "MY-1 · Ledgerline 5.1"]
}

test "a new tool is announced, and its write-up comes after the page's own in a tie" {
  tab = steps.search_for(samples.schema_lock)
  tab.click("New write-up")
  tab.type("Tool", "Beacon")
  expect tab.is_visible("That will be a new tool.")
  tab.paste("Title", "Mine")
  tab.type("Versions", "1")
  tab.paste("The fix", "Wait.")
  tab.click("Save")
  expect steps.fixes(tab) == ["KE-202 at 100", "MY-1 at 100"]
  expect tab.texts(css(".match strong"))[1] == "Mine"
  expect tab.has_text(css("article hgroup"), "KE-202")
}

test "a half-filled form says what's missing, and saves nothing" {
  tab = open_tab("/?view=library")
  tab.click("New write-up")
  tab.paste("Title", "Odd")
  tab.click("Save")
  expect tab.texts(css("form .danger")) == [
    "Name the tool.",
    "Add a version that it happens in.",
    "Say how to fix it.",
    "Paste a stack trace that has calls in it.",
  ]
  expect tab.is_focused(css("#tool")) and tab.stored(:unsent, "write-ups") is none
}

test "Escape asks before it throws typing away" {
  tab = open_tab("/")
  tab.click("New write-up")
  tab.paste("Title", "Odd")
  tab.press("escape")
  tab.click("Keep editing")
  expect tab.value("Title") == "Odd"
  tab.click("Cancel")
  tab.click("Discard")
  tab.click("New write-up")
  expect tab.value("Title") == ""
  tab.click("Cancel")
  expect tab.count(css("dialog")) == 0
}

test "a write-up that can't be stored isn't called saved, and isn't lost from the page" {
  tab = open_tab("/")
  tab.set_storage_full(true)
  tab.click("Something new")
  steps.write_up(tab, "No sweep")
  expect not tab.is_visible("Saved MY-1 in this browser.") and tab.count(role(:alert)) > 0
  expect tab.texts(css(".match strong")) == ["No sweep"]
}

test "a reload asks before it throws typing away" {
  tab = open_tab("/")
  tab.click("New write-up")
  fill_in(tab, "Odd")
  tab.reload()
  expect tab.browser_messages() == ["Leave site?"]
}

test "typing isn't slowed by a large log in the form" {
  set_time_limit(60s)
  tab = open_tab("/")
  log = "02:14:07 posted a row to 4031-7729-0611 {"x".repeat(900)}\n".repeat(2000)
  steps.drop_log(tab, "{log}a.OddError: no\n\tat a.Job.run(Job.java:1)")
  tab.click("Write it up")
  tab.click("Save")
  tab.type("The fix", "Wait. ".repeat(50))
  expect tab.value("The fix") == "Wait. ".repeat(50)
}
