import test_tabs { BrowserTab, css, open_tab, role }
import ../helpers/samples { push, short_log }
import ../rules/write_up { WriteUp }
import ../helpers/steps { exported, fill_in, paste_over, rows }

with test_tabs

const metrics = "Unfinished: Metrics push times out"
const question = "Replace the unfinished write-up?"
const two_lines = "Raise the timeout.\nThen restart."

const labels = [
  "Title",
  "Tool",
  "Why it happens (optional)",
  "The fix",
  "Command or setting (optional)",
  "Trace",
]

fn bar(tab: BrowserTab) -> List<Text> { tab.texts(css(".unfinished p")) }

fn fields(tab: BrowserTab) -> List<Text> { labels.map(label => tab.value(label)) }

fn has_no_dialog(tab: BrowserTab) -> Bool { tab.count(css("dialog")) == 0 }

// Each write-up's title and fix.
fn fixes_of(write_ups: [WriteUp]) -> List<Text> {
  write_ups.map(it => "{it.title.text}: {it.fix.text}")
}

fn keep_push() -> BrowserTab {
  tab = steps.search_for(push)
  tab.click("Write it up")
  tab.type("Title", "Metrics push times out")
  tab.click("Finish later")
  tab
}

fn add_the_rest(tab: BrowserTab) {
  tab.paste("Tool", "Beacon")
  tab.type("Versions", "2.1,2.2")
  tab.paste("The fix", two_lines)
}

fn save_push() -> BrowserTab {
  tab = keep_push()
  tab.click("Continue")
  add_the_rest(tab)
  tab.click("Save")
  tab
}

test "an unfinished write-up is on every screen, changes none, and outlasts a reload" {
  tab = keep_push()
  expect has_no_dialog(tab) and bar(tab) == [metrics]
  expect tab.is_visible("Nobody has written this one up")
  tab.click("Library")
  expect bar(tab) == [metrics] and tab.count(css("tbody .row-link")) == 25
  expect tab.is_disabled("Export mine") and tab.stored(:unsent, "write-ups") is none
  tab.visit("/?case=KE-103")
  expect bar(tab) == [metrics]
  tab.reload()
  expect tab.browser_messages().is_empty()
  tab.click("Continue")
  expect fields(tab) == ["Metrics push times out", "", "", "", "", push]
}

test "an unfinished write-up is no crash's fix, even if it's complete" {
  tab = keep_push()
  paste_over(tab, "Stack trace", short_log)
  before = rows(tab)
  tab.click("Continue")
  add_the_rest(tab)
  tab.click("Finish later")
  expect rows(tab) == before and before.has("×2 at 2: No write-up")
  tab.click("Continue")
  tab.click("Save")
  expect rows(tab).has("×2 at 2: MY-1 at 100")
}

test "it's continued, kept again without a question, and saved" {
  tab = keep_push()
  tab.click("Continue")
  add_the_rest(tab)
  tab.click("Finish later")
  expect has_no_dialog(tab)
  tab.reload()
  tab.click("Continue")
  expect fields(tab) == ["Metrics push times out", "Beacon", "", two_lines, "", push]
  expect tab.is_visible("2.1") and tab.is_visible("2.2")
  tab.click("Save")
  expect bar(tab).is_empty()
  tab.reload()
  tab.paste("Stack trace", push)
  expect tab.texts(css("article hgroup > *"))
    == ["Metrics push times out", "MY-1 · Beacon 2.1, 2.2"]
  expect tab.texts(css(".dial")) == ["100"] and bar(tab).is_empty()
}

test "Cancel leaves what was kept, and Discard asks first" {
  tab = keep_push()
  tab.click("Continue")
  paste_over(tab, "Title", "Other")
  tab.click("Cancel")
  tab.click(css("dialog button", text: "Discard"))
  expect has_no_dialog(tab) and bar(tab) == [metrics]
  tab.click("Discard")
  tab.click("Keep it")
  expect bar(tab) == [metrics]
  tab.click("Discard")
  tab.click(css("dialog button", text: "Discard"))
  expect bar(tab).is_empty() and tab.stored(:unsent, "unfinished") is none
  tab.reload()
  expect bar(tab).is_empty()
}

test "another form asks before it takes its place" {
  tab = keep_push()
  tab.click("Continue")
  tab.click("Cancel")
  tab.click("Library")
  tab.click("New write-up")
  expect tab.is_disabled("Finish later")
  tab.type("The fix", "Wait")
  tab.click("Finish later")
  expect tab.is_visible(question)
  tab.click("Keep editing")
  expect tab.value("The fix") == "Wait" and bar(tab) == [metrics]
  tab.click("Finish later")
  tab.click("Replace")
  expect has_no_dialog(tab) and bar(tab) == ["Unfinished: Untitled"]
  tab.click("Continue")
  expect fields(tab) == ["", "", "", "Wait", "", ""]
}

test "any one field is enough to keep, and spaces aren't" {
  set_time_limit(120s)
  label = labels[each(0..labels.size)]
  tab = open_tab("/")
  tab.click("New write-up")
  tab.paste(label, " ")
  expect tab.is_disabled("Finish later")
  paste_over(tab, label, " Ask Ann ")
  tab.click("Finish later")
  tab.reload()
  tab.click("Continue")
  expect fields(tab) == labels.map(other => copy if other == label { " Ask Ann " } else { "" })
}

test "saving another form leaves it alone, and it takes the next number" {
  tab = keep_push()
  tab.click("Continue")
  tab.click("Cancel")
  steps.write_up_example(tab, "No sweep")
  expect tab.is_visible("Saved MY-1 in this browser.") and bar(tab) == [metrics]
  expect fixes_of(exported(tab)) == ["No sweep: Set a target."]
  tab.click("Continue")
  add_the_rest(tab)
  tab.click("Save")
  expect tab.is_visible("Saved MY-2 in this browser.") and bar(tab).is_empty()
}

test "an unfinished edit changes its write-up only when it's saved" {
  tab = keep_edit()
  expect tab.has_text(css(".advice"), "Then restart.")
  expect fixes_of(exported(tab)) == ["Metrics push times out: {two_lines}"]
  tab.reload()
  tab.click("Continue")
  expect tab.texts(css("#editor-title")) == ["Edit MY-1"]
  tab.click("Save")
  expect tab.is_visible("Saved MY-1 in this browser.") and bar(tab).is_empty()
  expect fixes_of(exported(tab)) == ["Metrics push times out: Retry."]
}

test "what's kept is masked, and has nothing of a log but one trace" {
  (log, trace) = each(
    ("INFO user=a.okafor\n{push}", push),
    (short_log, samples.deadlock),
    ("INFO user=a.okafor", ""),
  )
  tab = open_tab("/")
  tab.paste("Stack trace", log)
  tab.click("New write-up")
  fill_in(tab, "For 7741-0358")
  tab.click("Finish later")
  stored = tab.stored(:unsent, "unfinished") else ""
  expect stored.contains("For ••••-••••")
    and not stored.contains("7741")
    and not stored.contains("okafor")
  tab.click("Continue")
  expect bar(tab) == ["Unfinished: For ••••-••••"] and tab.value("Trace") == trace
}

const notice = "There's no trace in this. “Finish later” keeps all of it, with its numbers masked."

test "a note that names an error is kept whole, but a search's error is kept alone" {
  middle = each("It starts somewhere in Marlow.Metrics", "She says it's a SocketTimeoutException")
  note = "Get the trace from Ann tomorrow.\n{middle}\nIt's for account 4031 7729."
  tab = open_tab("/")
  tab.click("New write-up")
  tab.paste("Trace", note)
  expect tab.is_visible(notice)
  tab.click("Finish later")
  tab.reload()
  tab.click("Continue")
  expect tab.value("Trace") == note.replace("4031 7729", "•••• ••••")
  tab.click("Cancel")

  error = "java.net.SocketTimeoutException: Read timed out"
  tab.paste("Stack trace", "{error}\n{samples.info}")
  tab.click("New write-up")
  expect not tab.is_visible(notice)
  tab.click("Finish later")
  tab.click("Replace")
  expect not (tab.stored(:unsent, "unfinished") else "okafor").contains("okafor")
  tab.click("Continue")
  expect tab.value("Trace") == error
}

test "a continued note can't be saved, and is still kept whole after that" {
  note = "Ask Ann.\nIt is a SocketTimeoutException"
  tab = open_tab("/?view=library")
  tab.click("New write-up")
  fill_in(tab, "Odd")
  tab.paste("Trace", note)
  for button in ["Finish later", "Continue", "Save"] { tab.click(button) }
  expect tab.texts(css("form .danger")) == ["Paste a stack trace that has calls in it."]
  tab.click("Finish later")
  expect has_no_dialog(tab)
  tab.reload()
  tab.click("Continue")
  expect tab.value("Trace") == note
}

test "the form says when it would keep all of the trace's field" {
  tab = open_tab("/")
  tab.paste("Stack trace", "INFO started")
  tab.click("New write-up")
  expect not tab.is_visible(notice)
  paste_over(tab, "Trace", "Ask Ann")
  expect tab.is_visible(notice)
}

test "if the browser won't store it, the form stays open, and so does what was kept before" {
  tab = keep_push()
  tab.click("Continue")
  paste_over(tab, "Title", "Other")
  tab.set_storage_full(true)
  tab.click("Finish later")
  expect tab.has_text(css("form [role=alert]"), "wouldn't store it")
  expect tab.value("Title") == "Other" and bar(tab) == [metrics]
  tab.set_storage_full(false)
  tab.click("Finish later")
  expect has_no_dialog(tab) and bar(tab) == ["Unfinished: Other"] and tab.count(role(:alert)) == 0
}

test "it can be discarded while the browser's storage is full" {
  tab = keep_push()
  tab.set_storage_full(true)
  tab.click("Discard")
  tab.click(css("dialog button", text: "Discard"))
  expect bar(tab).is_empty()
  tab.reload()
  expect bar(tab).is_empty()
}

fn keep_as(tab: BrowserTab, title: Str) {
  tab.click("Continue")
  paste_over(tab, "Title", title)
  tab.click("Finish later")
}

test "a yes doesn't discard what another tab has kept since the question" {
  (one, other) = (keep_push(), open_tab("/"))
  one.click("Discard")
  keep_as(other, "Newer")
  one.click(css("dialog button", text: "Discard"))
  expect one.is_visible("It was changed in another tab, so it wasn't discarded.")
  expect bar(one) == ["Unfinished: Newer"] and bar(other) == bar(one)
}

test "a continued form asks about each one that another tab keeps meanwhile" {
  (one, other) = (keep_push(), open_tab("/"))
  one.click("Continue")
  keep_as(other, "Newer")
  one.click("Finish later")
  expect one.is_visible("Only one can be kept, so “Newer” would be discarded.")
  keep_as(other, "Newest")
  one.click("Replace")
  expect one.is_visible("Only one can be kept, so “Newest” would be discarded.")
  one.click("Replace")
  expect has_no_dialog(one) and bar(other) == [metrics]
}

test "saving a continued form leaves what another tab has kept since" {
  (one, other) = (keep_push(), open_tab("/"))
  one.click("Continue")
  keep_as(other, "Newer")
  add_the_rest(one)
  one.click("Save")
  expect one.is_visible("Saved MY-1 in this browser.") and bar(one) == ["Unfinished: Newer"]
}

test "a continued form is kept without a question if another tab has discarded it" {
  (one, other) = (keep_push(), open_tab("/"))
  one.click("Continue")
  other.click("Discard")
  other.click(css("dialog button", text: "Discard"))
  one.click("Finish later")
  expect has_no_dialog(one) and bar(other) == [metrics]
}

test "it stays until the browser has stored the write-up, which is only added once" {
  then = each("reload", "save it again", "save another")
  tab = keep_push()
  tab.click("Continue")
  add_the_rest(tab)
  tab.set_storage_full(true)
  tab.click("Save")
  expect bar(tab) == [metrics] and not tab.is_visible("Saved MY-1 in this browser.")
  tab.set_storage_full(false)
  saved = "Metrics push times out: {two_lines}"
  match then {
    "reload" => {
      tab.reload()
      expect bar(tab) == [metrics]
    }
    "save it again" => {
      tab.click("Continue")
      tab.click("Save")
      tab.reload()
      expect bar(tab).is_empty() and fixes_of(exported(tab)) == [saved]
    }
    else => {
      steps.write_up_example(tab, "No sweep")
      tab.reload()
      expect bar(tab).is_empty() and fixes_of(exported(tab)) == [saved, "No sweep: Set a target."]
    }
  }
}

fn keep_edit() -> BrowserTab {
  tab = save_push()
  tab.click("Edit")
  paste_over(tab, "The fix", "Retry.")
  tab.click("Finish later")
  tab
}

test "an unfinished edit doesn't erase one that was saved since" {
  tab = keep_edit()
  tab.click("Edit")
  paste_over(tab, "The fix", "Wait.")
  tab.click("Finish later")
  expect tab.is_visible(question)
  tab.click("Keep editing")
  tab.click("Save")
  tab.reload()
  tab.click("Continue")
  tab.click("Save")
  expect tab.is_visible("MY-1 was changed after this edit began, so this was saved as MY-2.")
  expect fixes_of(exported(tab))
    == ["Metrics push times out: Wait.", "Metrics push times out: Retry."]
}

test "an unfinished edit outlasts its write-up, and brings it back" {
  tab = keep_edit()
  tab.click("Delete")
  tab.reload()
  tab.click("Continue")
  tab.click("Save")
  expect tab.is_visible("Saved MY-1 in this browser.")
  expect fixes_of(exported(tab)) == ["Metrics push times out: Retry."]
}

test "a version that's still being typed is enough to keep" {
  tab = open_tab("/")
  tab.click("New write-up")
  tab.type("Versions", "2.0")
  tab.press("enter")
  tab.click("Remove: 2.0")
  expect tab.is_disabled("Finish later")
  tab.type("Versions", "2.1")
  tab.click("Finish later")
  tab.click("Continue")
  expect tab.is_visible("2.1")
}

// Presses Tab until the button has the focus, and then Enter.
fn choose_by_keys(tab: BrowserTab, label: Str) {
  for _ in 0..30 {
    if tab.texts(css("button:focus")) == [label] { return tab.press("enter") }
    tab.press("tab")
  }

  panic("Tab never reached {label}")
}

test "it's kept, continued, and saved or discarded by keyboard, and the focus isn't lost" {
  tab = open_tab("/?view=library")
  choose_by_keys(tab, "New write-up")
  tab.paste("Trace", push)
  tab.press("shift+tab")
  expect tab.is_focused("Command or setting (optional)")
  fill_in(tab, "Odd")
  choose_by_keys(tab, "Finish later")
  expect bar(tab) == ["Unfinished: Odd"] and tab.is_focused("New write-up")
  choose_by_keys(tab, "Continue")
  expect tab.is_focused("Title") and tab.value("Trace") == push
  if each(true, false) {
    tab.press("enter")
    expect tab.is_visible("Saved MY-1 in this browser.")
  } else {
    tab.press("escape")
    expect tab.is_focused("Continue")
    choose_by_keys(tab, "Discard")
    choose_by_keys(tab, "Discard")
  }

  expect bar(tab).is_empty() and tab.is_focused(css(".reminder"))
}

test "a long title leaves every button in reach on a phone" {
  title = each("timeout ".repeat(20).trim(), "timeout".repeat(20))
  tab = open_tab("/")
  tab.resize(390, 800)
  tab.click("New write-up")
  tab.paste("Title", title)
  for (label, others) in [
    ("Finish later", ["Cancel", "Save"]),
    ("Discard", ["Continue", "Library"]),
  ] {
    for other in others[..] + [label] {
      tab.focus(other)
      box = tab.bounding_box(other)
      expect 0.0 <= box.x
        and box.x + box.width <= 390.0
        and 0.0 <= box.y
        and box.y + box.height <= 800.0
    }

    expect not tab.overflows_horizontally(css("html"))
    tab.click(label)
  }

  expect bar(tab) == ["Unfinished: {title}"] and not tab.overflows_horizontally(css("dialog"))
}

test "the keyboard gets to the bar from the search box, which starts with the focus" {
  tab = keep_push()
  tab.reload()
  expect tab.is_focused("Stack trace")
  for key in ["escape", "shift+tab", "shift+tab", "shift+tab"] { tab.press(key) }
  expect tab.is_focused("Continue")
}
