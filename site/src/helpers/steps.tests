// Steps that several page tests take, and what they read back.
import json
import test_tabs { BrowserTab, css, open_tab }
import ../rules/write_up { WriteUp }

pub fn search_for(text: Str) -> BrowserTab {
  tab = open_tab("/")
  tab.paste("Stack trace", text)
  tab
}

pub fn paste_over(tab: BrowserTab, field: Str, text: Str) {
  tab.press_in(field, "control+a")
  tab.paste(field, text)
}

pub fn drop_log(tab: BrowserTab, log: Str) {
  tab.add_file("job.log", "text/plain", log.bytes)
  tab.drop_files(css(".console"), ["job.log"])
}

// The list of crashes, as each row's count, line and best fix.
pub fn rows(tab: BrowserTab) -> List<Text> {
  (times, lines) = (tab.texts(css(".crashes .times")), tab.texts(css(".crashes .start")))
  outcomes = tab.texts(css(".crashes .outcome"))
  List.filled_by(times.size, at => "×{times[at]} at {lines[at]}: {outcomes[at]}")
}

pub fn open_row(tab: BrowserTab) -> Text {
  tab.texts(css(".crashes [aria-current] .call")).join(", ")
}

pub fn choose(tab: BrowserTab, call: Str) { tab.click(css(".crashes .row-link", showing: call)) }

// The open trace's fixes, as in "KE-202 at 100".
pub fn fixes(tab: BrowserTab) -> List<Text> {
  (bylines, scores) = (tab.texts(css(".match small")), tab.texts(css(".dial")))
  List.filled_by(bylines.size, at => "{bylines[at].cut(' ').0} at {scores[at]}")
}

// The names of the open trace's errors, from the root outward.
pub fn error_names(tab: BrowserTab) -> List<Text> { tab.texts(css(".causes strong")) }

// Fills in all of the open form but its trace.
pub fn fill_in(tab: BrowserTab, title: Str) {
  tab.paste(css("#title"), title)
  tab.paste(css("#tool"), "ledgerline")
  tab.type(css("#versions"), "5.1")
  tab.paste(css("#fix"), "Set a target.")
}

// Saves a write-up for the open trace.
pub fn write_up(tab: BrowserTab, title: Str, button: Str = "Write it up") {
  tab.click(button)
  fill_in(tab, title)
  tab.click("Save")
}

// Saves a write-up for the example that has none.
pub fn write_up_example(tab: BrowserTab, title: Str) {
  tab.click("Something new")
  write_up(tab, title, button: "New write-up")
}

// Writes up the open trace, and returns what was saved of it. There must be no other write-up.
pub fn save_open_trace(tab: BrowserTab) -> Text {
  write_up(tab, "Odd", button: "New write-up")
  exported(tab)[0].trace.text
}

// The tab has to be showing the Library.
pub fn import_file(tab: BrowserTab, text: Str) {
  tab.add_file("theirs.json", "application/json", text.bytes)
  tab.type(css("input[type=file]"), "theirs.json")
}

// Goes to the Library, and returns the text of its export.
pub fn export_file(tab: BrowserTab) -> Text {
  tab.click("Library")
  tab.click("Export mine")
  (tab.downloads().last() else panic("nothing was exported")).text()
}

pub fn exported(tab: BrowserTab) -> List<WriteUp> {
  json.try_decode<List<WriteUp>>(export_file(tab)) else panic("the export can't be read")
}
