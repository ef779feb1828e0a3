// Steps that several page tests take.
import test_tabs { BrowserTab, css }

pub fn paste_over(tab: BrowserTab, field: Str, text: Str) {
  tab.press_in(field, "control+a")
  tab.paste(field, text)
}

// Fills in all of the open form but its trace.
pub fn fill_in(tab: BrowserTab, title: Str) {
  tab.paste(css("#title"), title)
  tab.paste(css("#tool"), "ledgerline")
  tab.type(css("#versions"), "5.1")
  tab.paste(css("#fix"), "Set a target.")
}

// Saves a write-up for the example that has none.
pub fn write_up(tab: BrowserTab, title: Str) {
  tab.click("Something new")
  tab.click("New write-up")
  fill_in(tab, title)
  tab.click("Save")
}
