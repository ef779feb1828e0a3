// Steps that several page tests take.
import test_tabs { BrowserTab, css }

pub fn paste_over(tab: BrowserTab, field: Str, text: Str) {
  tab.press_in(field, "control+a")
  tab.paste(field, text)
}

// Fills in all of the open form but its trace.
pub fn fill_in(tab: BrowserTab, title: Str) {
  tab.paste(css("#title"), title)
  tab.paste(css("#tool"), "ledgerline")
  tab.type(css("#versions"), "5.1")
  tab.paste(css("#fix"), "Set a target.")
}
