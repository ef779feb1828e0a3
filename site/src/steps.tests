// Steps that several page tests take.
import test_tabs { BrowserTab }

pub fn paste_over(tab: BrowserTab, field: Str, text: Str) {
  tab.press_in(field, "control+a")
  tab.paste(field, text)
}
