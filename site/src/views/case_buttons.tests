import test_tabs { css, open_tab }
import ../helpers/steps { paste_over, write_up_example }

with test_tabs

test "editing a write-up replaces it, and it's still found" {
  tab = open_tab("/")
  write_up_example(tab, "First")
  tab.click("Edit")
  paste_over(tab, "Title", "Second 12345678")
  tab.click("Save")
  expect tab.texts(css(".match strong")) == ["Second ••••••••"]
    and tab.texts(css(".dial")) == ["100"]
}

test "Undo brings back a deleted write-up, beside one that was added since" {
  tab = open_tab("/")
  write_up_example(tab, "First")
  tab.click("Delete")
  expect tab.is_visible("Nobody has written this one up")
  write_up_example(tab, "Second")
  tab.click("Undo")
  expect tab.texts(css(".match strong")) == ["First", "Second"]
}

test "a double click deletes only one write-up" {
  tab = open_tab("/")
  write_up_example(tab, "First")
  write_up_example(tab, "Second")
  tab.double_click("Delete")
  expect tab.texts(css(".match strong")) == ["Second"]
}

test "two tabs that are both writing keep both write-ups" {
  (one, other) = (open_tab("/"), open_tab("/"))
  one.click("Something new")
  one.click("Write it up")
  steps.fill_in(one, "Slow")
  write_up_example(other, "Quick")
  one.click("Save")
  expect one.texts(css(".match strong")) == ["Quick", "Slow"]
  expect other.texts(css(".match strong")) == ["Quick", "Slow"]
}

test "deleting a write-up from its own page goes to the library" {
  tab = open_tab("/")
  write_up_example(tab, "First")
  tab.visit("/?case=MY-1")
  tab.click("Delete")
  expect tab.address() == "/?view=library"
}

test "two tabs that edit one write-up keep both edits" {
  (one, other) = (open_tab("/"), open_tab("/"))
  write_up_example(one, "First")
  other.click("Something new")
  for tab in [one, other] { tab.click("Edit") }
  paste_over(other, "Title", "Quick")
  other.click("Save")
  paste_over(one, "Title", "Slow")
  one.click("Save")
  expect other.texts(css(".match strong")) == ["Quick", "Slow"]
  expect one.is_visible("MY-1 was changed in another tab, so this was saved as MY-2.")
}

test "Undo doesn't erase an edit that another tab has saved since" {
  (one, other) = (open_tab("/"), open_tab("/"))
  write_up_example(one, "First")
  other.click("Something new")
  other.click("Edit")
  one.click("Delete")
  paste_over(other, "Title", "Edited")
  other.click("Save")
  one.click("Undo")
  expect one.texts(css(".match strong")) == ["Edited", "First"]
}

test "a new tool's capitals can be corrected" {
  tab = open_tab("/")
  write_up_example(tab, "First")
  for tool in ["loom", "Loom"] {
    tab.click("Edit")
    paste_over(tab, "Tool", tool)
    tab.click("Save")
    expect tab.texts(css(".facets b")) == [tool]
  }
}
