import json
import test_tabs { css, open_tab }
import ../rules/notebook { Notebook }
import ../rules/write_up { Draft }

with test_tabs

test "the library is searched by words, and a row opens its write-up" {
  tab = open_tab("/?view=library")
  expect tab.count(css(".row-link")) == 25
  tab.type(css("input[type=search]"), "deadlock")
  expect tab.texts(css("tbody td")) == [
    "Two jobs deadlock on the suspense account",
    "SQLTransactionRollbackException",
    "Ledgerline",
    "4.1, 4.2, 4.3",
    "KE-103",
  ]
  tab.click("Two jobs deadlock on the suspense account")
  expect tab.address() == "/?case=KE-103" and tab.is_visible("BalanceLock.take")
}

test "a write-up from the end of the list opens at its top" {
  tab = open_tab("/?view=library")
  tab.resize(390, 500)
  tab.click("The virus scanner has the spool file open")
  expect tab.bounding_box(css("article h2")).y >= 0.0
}

test "a link to a missing write-up says so" {
  expect open_tab("/?case=MY-9").is_visible("There's no such write-up")
}

test "a search is still there after a look at the library" {
  tab = open_tab("/")
  tab.click("Java timeout")
  tab.click("Keystone, 1 fix")
  tab.click("Library")
  tab.back()
  expect tab.is_visible("1 of 3 known fixes")
}

test "a tool's card leads to all of its write-ups, and the Library's link to everyone's" {
  tab = open_tab("/")
  tab.click("See all 5 for Ledgerline")
  expect tab.texts(css("tbody td:last-child")) == ["KE-101", "KE-102", "KE-103", "KE-104", "KE-105"]
  tab.click("Library")
  expect tab.count(css(".row-link")) == 25
}

test "a card leads to its write-ups whatever its tool is called" {
  tool = "C# & R+D, 50%: a|b;c=d"
  var book = Notebook()
  for at in 0..4 { _ = book.add(Draft { title: "T{at}", tool }.masked()) }

  tab = open_tab("/")
  tab.store(:unsent, "write-ups", json.encode(book))
  tab.click("See all 4 for {tool}")
  expect tab.texts(css(".row-link")) == ["T0", "T1", "T2", "T3"]
}
