import test_tabs { css, open_tab, wait }
import ../cases/ledgerline

with test_tabs

test "the shared calls face each other, and the others stand alone" {
  tab = open_tab("/")
  tab.click("Java timeout")
  tab.click("Ledgerline 5.0, 1 fix")
  shared: List<Text> = [
    "HikariPool.getConnection", "RetryPolicy.attempt", "JournalWriter.append", "PostingStep.run",
  ]
  expect tab.texts(css(".shared > :first-child .name")) == shared
  expect tab.texts(css(".shared > :last-child .name")) == shared
  expect tab.texts(css(".pair:not(.shared) > :first-child .name"))
    == ["AuditHook.openSession", "AuditHook.beforePost", "MonthlyFees.charge"]
  expect tab.texts(css(".pair:not(.shared) > :last-child .name")) == ["WorkerLease.acquire"]
  expect tab.is_visible("4 calls line up, with 54% of the two traces' weight.")
}

test "each call shows its repeats, its rarity and its weight" {
  tab = open_tab("/")
  tab.click("Node build")
  expect tab.texts(css(".times")) == ["×4", "×2"]
  expect tab.texts(css(".pair > :first-child .standing"))
    == ["in 1 case", "in 1 case", "in 1 case", "in no case"]
  for at, percent in [100, 67, 50, 40] {
    bar = css("li.pair:nth-child({at + 2}) > :first-child i")
    expect tab.attribute(bar, "style") == "width: {percent}%;"
  }
}

test "a score that's lowered by a different error says so" {
  tab = open_tab("/")
  tab.paste("Stack trace", "File \"funds.py\", line 1, in look_through\nMemoryError")

  // The one call pairs 1000 + 1000 of 2666.
  expect tab.is_visible(
    "1 call lines up, with 75% of the two traces' weight. The root errors differ, so it scores 57."
  )
}

test "a trace that shares only noise has no match, and its noise can be shown" {
  tab = open_tab("/")
  tab.click("Something new")
  expect tab.is_visible("Nobody has written this one up") and tab.count(css(".match")) == 0
  expect tab.texts(css(".traces .name")) == ["SweepRule.target", "NightlySweep.move"]
  expect tab.texts(css(".folded")) == ["6 noise calls"]
  tab.click("Show noise")
  expect tab.count(css(".ignored")) == 6 and tab.count(css(".folded")) == 0
}

test "a paste with no calls, or only noise, is told what's missing" {
  tab = open_tab("/")
  tab.paste("Stack trace", "it broke again\n")
  expect tab.is_visible("There are no calls in that")
  tab.paste("Stack trace", ledgerline.runner)
  expect tab.is_visible("That trace is all noise")
}

test "a trace is copied without its account number" {
  tab = open_tab("/")
  tab.click("Something new")
  tab.click("Copy it for the tools group")
  expect (tab.copied() else "").starts_with("java.lang.NullPointerException: Account •••••••• has")
}

test "a call's full name can be seen with the keyboard" {
  tab = open_tab("/?case=KE-103")
  tab.focus("Show noise")
  tab.press("tab")
  wait(1s)
  expect tab.is_visible("com.marlow.ledgerline.lock.BalanceLock.take")
}

test "the noise that ends both traces is on one row, below a call that has a row to itself" {
  tab = open_tab("/")
  tab.click("Python KeyError")
  expect tab.texts(css("li.pair:nth-last-child(2) .name")) == ["overnight.value_book"]
  expect tab.count(css("li.pair:nth-last-child(2) > :last-child .gap")) == 1
  expect tab.texts(css("li.pair:last-child .folded")) == ["4 noise calls", "4 noise calls"]
}
