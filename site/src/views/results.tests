import test_tabs { css, open_tab }
import ../helpers/steps { paste_over }

with test_tabs

const leak = "Audit hook leaks a connection on each retry"
const workers = "More posting workers than pooled connections"
const backfill = "A backfill's audit hook waits for the only connection"

// The scores were worked out separately, from the weights that README.md gives.
test "the matches are listed with their scores, and the best one is open" {
  tab = open_tab("/")
  tab.click("Java timeout")
  expect tab.texts(css(".match strong")) == [leak, workers, backfill]
  expect tab.texts(css(".dial")) == ["93", "54", "45"]
  expect tab.texts(css(".match .eyebrow")) == ["strong match", "likely match", "likely match"]
  expect tab.texts(css("article hgroup > *")) == [leak, "KE-101 · Ledgerline 4.1, 4.2"]
  tab.click(css(".match strong", text: workers))
  expect tab.texts(css("article h2")) == [workers]
  expect tab.is_visible("Set the number of workers, and keep it below the pool's size.")
}

test "each facet leaves as many fixes as it says" {
  tab = open_tab("/")
  tab.click("Java timeout")
  tab.click("Ledgerline, 2 fixes")
  expect tab.texts(css(".match strong")) == [leak, workers]
  tab.click("Ledgerline 5.0, 1 fix")
  expect tab.texts(css(".match strong")) == [workers] and tab.texts(css("article h2")) == [workers]
  expect tab.is_visible("1 of 3 known fixes") and tab.texts(css(".dial")) == ["54"]
  tab.click(each("Ledgerline 5.0, 1 fix", "Show all"))
  expect tab.count(css(".match")) == 3
}

test "a facet outlasts a new line number, but not a new crash" {
  tab = open_tab("/")
  tab.click("Java timeout")
  tab.click("Keystone, 1 fix")
  paste_over(tab, "Stack trace", tab.value("Stack trace").replace(":197", ":4"))
  expect tab.texts(css(".match strong")) == [backfill]
  paste_over(tab, "Stack trace", tab.value("Stack trace").replace("MonthlyFees", "Interest"))
  expect tab.texts(css(".match strong")) == [leak, workers, backfill]
}

test "a match shows its lowered score, its explanation and a snippet to copy" {
  tab = open_tab("/")
  tab.paste("Stack trace", "File \"funds.py\", line 1, in look_through\nMemoryError")
  expect tab.texts(css(".dial")) == ["57"] and tab.is_visible("likely match")
  expect tab.attribute(css(".dial"), "style") == "--score: 57%;"
  expect tab.texts(css(".advice p"))[0].starts_with("Look-through replaces each fund")
  tab.click(css(".advice button"))
  expect tab.copied() == "riskgrid run --on-cycle=use-nav"
}

test "a trace that Logback printed from its root cause is one trace" {
  tab = open_tab("/")
  trace = """
    java.sql.SQLTransactionRollbackException: ORA-00060: deadlock
        at com.marlow.ledgerline.lock.BalanceLock.take(BalanceLock.java:48)
        at com.marlow.ledgerline.lock.LockSet.takeAll(LockSet.java:22)
        ... 2 common frames omitted
    Wrapped by: com.marlow.ledgerline.StepFailedException: failed
        at com.marlow.ledgerline.post.JournalWriter.append(JournalWriter.java:104)
        at com.marlow.ledgerline.post.PostingStep.run(PostingStep.java:52)
    """
  tab.paste("Stack trace", trace)
  expect tab.texts(css(".causes strong"))
    == ["SQLTransactionRollbackException", "StepFailedException"]
  expect tab.count(css(".causes .warning")) == 0
  expect tab.texts(css(".match strong")) == ["Two jobs deadlock on the suspense account"]
  expect tab.texts(css(".dial")) == ["100"]
}
