import json
import test_tabs { css, open_tab }
import ../cases/examples { Example }
import ../cases/ledgerline
import ../helpers/samples { deadlock, push, short_log }
import ../helpers/steps { choose, open_row, paste_over, rows, search_for }

with test_tabs

test "a log's crashes are listed in place of the warning, and the first is open" {
  lines = short_log.lines()
  stamped = List.filled_by(lines.size, at => "2027-01-08 02:14:{10 + at} {lines[at]}")
  tab = search_for(each(short_log, stamped.join("\n")))
  expect tab.is_visible("3 crashes in 4 traces") and tab.count(css(".causes .warning")) == 0
  expect rows(tab) == ["×1 at 5: KE-103 at 100", "×1 at 14: No write-up", "×2 at 2: No write-up"]
  expect tab.texts(css(".crashes .kind"))
    == ["SQLTransactionRollbackException", "IllegalStateException", "SocketTimeoutException"]
  expect tab.texts(css(".crashes .call")) == ["BalanceLock.take", "SweepRule.target", "Push.send"]
  expect tab.texts(css(".crashes .said"))
    == ["ORA-00060: deadlock", "No sweep for ••••-••••-••", "Read timed out"]
  expect open_row(tab) == "BalanceLock.take" and tab.texts(css(".dial")) == ["100"]
  expect tab.texts(css(".causes strong")) == ["SQLTransactionRollbackException"]
}

test "a file that's chosen with 'Open a log' fills the box, and its crashes are listed" {
  tab = open_tab("/")
  tab.add_file("job.log", "text/plain", samples.push_and_lock.bytes)
  tab.type(css(".tools input[type=file]"), "job.log")
  expect tab.value("Stack trace") == samples.push_and_lock
  expect tab.is_visible("2 crashes in 2 traces")
  expect rows(tab) == ["×1 at 5: KE-202 at 100", "×1 at 1: No write-up"]
}

test "one crash is listed if it has two traces, and an all-noise one names no call" {
  tab = search_for("{push}\n{push}")
  expect tab.is_visible("1 crash in 2 traces")
  paste_over(tab, "Stack trace", "java.lang.NullPointerException\n{ledgerline.runner}\n{push}")
  expect rows(tab) == ["×1 at 8: No write-up", "×1 at 1: All noise"]
  expect tab.texts(css(".crashes .call")) == ["Push.send"]
}

test "one trace has no list, and a group alone still says that it has more" {
  tab = search_for(ledgerline.drafts[0].trace)
  expect tab.count(css(".crashes")) == 0 and tab.texts(css(".dial")) == ["100", "58", "48"]
  group = "AggregateError\n  at f (/a.js:1:2) \{\n[errors]: [\n"
    + "Error: a\n  at g (/a.js:3:4),\nError: b\n  at h (/a.js:5:6)\n]\n}"
  paste_over(tab, "Stack trace", group)
  expect tab.count(css(".crashes")) == 0 and tab.count(css(".causes .warning")) == 1
}

test "each of a log's crashes is listed and saved alone, among lines that look like theirs" {
  denied = "AccessDenied: Access Denied\n{samples.s3_frames}"
  connected = "INFO Connected to Oracle at db.marlow.com:1521:LEDGER"
  parts = [connected, samples.out_of_memory, samples.info, samples.schema_lock, connected, denied]
  tab = search_for(parts.join("\n"))
  expect rows(tab) == ["×1 at 6: KE-202 at 100", "×1 at 11: No write-up", "×1 at 2: No write-up"]
  expect tab.texts(css(".crashes .kind")) == ["LockException", "AccessDenied", "OutOfMemoryError"]
  choose(tab, "s3.putReport")
  tab.click("Write it up")
  expect tab.value("Trace") == denied
}

test "the runs of a wrapped overflow are one crash, whose nearest call is in its loop" {
  tab = search_for(samples.funds_run(0))
  steps.write_up(tab, "A fund's loop")
  paste_over(tab, "Stack trace", [1, 2].map(samples.funds_run).join("\n{samples.info}\n"))
  expect rows(tab) == ["×2 at 1: MY-1 at 100"] and open_row(tab) == "funds.holdings"
  expect tab.texts(css(".causes strong")) == ["RecursionError", "ValueError"]
}

test "a facet narrows the open trace's fixes and not the list, until another crash is opened" {
  examples = [Example.java, :python, :node, :dotnet, :overflow, :unknown]
  tab = search_for(examples.map(it => "\{\"stack\":{json.encode(it.trace())}}").join("\n"))
  before = rows(tab)
  choose(tab, "HikariPool.getConnection")
  tab.click("Keystone, 1 fix")
  expect tab.texts(css(".dial")) == ["45"] and tab.has_text(css(".match"), "KE-205")
  expect rows(tab) == before and before[1] == "×1 at 1: KE-101 at 93"
  choose(tab, "HikariPool.getConnection")
  expect tab.texts(css(".dial")) == ["45"]
  choose(tab, "base.get_loc")
  expect tab.texts(css(".match small")).map(byline => "{byline.cut(' ').0}") == ["KE-301", "KE-302"]
  choose(tab, "HikariPool.getConnection")
  expect tab.texts(css(".dial")) == ["93", "54", "45"]
}

test "ten rows show, and a button shows the rest until the text changes" {
  log = "{push}\n{samples.sweeps(11)}{deadlock}"
  tab = search_for(log)
  expect rows(tab).size == 10 and rows(tab)[9] == "×1 at 10: No write-up"
  tab.click("Show 3 more")
  expect rows(tab).size == 13 and rows(tab)[12] == "×1 at 1: No write-up"
  choose(tab, "Push.send")
  tab.click("Show only the first 10")
  expect rows(tab).size == 11 and open_row(tab) == "Push.send" and tab.is_visible("Show 2 more")
  tab.click("Show 2 more")
  paste_over(tab, "Stack trace", "{log}\nINFO done")
  expect rows(tab).size == 10 and open_row(tab) == "BalanceLock.take"
}

test "a shorter text can take the place of a log whose last trace is open" {
  tab = search_for(short_log)
  choose(tab, "SweepRule.target")
  paste_over(tab, "Stack trace", deadlock)
  expect tab.count(css(".crashes")) == 0 and tab.texts(css(".dial")) == ["100"]
}

test "a night's log has a known crash, a new one and a harmless error that repeats" {
  tab = open_tab("/")
  tab.click("A night's log")
  expect tab.is_visible("3 crashes in 5 traces")
  expect rows(tab) == ["×1 at 16: KE-103 at 91", "×1 at 31: No write-up", "×3 at 3: No write-up"]
}
