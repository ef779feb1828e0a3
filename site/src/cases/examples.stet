// Made-up traces for trying the page. None is a copy of a write-up's.
import ./ledgerline
import ./postbag
import ./riskgrid
import ./tellerkit

pub table Example | label: Str {
  java            | "Java timeout"
  python          | "Python KeyError"
  node            | "Node build"
  dotnet          | ".NET render"
  overflow        | "Deep recursion"
  unknown         | "Something new"
  night           | "A night's log"
}

pub fn Example.trace(self) -> Text {
  match self {
    :java => java
    :python => python
    :node => node
    :dotnet => dotnet
    :overflow => "java.lang.StackOverflowError\n" + "{overflow_loop}\n".repeat(341)
    :unknown => unknown
    :night => night
  }
}

const java = """
  2027-01-08 02:14:07,311 ERROR [posting-3] Job 9d4a41c7-52be-4c0f-b6a3-71e0c8f2d955 stopped
  com.marlow.ledgerline.StepFailedException: Posting to account 4031-7729-06 failed at 2027-01-08T02:14:07Z
    at com.marlow.ledgerline.post.PostingStep.run(PostingStep.java:61)
  {ledgerline.runner}
  Caused by: java.sql.SQLTransientConnectionException: ledger-pool timed out after 30017ms
    at com.zaxxer.hikari.pool.HikariPool.getConnection(HikariPool.java:197)
    at com.marlow.ledgerline.audit.AuditHook.openSession(AuditHook.java:47)
    at com.marlow.ledgerline.audit.AuditHook.beforePost(AuditHook.java:31)
    at jdk.proxy2/jdk.proxy2.$Proxy87.beforePost(Unknown Source)
    at com.marlow.ledgerline.post.RetryPolicy.attempt(RetryPolicy.java:63)
    at com.marlow.ledgerline.post.RetryPolicy.attempt(RetryPolicy.java:68)
    at com.marlow.ledgerline.post.RetryPolicy.attempt(RetryPolicy.java:68)
    at com.marlow.ledgerline.post.JournalWriter.append(JournalWriter.java:118)
    at com.marlow.cards.fees.MonthlyFees.charge(MonthlyFees.java:84)
    at com.marlow.ledgerline.post.PostingStep.run(PostingStep.java:55)
    ... 6 more
  """

const python = """
  Traceback (most recent call last):
    File "/srv/desk/riskgrid/curves.py", line 90, in build_curve
      nodes.append(solve_segment(tenor, quotes))
    File "/srv/desk/riskgrid/bootstrap.py", line 44, in solve_segment
      target = quote_for(quotes, tenor)
    File "/srv/desk/riskgrid/quotes.py", line 25, in quote_for
      return quotes.iloc[quotes.index.get_loc(tenor)]
    File "/srv/desk/pandas/indexes/base.py", line 3805, in get_loc
      raise KeyError(key)
  KeyError: '2W'

  The above exception was the direct cause of the following exception:

  {riskgrid.command}
    File "/srv/desk/overnight.py", line 17, in value_book
    File "/srv/desk/riskgrid/curves.py", line 93, in build_curve
  riskgrid.errors.CurveError: Can't build GBP-OIS for 2027-01-07
  """

const node = """
  TypeError: Cannot read properties of undefined (reading 'value')
    at resolveAlias (/builds/mortgages/node_modules/tellerkit/tokens.js:79:22)
    at flatten (/builds/mortgages/node_modules/tellerkit/tokens.js:44:14)
    at flatten (/builds/mortgages/node_modules/tellerkit/tokens.js:40:9)
    at flatten (/builds/mortgages/node_modules/tellerkit/tokens.js:40:9)
    at flatten (/builds/mortgages/node_modules/tellerkit/tokens.js:40:9)
    at Theme.compile (/builds/mortgages/node_modules/tellerkit/theme.js:118:20)
    at darkTheme (/builds/mortgages/tellerkit.config.js:9:28)
  {tellerkit.command}
  """

const dotnet = """
  Unhandled exception. System.AggregateException: Batch 48211 had an error
   ---> Marlow.Postbag.RenderException: No statement for 5500 0041 7720 63
   ---> System.IO.FileNotFoundException: Could not find the font 'Marlow Sans'
    at Marlow.Postbag.Pdf.FontStore.Resolve(String family) in /src/FontStore.cs:line 52
    at Marlow.Postbag.Pdf.TextBlock.Measure(Double width) in /src/TextBlock.cs:line 30
    at Marlow.Postbag.Pdf.Table.PlaceRow(Row row) in /src/Table.cs:line 81
    at Marlow.Postbag.Pdf.Layout.Arrange(Box box) in /src/Layout.cs:line 121
    at Marlow.Postbag.Pdf.Layout.Arrange(Box box) in /src/Layout.cs:line 104
    --- End of inner exception stack trace ---
    at Marlow.Postbag.Renderer.Render(Statement statement) in /src/Renderer.cs:line 70
    --- End of inner exception stack trace ---
  {postbag.worker}
  """

const overflow_loop = """
    at com.marlow.ledgerline.rollup.Rollup.sumChildren(Rollup.java:59)
    at com.marlow.ledgerline.rollup.CostCenter.total(CostCenter.java:80)
    at com.marlow.ledgerline.rollup.Rollup.visit(Rollup.java:43)
  """

// This shares its kind of error and six of its eight frames with a write-up, but only noise.
const unknown = """
  java.lang.NullPointerException: Account 77410358 has no sweep target
    at com.marlow.savings.sweep.SweepRule.target(SweepRule.java:27)
    at com.marlow.savings.sweep.NightlySweep.move(NightlySweep.java:90)
  {ledgerline.runner}
  """

// The metrics' retries are harmless. The deadlock has a write-up, and the last crash has none.
const night = """
  2027-01-08 01:00:02 INFO  [main] Starting the night's jobs
  {failed_push("01:05:31", "Read")}
  {failed_push("01:20:31", "Connect")}
  2027-01-08 01:31:09 INFO  [posting-1] Posted 48,211 entries
  {failed_push("01:35:32", "Read")}
  2027-01-08 02:14:07 ERROR [posting-2] Card settlement stopped
  java.sql.SQLTransactionRollbackException: ORA-00060: deadlock on account 5512-0098-41
    at oracle.jdbc.driver.OraclePreparedStatement.executeUpdate(OraclePreparedStatement.java:3868)
    at com.marlow.ledgerline.lock.BalanceLock.take(BalanceLock.java:51)
    at com.marlow.ledgerline.lock.LockSet.takeAll(LockSet.java:24)
    at com.marlow.ledgerline.post.JournalWriter.append(JournalWriter.java:118)
    at com.marlow.cards.settle.Settlement.post(Settlement.java:66)
    at com.marlow.ledgerline.post.PostingStep.run(PostingStep.java:55)
  {ledgerline.runner}
  2027-01-08 02:30:00 INFO  [main] Starting the interest run
  2027-01-08 02:41:55 ERROR [interest-1] The interest run stopped
  java.lang.ArithmeticException: Rounding necessary for account 77410358
    at com.marlow.savings.interest.Accrual.toPence(Accrual.java:38)
    at com.marlow.savings.interest.DailyInterest.accrue(DailyInterest.java:72)
  {ledgerline.runner}
  """

fn failed_push(time: Str, step: Str) -> Text {
  """
    2027-01-08 {time} WARN  [metrics] Couldn't push metrics, and will retry
    java.net.SocketTimeoutException: {step} timed out
      at com.marlow.metrics.Push.send(Push.java:31)
      at com.marlow.metrics.Reporter.tick(Reporter.java:12)
    """
}
