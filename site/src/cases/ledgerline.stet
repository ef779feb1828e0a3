// Made-up write-ups for Ledgerline, which runs posting jobs in Java.
import ../rules/write_up { Draft }

const tool = "Ledgerline"

pub const runner = """
    at java.base/java.lang.reflect.Method.invoke(Method.java:568)
    at org.springframework.aop.framework.CglibAopProxy.intercept(CglibAopProxy.java:708)
    at com.marlow.ledgerline.core.StepExecutor.execute(StepExecutor.java:141)
    at com.marlow.ledgerline.core.JobRunner.run(JobRunner.java:77)
    at java.base/java.util.concurrent.ThreadPoolExecutor.runWorker(ThreadPoolExecutor.java:1136)
    at java.base/java.lang.Thread.run(Thread.java:833)
  """

pub const drafts: List<Draft> = [
  Draft {
    title: "Audit hook leaks a connection on each retry",
    tool,
    versions: ["4.1", "4.2"],
    why: "The audit hook opens a second connection for each posting, and doesn't close it when the posting is retried. About twenty retries empty the pool.",
    fix: "Upgrade to 4.3. Until then, have the hook share the posting's connection. A larger pool only delays the failure.",
    snippet: "ledgerline.audit.share-connection=true",
    trace: """
      com.marlow.ledgerline.StepFailedException: Posting to account 55120098 failed at 2026-03-04T02:11:40Z
        at com.marlow.ledgerline.post.PostingStep.run(PostingStep.java:58)
      {runner}
      Caused by: java.sql.SQLTransientConnectionException: ledger-pool timed out after 30000ms
        at com.zaxxer.hikari.pool.HikariPool.getConnection(HikariPool.java:181)
        at com.marlow.ledgerline.audit.AuditHook.openSession(AuditHook.java:44)
        at com.marlow.ledgerline.audit.AuditHook.beforePost(AuditHook.java:29)
        at com.marlow.ledgerline.post.RetryPolicy.attempt(RetryPolicy.java:63)
        at com.marlow.ledgerline.post.JournalWriter.append(JournalWriter.java:112)
        at com.marlow.ledgerline.post.PostingStep.run(PostingStep.java:52)
        ... 6 more
      """,
  },
  Draft {
    title: "More posting workers than pooled connections",
    tool,
    versions: ["4.3", "5.0"],
    why: "Since 4.3, a job starts one worker for each core, but its pool still has ten connections. On a large build agent, the other workers wait until they time out.",
    fix: "Set the number of workers, and keep it below the pool's size.",
    snippet: "ledgerline.posting.workers=8\nledgerline.pool.size=10",
    trace: """
      com.marlow.ledgerline.StepFailedException: Posting to account 71004425 failed at 2026-08-19T23:40:02Z
        at com.marlow.ledgerline.post.PostingStep.run(PostingStep.java:66)
      {runner}
      Caused by: java.sql.SQLTransientConnectionException: ledger-pool timed out after 30004ms
        at com.zaxxer.hikari.pool.HikariPool.getConnection(HikariPool.java:181)
        at com.marlow.ledgerline.post.WorkerLease.acquire(WorkerLease.java:37)
        at com.marlow.ledgerline.post.RetryPolicy.attempt(RetryPolicy.java:70)
        at com.marlow.ledgerline.post.JournalWriter.append(JournalWriter.java:131)
        at com.marlow.ledgerline.post.PostingStep.run(PostingStep.java:60)
        ... 6 more
      """,
  },
  Draft {
    title: "Two jobs deadlock on the suspense account",
    tool,
    versions: ["4.1", "4.2", "4.3"],
    why: "Each job locks accounts in the order of its file. Two files that both touch the suspense account can end up waiting for each other.",
    fix: "Turn on ordered locking, and rerun the job that lost. Its postings were rolled back.",
    snippet: "ledgerline.locks.order=by-account",
    trace: """
      java.sql.SQLTransactionRollbackException: ORA-00060: deadlock detected while waiting for resource
        at oracle.jdbc.driver.OraclePreparedStatement.executeUpdate(OraclePreparedStatement.java:3868)
        at com.marlow.ledgerline.lock.BalanceLock.take(BalanceLock.java:48)
        at com.marlow.ledgerline.lock.LockSet.takeAll(LockSet.java:22)
        at com.marlow.ledgerline.post.JournalWriter.append(JournalWriter.java:104)
        at com.marlow.ledgerline.post.PostingStep.run(PostingStep.java:52)
      {runner}
      """,
  },
  Draft {
    title: "A cost center is its own ancestor",
    tool,
    versions: ["4.2", "4.3", "5.0"],
    why: "A reorganization moved a cost center under one of its own children, so the roll-up goes round that loop until the stack runs out.",
    fix: "List the loops, and ask Finance Data to correct the parent. A larger stack won't help.",
    snippet: "ledgerline hierarchy check --show-cycles",
    trace: """
      java.lang.StackOverflowError
        at com.marlow.ledgerline.rollup.CostCenter.total(CostCenter.java:71)
        at com.marlow.ledgerline.rollup.Rollup.visit(Rollup.java:40)
        at com.marlow.ledgerline.rollup.Rollup.sumChildren(Rollup.java:55)
        at com.marlow.ledgerline.rollup.CostCenter.total(CostCenter.java:74)
        at com.marlow.ledgerline.rollup.Rollup.visit(Rollup.java:40)
        at com.marlow.ledgerline.rollup.Rollup.sumChildren(Rollup.java:55)
      """,
  },
  Draft {
    title: "No exchange rate on a currency's holiday",
    tool,
    versions: ["5.0"],
    why: "Version 5.0 stopped falling back to the last business day's rate, and no rate is published on a holiday.",
    fix: "Ask for the fallback by name in the job's settings.",
    snippet: "ledgerline.fx.missing-rate=previous-business-day",
    trace: """
      java.lang.NullPointerException: Cannot invoke "Rate.mid()" because "rate" is null
        at com.marlow.ledgerline.fx.RateTable.convert(RateTable.java:93)
        at com.marlow.ledgerline.fx.Revaluation.lambda$revalue$2(Revaluation.java:47)
        at java.base/java.util.stream.ReferencePipeline.forEach(ReferencePipeline.java:596)
        at com.marlow.ledgerline.fx.Revaluation.revalue(Revaluation.java:45)
      {runner}
      """,
  },
]
