// Short traces that several tests put in logs.

pub const push = """
  java.net.SocketTimeoutException: Read timed out
      at com.marlow.metrics.Push.send(Push.java:31)
      at com.marlow.metrics.Reporter.tick(Reporter.java:12)
  """

// This one finds KE-103.
pub const deadlock = """
  java.sql.SQLTransactionRollbackException: ORA-00060: deadlock
      at com.marlow.ledgerline.lock.BalanceLock.take(BalanceLock.java:48)
      at com.marlow.ledgerline.lock.LockSet.takeAll(LockSet.java:22)
      at com.marlow.ledgerline.post.JournalWriter.append(JournalWriter.java:104)
      at com.marlow.ledgerline.post.PostingStep.run(PostingStep.java:52)
  """

pub const sweep = """
  java.lang.IllegalStateException: No sweep for 4031-7729-06
      at com.marlow.savings.SweepRule.target(SweepRule.java:27)
      at com.marlow.savings.NightlySweep.move(NightlySweep.java:90)
  """

// This one finds KE-202.
pub const schema_lock = """
  com.marlow.keystone.LockException: Locked
      at com.marlow.keystone.lock.LockTable.waitForLock(LockTable.java:120)
      at com.marlow.keystone.lock.SchemaLock.acquire(SchemaLock.java:33)
      at com.marlow.keystone.run.Migrator.apply(Migrator.java:51)
  """

pub const out_of_memory = """
  java.util.concurrent.ExecutionException: java.lang.OutOfMemoryError: Java heap space
      at com.marlow.feeds.Loader.load(Loader.java:27)
  Caused by: java.lang.OutOfMemoryError: Java heap space
  """

pub const s3_frames = "    at putReport (/app/s3.js:12:9)\n    at upload (/app/job.js:30:3)"

pub const rates_frames = """
      at com.marlow.feeds.Rates.parse(Rates.java:19)
      at com.marlow.feeds.Loader.load(Loader.java:27)
  """

pub const info = "INFO user=a.okafor"

pub const second_push: Text =
  push.replace("Read", "Connect").replace(":31", ":35").replace(":12", ":14")

// Its traces start on lines 2, 5, 11 and 14.
pub const short_log: Text =
  "INFO started\n{push}\n{deadlock}\nINFO user=a.okafor\n{second_push}\n{sweep}"

pub fn sweeps(count: Int) -> Text {
  List.filled_by(count, at => "{sweep.replace("SweepRule", "Rule{at + 1}")}\n").join("")
}

pub fn long_log() -> Text { "{push}\n".repeat(10_000) + "{deadlock}\n" + sweeps(1000) }
