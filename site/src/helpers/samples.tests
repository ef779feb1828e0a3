// Traces, and other lines of logs, that several files of tests use.
import ../cases/examples { Example }
import ../cases/shelf
import ./printing { funds_traceback, python_joint }

pub const push = """
  java.net.SocketTimeoutException: Read timed out
      at com.marlow.metrics.Push.send(Push.java:31)
      at com.marlow.metrics.Reporter.tick(Reporter.java:12)
  """

// This one finds KE-103.
pub const deadlock = """
  java.sql.SQLTransactionRollbackException: ORA-00060: deadlock
      at com.marlow.ledgerline.lock.BalanceLock.take(BalanceLock.java:48)
      at com.marlow.ledgerline.lock.LockSet.takeAll(LockSet.java:22)
      at com.marlow.ledgerline.post.JournalWriter.append(JournalWriter.java:104)
      at com.marlow.ledgerline.post.PostingStep.run(PostingStep.java:52)
  """

pub const sweep = """
  java.lang.IllegalStateException: No sweep for 4031-7729-06
      at com.marlow.savings.SweepRule.target(SweepRule.java:27)
      at com.marlow.savings.NightlySweep.move(NightlySweep.java:90)
  """

// This one finds KE-202.
pub const schema_lock = """
  com.marlow.keystone.LockException: Locked
      at com.marlow.keystone.lock.LockTable.waitForLock(LockTable.java:120)
      at com.marlow.keystone.lock.SchemaLock.acquire(SchemaLock.java:33)
      at com.marlow.keystone.run.Migrator.apply(Migrator.java:51)
  """

// This one finds KE-402.
pub const unauthorized = """
  HttpError: 401 Unauthorized
      at checkStatus (/app/node_modules/tellerkit/http.js:19:11)
      at async Mirror.fetchManifest (/app/node_modules/tellerkit/mirror.js:66:5)
      at async Widgets.install (/app/node_modules/tellerkit/widgets.js:27:18)
  """

pub const out_of_memory = """
  java.util.concurrent.ExecutionException: java.lang.OutOfMemoryError: Java heap space
      at com.marlow.feeds.Loader.load(Loader.java:27)
  Caused by: java.lang.OutOfMemoryError: Java heap space
  """

pub const s3_frames = "    at putReport (/app/s3.js:12:9)\n    at upload (/app/job.js:30:3)"

pub const rates_frames = """
      at com.marlow.feeds.Rates.parse(Rates.java:19)
      at com.marlow.feeds.Loader.load(Loader.java:27)
  """

pub const info = "INFO user=a.okafor"

// Its traces start on lines 1 and 5.
pub const push_and_lock: Text = "{push}\n{info}\n{schema_lock}"

pub const second_push: Text =
  push.replace("Read", "Connect").replace(":31", ":35").replace(":12", ":14")

// Its traces start on lines 2, 5, 11 and 14.
pub const short_log: Text =
  "INFO started\n{push}\n{deadlock}\nINFO user=a.okafor\n{second_push}\n{sweep}"

pub fn sweeps(count: Int) -> Text {
  List.filled_by(count, at => "{sweep.replace("SweepRule", "Rule{at + 1}")}\n").join("")
}

pub fn long_log() -> Text { "{push}\n".repeat(10_000) + "{deadlock}\n" + sweeps(1000) }

// `holdings` catches the overflow, and raises a ValueError from it.
pub fn funds_run(starts: Int) -> Text {
  under = if starts % 2 == 0 { "name" } else { "name label" }
  outer = "<module> start {"start ".repeat(starts)}{"expand holdings ".repeat(497 - starts / 2)}"
  "{funds_traceback("holdings expand {under}")}RecursionError: maximum recursion depth exceeded\n"
    + "{python_joint}{funds_traceback(outer)}ValueError: loop"
}

pub const write_up_traces: List<Text> =
  shelf.known_cases().map(case => copy case.write_up.trace.text)

// One trace for each write-up and example, with none of a log's own lines.
pub const page_traces: List<Text> =
  write_up_traces + Example.all.filter(example => example is not :night).map(trace_in)

// The Java example's first line is the log's own, and the overflow's first 30 lines are enough.
fn trace_in(example: Example) -> Text {
  example.trace().lines()[if example is :java { 1 } else { 0 }..].first_items(30).join("\n")
}

// These start and end in ways that the page's own traces don't.
pub const odd_shapes: List<Text> = [
  "\tat a.Job.run(Job.java:1)\n\tat a.Job.main(Job.java:2)",
  "Error: no\n    at run (/a.js:1:2)",
  "a.JobError: no\nsee the report\n\tat a.Job.run(Job.java:1)\nCaused by: a.Leak: its\nend\n\t... 1 more",
  "a.JobError: no\n\tat a.Job.run(Job.java:1)\nCaused by: a.LeakError: no frames",
  "a.JobError: no\n\tat a.Job.run(Job.java:1)\n\tSuppressed: a.Shut\n\t\tat a.Pool.close(P.java:9)\n\t\t... 1 more",
  "a.LeakError: no\n\t... 1 common frames omitted\nWrapped by: a.JobError\n\tat a.Job.run(Job.java:1)",
  "Error: no\n    at run (/a.js:1:2) \{\n  code: 'E1',\n  [cause]: TypeError: bad\n      at load (/a.js:3:4)\n}",
  "AggregateError\n    at run (/a.js:1:2) \{\n  [errors]: [\n    Error: bad\n        at load (/a.js:3:4)\n  ]\n}",
  "A.SendException: no\n ---> A.NetException: slow\n   at Net.Socket.Open()\n   --- End of inner exception stack trace ---",
  "A.SendException: no\n   at Net.Socket.Open()\n--- End of stack trace from previous location ---",
  "Stack overflow.\nRepeat 400 times:\n--------\n   at Pdf.Box.Measure()\n--------",
  "Repeat 400 times:\n--------\n   at Pdf.Box.Measure()\n--------\n   at Pdf.Program.Main()",
  "  File \"a.py\", line 3\n    x =\n       ^\nSyntaxError: invalid syntax",
  "Traceback (most recent call last):\n  File \"a.py\", line 3, in walk\n  [Previous line repeated 96 more times]",
  """
    KeyError: 0

    The above exception was the direct cause of the following exception:

    Traceback (most recent call last):
      File "a.py", line 3, in load
    a.Stale: no
    """,
  """
      + Exception Group Traceback (most recent call last):
      |   File "a.py", line 8, in main
      | ExceptionGroup: unhandled errors in a TaskGroup (1 sub-exception)
      +-+---------------- 1 ----------------
        | Traceback (most recent call last):
        |   File "a.py", line 2, in look
        | KeyError: '2W'
        +------------------------------------
    """,
]

pub const all_traces: List<Text> = odd_shapes + page_traces

const other_lines = [
  "INFO login user=a.okafor password=hunter2",
  "",
  "----------",
  "INFO listed a.okafor ... 6 more",
  "2027-01-08 02:14:07 paid 4031-7729-06 at 02:14:07",
  `{"user":"a.okafor","note":"a\n  b"}`,
]

pub fn some_lines(picks: [u8]) -> Text {
  picks.map(pick => "{other_lines[pick % other_lines.size]}\n").join("")
}

// A message that holds another service's trace.
pub const quoted = `500 {"trace":"b.OtherError: no\n\tat b.Other.run(Other.java:1)"}`

// Single lines to shuffle.
pub const scraps: List<Text> = odd_shapes.flat_map(trace => trace.lines().map(line => "{line}"))
  + other_lines.map(line => "{line}")
  + ["WARN retrying after java.net.SocketException: reset", " ---> Using cache", "a.Runner: failed"]
  + ["HttpError: {quoted}", "INFO got {quoted}"]

// Python 3.11 printed this one, which is shortened. It leaves a message's second line unindented.
pub const python_group = """
    + Exception Group Traceback (most recent call last):
    |   File "/app/g.py", line 6, in <module>
    | ExceptionGroup: g (3 sub-exceptions)
    +-+---------------- 1 ----------------
      | Traceback (most recent call last):
      |   File "/app/g.py", line 1, in f
      | KeyError: 1
      +---------------- 2 ----------------
      | Exception Group Traceback (most recent call last):
      |   File "/app/g.py", line 3, in c
      | ExceptionGroup: in (2 sub-exceptions)
      +-+---------------- 1 ----------------
        | Traceback (most recent call last):
        |   File "/app/g.py", line 1, in f
        | TypeError: b
  ValueError: two
        +---------------- 2 ----------------
        | OSError: a
        +------------------------------------
      +---------------- 3 ----------------
      | Traceback (most recent call last):
      |   File "/app/g.py", line 1, in f
      | ValueError: 3
      +------------------------------------

  The above exception was the direct cause of the following exception:

  Traceback (most recent call last):
    File "/app/g.py", line 7, in <module>
  RuntimeError: w
  """

// Node 22 printed this one, which is shortened too.
pub const node_group = """
  AggregateError: g
      at main (/app/g.js:3:13) \{
    [errors]: [
      Error: a ]
          at a (/app/g.js:2:35) \{
        args: [Array]
      },
      AggregateError: in
          at b (/app/g.js:3:38) \{
        [errors]: [
          Error: c
              at c (/app/g.js:3:74)
        ]
      },
      Error: d
          at d (/app/g.js:3:74)
    ]
  }
  """

// This one is written by hand.
pub const dotnet_group = """
  A.BatchException: no
   ---> System.AggregateException: One or more errors occurred. (a) (b)
   ---> System.TimeoutException: a
     at A.Mail.Send()
     --- End of inner exception stack trace ---
     at A.Batch.Wait()
   ---> (Inner Exception #1) A.SendException: b
   ---> System.IO.IOException: c
     at A.Disk.Write()
     --- End of inner exception stack trace ---
     at A.Mail.Spool()<---

     --- End of inner exception stack trace ---
     at A.Program.Main()
  """

pub const groups: List<Text> = [python_group, node_group, dotnet_group]
