// A group's later errors aren't traces, and don't hide the trace that comes after them.
import ../helpers/printing { prefixed }
import ../rules/log { Log }
import ./several_traces { has_just }

// Python 3.11 printed this one, which is shortened. It leaves a message's second line unindented.
const python = """
    + Exception Group Traceback (most recent call last):
    |   File "/app/g.py", line 6, in <module>
    | ExceptionGroup: g (3 sub-exceptions)
    +-+---------------- 1 ----------------
      | Traceback (most recent call last):
      |   File "/app/g.py", line 1, in f
      | KeyError: 1
      +---------------- 2 ----------------
      | Exception Group Traceback (most recent call last):
      |   File "/app/g.py", line 3, in c
      | ExceptionGroup: in (2 sub-exceptions)
      +-+---------------- 1 ----------------
        | Traceback (most recent call last):
        |   File "/app/g.py", line 1, in f
        | TypeError: b
  ValueError: two
        +---------------- 2 ----------------
        | OSError: a
        +------------------------------------
      +---------------- 3 ----------------
      | Traceback (most recent call last):
      |   File "/app/g.py", line 1, in f
      | ValueError: 3
      +------------------------------------

  The above exception was the direct cause of the following exception:

  Traceback (most recent call last):
    File "/app/g.py", line 7, in <module>
  RuntimeError: w
  """

// Node 22 printed this one, which is shortened too.
const node = """
  AggregateError: g
      at main (/app/g.js:3:13) \{
    [errors]: [
      Error: a ]
          at a (/app/g.js:2:35) \{
        args: [Array]
      },
      AggregateError: in
          at b (/app/g.js:3:38) \{
        [errors]: [
          Error: c
              at c (/app/g.js:3:74)
        ]
      },
      Error: d
          at d (/app/g.js:3:74)
    ]
  }
  """

// This one is written by hand.
const dotnet = """
  A.BatchException: no
   ---> System.AggregateException: One or more errors occurred. (a) (b)
   ---> System.TimeoutException: a
     at A.Mail.Send()
     --- End of inner exception stack trace ---
     at A.Batch.Wait()
   ---> (Inner Exception #1) A.SendException: b
   ---> System.IO.IOException: c
     at A.Disk.Write()
     --- End of inner exception stack trace ---
     at A.Mail.Spool()<---

     --- End of inner exception stack trace ---
     at A.Program.Main()
  """

pub const groups: List<Text> = [python, node, dotnet]

const followers: List<Text> = groups + [
  "a.JobError: no\n\tat a.Job.run(Job.java:1)",
  "Error: no\n    at run (/a.js:1:2)",
  "A.SendException: no ---> A.NetException: slow\n   at Net.Socket.Open()",
  "Traceback (most recent call last):\n  File \"a.py\", line 3, in load\n    ])\nKeyError: 0",
]

fn any_form(text: Str) -> Text {
  (before, after) = each(("", ""), ("[02:14:07]", ""), ("web-1 | ", ""), ("", " | 02:14:07"))
  prefixed(text, before, suffix: after)
}

fn has_both(first: Text, second: Text) -> Bool {
  size = first.count("\n") + 1
  text = any_form("{first}\n{second}")
  lines = text.lines()
  has_just(text, [(lines[..size].join("\n"), 1), (lines[size..].join("\n"), size + 1)])
}

test "a group is one trace, whatever comes next" {
  group = groups[each(0..groups.size)]
  expect Log(group).entries.size == 1
  next = followers + ["AccessDenied: no\n    at run (/a.js:1:2)"]
  expect has_both(group, next[each(0..next.size)])
}

test "a group that was cut off among its later errors is still one trace" {
  (group, first_later) = each((python, 8), (node, 8), (dotnet, 7))
  cut = group.lines()[..first_later + each(0..7)].join("\n")
  expect Log(cut).entries.size == 1
  expect has_both(cut, followers[each(0..followers.size)])
}

test "a Node group's errors may be called anything" {
  entries = Log(node.replace(" Error: ", " NoSuchKey: ")).entries
  expect entries.map(entry => entry.reading.trace.causes.map(cause => copy cause.kind))
    == [["NoSuchKey", "AggregateError"]]
}

test "a Node group is one trace with no frames of its own, or with no indents" {
  frameless = "[AggregateError: All promises were rejected] \{\n{node.lines()[2..].join("\n")}"
  flat = "AggregateError\nat f (/a.js:1:2) \{\n[errors]: [\n"
    + "Error: a\nat g (/a.js:3:4),\nError: b\nat h (/a.js:5:6)\n]\n}"
  group = each(frameless, flat)
  entries = Log("{group}\n{group}\n{followers[4]}").entries
  expect entries.map(entry => copy entry.reading.trace.causes[0].message)
    == if group == flat { ["a", "a", "no"] } else { ["a ]", "a ]", "no"] }
}
