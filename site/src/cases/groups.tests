// A group's later errors aren't traces, and don't hide the trace that comes after them.
import ../helpers/answers { has_just }
import ../helpers/printing { prefixed }
import ../helpers/samples { dotnet_group, groups, node_group, python_group }
import ../rules/log { Log }

const followers: List<Text> = groups + [
  "a.JobError: no\n\tat a.Job.run(Job.java:1)",
  "Error: no\n    at run (/a.js:1:2)",
  "A.SendException: no ---> A.NetException: slow\n   at Net.Socket.Open()",
  "Traceback (most recent call last):\n  File \"a.py\", line 3, in load\n    ])\nKeyError: 0",
]

fn any_form(text: Str) -> Text {
  (before, after) = each(("", ""), ("[02:14:07]", ""), ("web-1 | ", ""), ("", " | 02:14:07"))
  prefixed(text, before, suffix: after)
}

fn has_both(first: Text, second: Text) -> Bool {
  size = first.count("\n") + 1
  text = any_form("{first}\n{second}")
  lines = text.lines()
  has_just(text, [(lines[..size].join("\n"), 1), (lines[size..].join("\n"), size + 1)])
}

test "a group is one trace, whatever comes next" {
  group = groups[each(0..groups.size)]
  expect Log(group).entries.size == 1
  next = followers + ["AccessDenied: no\n    at run (/a.js:1:2)"]
  expect has_both(group, next[each(0..next.size)])
}

test "a group that was cut off among its later errors is still one trace" {
  (group, first_later) = each((python_group, 8), (node_group, 8), (dotnet_group, 7))
  cut = group.lines()[..first_later + each(0..7)].join("\n")
  expect Log(cut).entries.size == 1
  expect has_both(cut, followers[each(0..followers.size)])
}

test "a Node group's errors may be called anything" {
  entries = Log(node_group.replace(" Error: ", " NoSuchKey: ")).entries
  expect entries.map(entry => entry.reading.trace.causes.map(cause => copy cause.kind))
    == [["NoSuchKey", "AggregateError"]]
}

test "a Node group is one trace with no frames of its own, or with no indents" {
  frameless =
    "[AggregateError: All promises were rejected] \{\n{node_group.lines()[2..].join("\n")}"
  flat = "AggregateError\nat f (/a.js:1:2) \{\n[errors]: [\n"
    + "Error: a\nat g (/a.js:3:4),\nError: b\nat h (/a.js:5:6)\n]\n}"
  group = each(frameless, flat)
  entries = Log("{group}\n{group}\n{followers[4]}").entries
  expect entries.map(entry => copy entry.reading.trace.causes[0].message)
    == if group == flat { ["a", "a", "no"] } else { ["a ]", "a ]", "no"] }
}
