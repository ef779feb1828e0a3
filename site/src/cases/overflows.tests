// The calls here are from real overflows in Java, Node and Python, at several sizes of stack.
import ../helpers/answers { known, library_with, ranking }
import ../helpers/printing {
  funds_traceback, java_frames, node_frames, python_frames, python_joint,
}
import ../helpers/samples { funds_run, info }
import ../rules/chain { Chain, chain_of }
import ../rules/crashes { crashes_in }
import ../rules/log { Log }
import ../rules/parse { parse }
import ./riskgrid

test "Java's overflow has one score, whatever its loop was calling" {
  under = each(
    "",
    "util.HashMap.values",
    "util.HashMap$HashIterator.<init> util.HashMap$ValueIterator.<init> util.HashMap$Values.iterator",
    """
      lang.String.coder lang.String.length lang.AbstractStringBuilder.append
      lang.StringBuilder.append lang.StringBuilder.append util.AbstractCollection.toString
      lang.String.valueOf lang.StringBuilder.append
      """,
  )
  rollup = "com.marlow.ledgerline.rollup."
  turn = java_frames("Rollup.sumChildren CostCenter.total Rollup.visit", package: rollup)

  // With the smallest stack, the trace is short enough to reach main.
  turns = each(turn.repeat(340), turn.repeat(267) + java_frames("Rollup.main", package: rollup))
  trace = "java.lang.StackOverflowError\n{java_frames(under, package: "java.base/java.")}{turns}"
  expect ranking(known, trace) == ["KE-104 100"]
}

test "Node's overflow has one chain, though Array.map is both in its loop and under it" {
  calls = each(
    "<anonymous> map key resolve map flatten resolve map flatten resolve",
    "map key resolve map flatten resolve map flatten resolve map",
    "flatten resolve map flatten resolve map flatten resolve map flatten",
  )
  trace = parse("RangeError: Maximum call stack size exceeded\n{node_frames("/app/n", calls)}")
  expect chain_of(trace).calls == ["n.flatten", "n.map", "n.resolve"]
}

test "Python's overflow has one score, whatever its loop was calling" {
  under = each("", "dumps", "dumps encode _iterencode _iterencode_dict _iterencode_dict")
  turn = "  File \"funds.py\", line 4, in look_through\n    return look_through(fund)\n"
  trace = """
    {riskgrid.command}
      File "portfolio.py", line 120, in exposures
    {turn.repeat(3)}  [Previous line repeated {each(90, 990)} more times]
    {turn}{python_frames("json/encoder", under)}RecursionError: maximum recursion depth exceeded
    """
  expect ranking(known, trace) == ["KE-304 100"]
}

// With the first run written up, the runs are one crash, and each finds that write-up at 100.
fn are_one_crash(runs: [Text]) -> Bool {
  library = library_with(runs[..1])
  crashes = crashes_in(library, Log(runs.join("\n{info}\n")).chains())
  crashes.map(crash => crash.traces.size) == [runs.size]
    and runs.all(run => ranking(library, run) == ["MY-1 100"])
}

test "Python's overflow has one score if its recursion catches it and wraps it" {
  expect are_one_crash([0, 1, 2, 3].map(funds_run))
}

// Java prints 1,024 frames of each error, but only counts those that end both.
fn wrap_run(under: Str, prints_loop: Bool) -> Text {
  formatting = "{under} text.DecimalFormatSymbols.initialize util.Formatter.format util.Formatter.format lang.String.format"
  left = 1024 - formatting.words().list().size
  rest = if prints_loop {
    java_frames("visit total ".repeat(512), package: "Wrap.").lines()[..left].join("\n")
  } else {
    "\t... {left} more"
  }

  "Exception in thread \"main\" java.lang.IllegalStateException: loop\n"
    + java_frames("total visit ".repeat(512), package: "Wrap.")
    + "Caused by: java.lang.StackOverflowError\n{java_frames(formatting, package: "java.base/java.")}{rest}"
}

test "Java's wrapped overflow has one score, whether or not it's printed with its loop" {
  runs: List<Text> = [
    wrap_run("lang.Character.getType util.stream.IntPipeline.findFirst", true),
    wrap_run(
      "lang.CharacterData00.getType lang.Character.getType util.stream.IntPipeline.findFirst",
      false,
    ),
    wrap_run("lang.StringUTF16.charAt", false),
  ]
  expect are_one_crash(if each(true, false) { runs } else { runs.reversed() })
}

type Runtime = python | java | node

// A recursion of `size` calls. The call `catcher` catches its overflow, and may have a helper make
// the wrapper. With `wraps_all`, Python's catches that wrapper too, in every turn.
data Program { runtime: Runtime, size: u8, catcher: u8, has_helper: Bool, wraps_all: Bool }

// How deep one run went, where it stopped, and what it was calling. Java may only count the loop.
data Depth { turns: u8, starts: u8, stop: u8, under: List<Bool>, counts_loop: Bool }

fn error_of(runtime: Runtime, heading: Str, calls: [Text]) -> Text {
  match runtime {
    :python => "{funds_traceback(calls.reversed().join(" "))}{heading}\n"
    :java => "{heading}\n{java_frames(calls.first_items(100).join(" "), package: "a.Job.")}"
    :node => "{heading}\n{node_frames("/a", calls.first_items(10).join(" "))}"
  }
}

// What the run prints, and what it would print if nothing caught the overflow.
fn outputs_of(program: Program, depth: Depth) -> (Text, Text) {
  runtime = program.runtime
  turn = List.filled_by(1 + program.size % 3, at => "step{at}")
  calling = depth.under.first_items(if runtime is :node { 2 } else { 12 })
  under = calling.map(it => "{if it { "format" } else { "append" }}")
  stack = under
    + turn[depth.stop % turn.size..].list()
    + turn.repeat(20 + depth.turns % 99)
    + List.filled(1 + depth.starts % 9, "start")
    + ["main"]
  caught = stack.find(turn[program.catcher % turn.size]) else panic("it's in every turn")
  helper: List<Text> = if program.has_helper { ["wrap"] } else { [] }
  wrapper = error_of(runtime, "a.LoopError: no", helper + stack[caught..].list())
  match runtime {
    :python => {
      var errors: List<Text> = [error_of(runtime, "RecursionError", stack[..caught + 1])]
      var from = caught
      while program.wraps_all and stack.get(from + turn.size) == stack[from] {
        errors.push(
          error_of(runtime, "a.LoopError: no", helper + stack[from..from + turn.size + 1].list())
        )
        from += turn.size
      }

      errors.push(error_of(runtime, "a.LoopError: no", helper + stack[from..].list()))
      (errors.join(python_joint), error_of(runtime, "RecursionError", stack))
    }
    :java => {
      alone = error_of(runtime, "java.lang.StackOverflowError", stack)
      counted = "{error_of(runtime, "java.lang.StackOverflowError", stack[..caught])}\t... 99 more"
      ("{wrapper}Caused by: {if depth.counts_loop { counted } else { alone }}", alone)
    }
    :node => {
      alone = error_of(runtime, "RangeError: Maximum call stack size exceeded", stack)
      ("{wrapper.trim_end()} \{\n  [cause]: {alone}}", alone)
    }
  }
}

test "an overflow that its recursion wraps ranks as it would unwrapped, however deep it went" (
  program: Program,
  depth: Depth,
) {
  shallow = Depth { turns: 0, starts: 0, stop: 0, under: [], counts_loop: false }
  (wrapped, unwrapped) = outputs_of(program, shallow)
  chain = chain_of(parse(outputs_of(program, depth).0))
  expect chain == chain_of(parse(wrapped))

  // A helper that's called in every turn is part of the loop.
  in_loop = program.runtime is :python and program.wraps_all
  expect Chain { ..chain, calls: chain.calls.filter(call => not in_loop or call != "funds.wrap") }
    == chain_of(parse(unwrapped))
}

test "an overflow that's wrapped outside its loop keeps it, however deep its wrapper's recursion" {
  runtime = Runtime.all[each(0..3)]
  (stack, retries) = (["visit", "sum", "total"].map(call => "{call}").repeat(11), each(1, 5, 60))
  wrapper = error_of(runtime, "a.JobError: no", ["guard"] + List.filled(retries, "retry"))
  text = match runtime {
    :python => error_of(runtime, "RecursionError", stack + ["guard"]) + python_joint + wrapper
    :java => "{wrapper}Caused by: {error_of(runtime, "java.lang.StackOverflowError", stack)}"
    :node =>
      "{wrapper}[cause]: {error_of(runtime, "Error: Maximum call stack size exceeded", stack)}"
  }

  calls = chain_of(parse(text)).calls.map(call => "{call.cut_last('.').1 else ""}")
  expect calls[..3].sorted() == ["sum", "total", "visit"] and calls[3..] == ["guard", "retry"]
}

test "what wraps an overflow further out still counts, and so does a loop that a helper guards" {
  java = "a.JobError: no\n{java_frames("main", package: "a.Job.")}Caused by: {wrap_run("lang.String.of", each(true, false)).cut_text(`" `).1 else ""}"
  expect chain_of(parse(java)).calls == ["Wrap.total", "Wrap.visit", "a.Job.main"]
  python = funds_run(each(0, 1)).replace(funds_traceback("holdings expand"), funds_traceback(""))
  expect chain_of(parse(python)) == chain_of(parse(funds_run(0)))
}

// This one is written by hand.
test ".NET's overflow has one chain, whether or not its loop is printed as a count" {
  under = each("", "   at System.String.Concat(String a)\n   at Pdf.Box.Name()\n")
  turn = "   at Pdf.Box.Measure()\n   at Pdf.Layout.Arrange(Box box)\n"
  rule = "-".repeat(32)
  turns = each(
    turn.repeat(400),
    "Repeat 400 times:\n{rule}\n{turn}{rule}\n",
    "Repeated 400 times:\n{rule}\n{turn}{rule}\n",
  )
  text = "Stack overflow.\n{under}{turns}   at Pdf.Program.Main()"
  trace = parse(text.replace("\n", each("\n", " 02:14:07\n")))
  expect chain_of(trace).calls == ["Pdf.Box.Measure", "Pdf.Layout.Arrange", "Pdf.Program.Main"]
  expect trace.causes[0].frames.sum(frame => frame.times) == 801 + under.lines().size
}

// An overflow's frames have their parameters' types, but not their names.
test ".NET's overflow isn't read as Java when its first call has one parameter" {
  turns = "   at Pdf.Layout.Arrange(Pdf.Box)\n".repeat(400)
  trace =
    parse("Stack overflow.\n   at Pdf.Box.Name(System.String)\n{turns}   at Pdf.Program.Main()")
  expect chain_of(trace).calls == ["Pdf.Layout.Arrange", "Pdf.Program.Main"]
}
