// Wraps every trace that comes with the page in what logs add, such as timestamps of many forms.
import json
import ../helpers/printing { prefixed, stamps, unindented }
import ../helpers/samples { write_up_traces }
import ../rules/chain { chain_of }
import ../rules/parse { parse }
import ../rules/values { scrub }
import ./examples { Example }

// The examples keep their logs' own lines here. The overflow's first 30 lines are enough.
const pastes: List<Text> = write_up_traces
  + Example.all.map(example => "{example.trace().lines().first_items(30).join("\n")}\n")

// A search sees nothing of a trace but its chain. One that's saved is scrubbed before it's read.
fn reads_as(changed: Str, trace: Str) -> Bool {
  chain = chain_of(parse(trace))
  chain_of(parse(changed)) == chain and chain_of(parse(scrub(changed).text)) == chain
}

test "a log's line that ends in a timestamp isn't taken for a call" {
  note = "Job failed at {stamps[each(0..stamps.size)]}"
  for trace in pastes {
    expect reads_as("{note}\n{trace}", trace) and reads_as("{trace}\n{note}", trace)
    expect reads_as(trace.replace("\n", "\n{note}\n"), trace)
  }
}

test "a timestamp before each line changes nothing, with or without a space or an indent" {
  stamp = stamps[each(0..stamps.size)]
  for prefix in ["{stamp} ", "[{stamp}]", "{stamp}|", "{stamp}:", "INFO ({stamp}) - "] {
    for trace in pastes {
      expect reads_as(prefixed(unindented(trace), prefix), trace)
      expect reads_as(prefixed(trace, prefix), trace)
    }
  }
}

test "a timestamp changes nothing after a container's name" {
  prefix = "web-1 | {stamps[each(0..stamps.size)]} "
  for trace in pastes {
    expect reads_as(prefixed(unindented(trace), prefix), trace)
    expect reads_as(prefixed(trace, prefix), trace)
  }
}

test "a timestamp after each line changes nothing" {
  stamp = stamps[each(0..stamps.size)]
  for suffix in [" {stamp}", "\t{stamp}", " [{stamp}]", " | {stamp}"] {
    for trace in pastes { expect reads_as(trace.replace("\n", "{suffix}\n"), trace) }
  }
}

test "a timestamp may touch the line's first word, or follow a container's name" {
  prefix = each("02:14:07", "2027-01-08T02:14:07.311", "1799416991482", "web-1 | [02:14:07]")
  for trace in pastes { expect reads_as(prefixed(unindented(trace), prefix), trace) }
}

test "each line may have a timestamp of its own form, or none" (which: u8, forms: List<u8?>) {
  trace = pastes[which % pastes.size]
  var changed = ""
  for at, line in trace.lines() {
    if forms.get(at % max(forms.size, 1)) is some(some(form)) {
      changed.add("[{stamps[form % stamps.size]}]")
    }

    changed.add("{line}\n")
  }

  expect reads_as(changed, trace)
}

test "a timestamp in an error's message changes nothing" {
  stamp = stamps[each(0..stamps.size)]
  for trace in pastes {
    changed = trace.replace("Exception: ", "Exception: at {stamp} ")
    expect reads_as(changed.replace("Error: ", "Error: at {stamp} "), trace)
  }
}

fn on_windows(trace: Str) -> Text {
  trace
    .replace("/app/node_modules/tellerkit/", `C:\runs\node_modules\tellerkit\`)
    .replace("/opt/venv/site-packages/riskgrid/", `C:\new\riskgrid\`)
    .replace("/src/", `C:\temp\`)
    .replace("\n", "\r\n")
}

fn colored(trace: Str) -> Text {
  (gray, plain) = ("\u{1b}[38;5;90m", "\u{1b}[0m")
  marked = trace.replace("(", "{gray}({plain}").replace(": ", "{plain}: ")
  prefixed(marked, gray, suffix: "{plain}\u{1b}[K")
}

// Go's and Gson's JSON spell out these characters, and PHP's spells out slashes.
fn in_record(trace: Str, escapes_more: Bool) -> Text {
  var quoted = json.encode("{trace.trim_end()}")
  if escapes_more { quoted = quoted.replace("<", `\u003c`).replace("/", `\/`) }
  "\{\"level\":\"error\",\"stack\":{quoted},\"time\":\"2027-01-08T02:14:07Z\"}"
}

// As Python prints a string.
fn in_quotes(trace: Str) -> Text {
  "'{trace.trim_end().replace(`\`, `\\`).replace("'", `\'`).replace("\r", `\r`).replace("\n", `\n`)}'"
}

test "a trace reads the same however a log has wrapped it" {
  (is_windows, is_colored, wrapping) = (each(false, true), each(false, true), each(0..5))
  for trace in pastes {
    var logged = copy trace
    if is_windows { logged = on_windows(logged) }
    if is_colored { logged = colored(logged) }
    logged = match wrapping {
      1 | 2 => in_record(logged, wrapping == 2)
      3 => "INFO failed with {in_quotes(logged)}"
      4 => prefixed(logged, "Error:  ")
      else => logged
    }

    expect reads_as("starting\n{logged}\ndone", trace)
  }
}

test "escapes in a message, or in another line of the log, leave a trace alone" {
  escaped = each(`{"a":"b\n  c"}`, `{"trace":"b.OtherError: no\n\tat b.Other.run(Other.java:1)"}`)
  for trace in pastes {
    changed = on_windows(trace).replace("Exception: ", "Exception: {escaped} ")
    expect reads_as(`got "a\n  b"` + "\n{changed}", trace)
  }
}
