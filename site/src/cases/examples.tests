// Each example finds its write-up, whatever its line numbers, timestamps and depth.
import ../helpers/answers { known, ranking }
import ../helpers/printing { renumbered }
import ../rules/parse { parse }
import ../rules/search { search }
import ../rules/values { scrub }

fn best_id(text: Str) -> Text { search(known, parse(text)).first()?.case.id else "none" }

test "each example finds the write-up that it was written for" {
  best = Example.all.map(example => best_id(example.trace()))

  // The night's first trace is a harmless retry.
  expect best == ["KE-101", "KE-301", "KE-401", "KE-501", "KE-104", "none", "none"]
}

test "line numbers, timestamps and recursion don't change a ranking" (
  example: Example,
  number: u32,
  seconds: u32,
  start: u8,
  length: u8,
  turns: u8,
) {
  trace = example.trace()
  lines = trace.lines().first_items(30).list()
  from = start % lines.size
  block = lines[from..].first_items(length % 4)
  repeats = if block.all(line => line.starts_with("  at ") or line.starts_with("  File ")) {
    turns % 8
  } else {
    0
  }

  deeper = lines[..from].list() + block.repeat(repeats) + lines[from..].list()
  time = Moment.checked_from_ms(Int(seconds) * 997) else return
  changed = deeper.map(line => "{time} {renumbered(line, number)}").join("\n")
  expect ranking(known, changed) == ranking(known, trace)
}

test "each write-up is found as before when its line numbers change" {
  number: u32 = each(0, 7, 12, 2027, 40_317_729)
  for case in known.cases {
    trace = case.write_up.trace.text
    expect ranking(known, trace.lines().map(line => renumbered(line, number)).join("\n"))
      == ranking(known, trace)
  }
}

test "an overflow ranks the same wherever in its loop it begins and ends" {
  trace = Example.overflow.trace()
  frames = trace.lines()[each(1..4)..each(20..23)].map(line => "{line}\n").join("")
  expect ranking(known, "java.lang.StackOverflowError\n{frames}") == ["KE-104 100"]
}

test "a trace reads the same after it's been masked and saved" (example: Example) {
  expect parse(scrub(example.trace()).text) == parse(example.trace())
}
