// The known cases, and what they say about how much each call is worth.
import unicode
import ./accounts { Masked }
import ./frameworks { is_framework }
import ./write_up { Case }

// A runtime's own plumbing says nothing about a failure, however few cases happen to have it.
const plumbing = [
  "java.lang.reflect.", "java.lang.invoke.", "java.lang.Thread.", "java.security.AccessController.",
  "java.util.concurrent.", "java.util.stream.", "java.util.Optional.map", "java.util.Optional.if",
  "java.util.TimerThread.", "jdk.internal.reflect.", "jdk.proxy", "sun.reflect.", "com.sun.proxy.",
  "org.junit.", "org.springframework.aop.", "org.springframework.cglib.", "runpy.", "importlib.",
  "threading.", "asyncio.", "concurrent.futures.", "multiprocessing.pool.",
  "multiprocessing.process.", "functools.", "contextlib.", "unittest.", "node:internal/", "node:_",
  "node:events.", "node:async_hooks.", "node:domain.", "node:diagnostics_channel.", "Promise.",
  "new Promise", "Array.", "Map.forEach", "Set.forEach", "Generator.next", "System.Runtime.",
  "System.Threading.", "System.Reflection.",
]

// Each of Java's collections has its own forEach and forEachRemaining.
fn is_java_loop(call: Str) -> Bool { call.starts_with("java.") and call.contains(".forEach") }

// With fewer cases than this, what a tool's cases share is more likely one fault than boilerplate.
const fewest_cases_for_a_tool = 5

// Only a telling call has any weight. `cases` is how many have it, which may be none.
pub type Standing = plumbing | framework | common | telling(cases: Size)

// `standings` remembers the answer for each call that the cases have.
pub type Library { pub readonly cases: List<Case>, standings: Map<Text, Standing> }
  claim every call, standing in @standings { is_standing_of(standing, @cases, call) }
  claim every call: Text { @standings.has(call) or tools_with(@cases, call).is_empty() }

pub fn Library.new(take cases: List<Case>) -> Library {
  claim result.cases == old cases

  holders = tools_by_call(cases)
  built_in = cases.filter(case => case.is_built_in)
  built_in_holders = tools_by_call(built_in)
  var standings = Map<Text, Standing>()
  for call, tools in holders {
    was_common =
      not built_in.is_empty() and is_common(built_in, call, built_in_holders.get(call) else [])
    standings[call] = standing_among(cases, call, tools, was_common)
  }

  Library { cases, standings }
}

// The tool of each case that has a call.
spec fn tools_with(cases: [Case], call: Text) -> [Text] {
  cases.filter(case => case.has(call)).map(case => case.write_up.tool.text)
}

fn tools_by_call(cases: [Case]) -> Map<Text, List<Text>> {
  claim every call: Text { (result.get(call) else []) == tools_with(cases, call) }

  var holders = Map<Text, List<Text>>()
  for at, case in cases {
    invariant every call: Text { (holders.get(call) else []) == tools_with(cases[..at], call) }

    calls = Set.of(case.chain.calls)
    for call in calls {
      invariant every other: Text {
        (holders.get(other) else []) == tools_with(
          cases[..if calls.has(other) and not _rest.has(other) { at + 1 } else { at }],
          other,
        )
      }

      holders.get_or_insert(call, []).push(case.write_up.tool.text)
    }
  }

  holders
}

pub fn Library.tools(self) -> List<Text> { Set.of(@cases.map(case => "{case.tool()}")).keys() }

pub fn Library.versions_of(self, tool: Str) -> List<Text> {
  Set.of(@cases.flat_map(case => if case.tool() == tool { case.versions() } else { [] })).keys()
}

// A tool's name as the other cases already have it.
pub fn Library.spelling_of(self, tool: Str, except_id: Str?) -> Text {
  key = unicode.name_key(tool)
  for case in @cases {
    if except_id != case.id and unicode.name_key(case.tool()) == key { return case.tool() }
  }

  tool
}

// Gives each tool the first spelling that it has, so that one tool doesn't get two facets.
pub fn with_one_spelling(take cases: List<Case>) -> List<Case> {
  var spellings = Map<Text, Masked>()
  for edit case in cases {
    case.write_up.tool = spellings.get_or_insert(unicode.name_key(case.tool()), case.write_up.tool)
  }

  cases
}

// "Nearly every case" is three in four, of the whole library or of a tool with five cases or more.
pub spec fn is_in_nearly_every_case(cases: [Case], call: Text) -> Bool {
  cases.count(case => case.has(call)) * 4 >= cases.size * 3 or any case in cases {
    case.has(call) and is_in_nearly_all_of(cases, case.tool(), call)
  }
}

spec fn is_in_nearly_all_of(cases: [Case], tool: Str, call: Text) -> Bool {
  total = cases.count(case => case.tool() == tool)
  total >= 5 and 4 * cases.count(case => case.tool() == tool and case.has(call)) >= 3 * total
}

spec fn is_plumbing(call: Text) -> Bool {
  is_java_loop(call) or any prefix in plumbing { call.starts_with(prefix) }
}

// No write-up that's added can make one of these calls count.
pub spec fn is_always_noise(cases: [Case], call: Text) -> Bool {
  is_plumbing(call) or is_framework(call) or is_common_at_first(cases, call)
}

// It's in nearly every case while the library has only those that came with the page.
spec fn is_common_at_first(cases: [Case], call: Text) -> Bool {
  built_in = cases.filter(case => case.is_built_in)
  not built_in.is_empty() and is_in_nearly_every_case(built_in, call)
}

pub spec fn is_telling(cases: [Case], call: Text) -> Bool {
  not is_always_noise(cases, call) and not is_in_nearly_every_case(cases, call)
}

// README.md's formula, with each factor in thousandths.
pub spec fn weight_at(cases: [Case], calls: [Text], at: Int) -> Int {
  require 0 <= at < calls.size

  if not is_telling(cases, calls[at]) { return 0 }
  have_it = max(cases.count(case => case.chain.calls.has(calls[at])), 1)
  before = calls[..at].count(call => is_telling(cases, call))
  max(2000 / (have_it + 1), 1) * max(2000 / (before + 2), 1)
}

spec fn is_standing_of(standing: Standing, cases: [Case], call: Text) -> Bool {
  match standing {
    :plumbing => is_plumbing(call)
    :framework => not is_plumbing(call) and is_framework(call)
    :common => not is_plumbing(call) and not is_framework(call) and not is_telling(cases, call)
    :telling(count) => is_telling(cases, call) and count == cases.count(case => case.has(call))
  }
}

// `have_it` is how many of the tool's cases have a call. Most calls are too rare to need the total.
fn is_usual_for(cases: [Case], tool: Text, have_it: Int) -> Bool {
  if have_it * 4 < fewest_cases_for_a_tool * 3 { return false }
  total = cases.count(case => case.tool() == tool)
  total >= fewest_cases_for_a_tool and have_it * 4 >= total * 3
}

fn standing_among(cases: [Case], call: Text, tools: [Text], was_common: Bool) -> Standing {
  proved require tools == tools_with(cases, call)
  proved require was_common == is_common_at_first(cases, call)
  claim is_standing_of(result, cases, call)

  if is_java_loop(call) or plumbing.any(prefix => call.starts_with(prefix)) { return :plumbing }
  if is_framework(call) { return :framework }
  if was_common or is_common(cases, call, tools) { :common } else { :telling(tools.size) }
}

fn is_common(cases: [Case], call: Text, tools: [Text]) -> Bool {
  proved require tools == tools_with(cases, call)
  claim result == is_in_nearly_every_case(cases, call)

  if tools.size * 4 >= cases.size * 3 { return true }
  distinct = Set.of(tools)
  for tool in distinct {
    invariant every done in tools {
      _rest.has(done) or not is_in_nearly_all_of(cases, done, call)
    }

    have_it = tools.count(other => other == tool)
    prove have_it == cases.count(case => case.tool() == tool and case.has(call))
    if is_usual_for(cases, tool, have_it) { return true }
  }

  false
}

pub fn Library.standing(self, call: Text) -> Standing {
  claim is_standing_of(result, @cases, call)

  @standings.get(call) else standing_among(@cases, call, [], false)
}

// The weight of each call in a chain. Noise doesn't count toward the distance from the failure.
pub fn Library.weigh(self, calls: [Text]) -> List<Int> {
  claim result.size == calls.size
  claim every at in 0..calls.size { result[at] == weight_at(@cases, calls, at) }

  var weights = List<Int>(), distance: Size = 0
  for at, call in calls {
    invariant distance == calls[..at].count(before => is_telling(@cases, before))
    invariant weights.size == at
      and every done in 0..at { weights[done] == weight_at(@cases, calls, done) }

    if @standing(call) is :telling(cases) {
      weights.push(weight(cases, distance))
      distance += 1
    } else {
      weights.push(0)
    }
  }

  weights
}

// The weight of a call that's at the failure, and in one case at most.
pub const heaviest = 1_000_000

// A call is worth half as much if three cases have it, or if it's two calls from the failure.
fn weight(cases: Size, distance: Size) -> Int {
  claim 0 < result <= heaviest

  falling(max(cases, 1) - 1) * falling(distance)
}

fn falling(steps: Size) -> Int { max(2000 / (steps + 2), 1) }

pub proof fn rarer_and_nearer_weighs_no_less(rare: Size, near: Size, usual: Size, far: Size) {
  require rare <= usual and near <= far
  claim weight(rare, near) >= weight(usual, far)
}
