import ./fixtures { library_of }
import ./write_up { Draft }

fn found_in(draft: Draft) -> List<Problem> { problems_with(draft.masked(), library_of("a b")) }

test "a write-up needs its fields, and a call that could be found" {
  expect found_in(Draft { title: " " }) == [:no_title, :no_tool, :no_version, :no_fix, :no_calls]
  whole = Draft { title: "T", tool: "Loom", versions: ["1"], fix: "F", trace: "at a.B.c(B.java:1)" }
  expect found_in(whole) == []
  expect found_in(Draft { ..whole, trace: "at java.lang.Thread.run(Thread.java:1)" })
    == [:only_noise]
}
