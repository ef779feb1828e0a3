import ./fixtures { calls, library_of }

test "a call in three cases of four is common, and one in two is telling" {
  library = library_of("axm bxm cm d")
  expect calls("mxaz").map(call => library.standing(call))
    == [:common, :telling(2), :telling(1), :telling(0)]
}

test "a tool's boilerplate is common once the tool has five cases" {
  others = calls("pqrstuvw").map(call => fixtures.case(call))
  own = ["am", "bm", "cm", "dm", "e"].map(letters => fixtures.case(letters, "Tool"))
  expect Library(others + own).standing("m") == :common
  expect Library(others + own[..4]).standing("m") == :telling(4)
}

test "a runtime's plumbing is noise even if no case has it" {
  call = each(
    "java.lang.reflect.Method.invoke",
    "java.util.stream.ReferencePipeline.forEach",
    "runpy._run_code",
    "node:internal/main/run.<anonymous>",
    "System.Threading.Tasks.Task.Wait",
  )
  expect library_of("a b").standing(call) == :plumbing
}

test "weight falls with each case that has a call, and each telling call before it" {
  expect library_of("axm bxm cm d").weigh(calls("maxz")) == [0, 1_000_000, 666 * 666, 500_000]
}
