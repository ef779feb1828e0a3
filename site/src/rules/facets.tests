import ./fixtures { case }

fn matches() -> List<Match> {
  [case("a", "Loom", ["4.10"]), case("b", "Kiln", ["4.9"]), case("c", "Loom", ["4.9", "4.10"])].map(
    found => Match { case: found, pairs: [], overlap: 50, is_same_failure: true }
  )
}

fn ids(facet: Facet) -> Text { facet.narrow(matches()).map(found => found.case.id).join("") }

test "a facet keeps its tool's or its version's matches, in order" {
  expect ids(:all) == "abc" and ids(:tool("Loom")) == "ac"
  expect ids(:version("Loom", "4.9")) == "c" and ids(:version("Kiln", "4.10")) == ""
}

test "each tool offers its own versions, oldest first" {
  expect choices_for(matches()) == [
    Choices { tool: "Loom", versions: ["4.9", "4.10"] },
    Choices { tool: "Kiln", versions: ["4.9"] },
  ]
}
