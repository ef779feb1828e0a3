// Holds README.md's example to what the page shows.
import test_tabs { css }
import ./helpers/steps { fixes, search_for }

with test_tabs

const readme: Str = embed "../../README.md"

test "README.md's trace gets the answer that it gives" {
  trace = (readme.cut_text("```text\n").1 else panic("there's no example")).cut_text("\n```").0
  tab = search_for(trace)
  expect fixes(tab) == ["KE-103 at 91"] and tab.is_visible("strong match")
  expect readme.contains("one fix, which is a strong match with a score of 91")

  quoted = readme.lines().filter_map(line => line.strip_prefix("> "))
  expect quoted.size == 4 and quoted.all(line => tab.is_visible(line))
  expect tab.texts(css(".legend li")) == ["6 frames", "5 telling", "1 noise", "0 repeated"]
  expect tab.texts(css(".pair:not(.shared) .name")) == ["Settlement.post"]
  expect tab.texts(css(".causes mark")) == ["account"]
}
