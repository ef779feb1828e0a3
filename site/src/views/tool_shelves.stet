import ../write_ups

const shown_for_a_tool = 3

// Before anything is pasted, this shows what the library covers.
pub view ToolShelves() {
  <div class="shelves">
    for tool in write_ups.all.tools() {
      cases = write_ups.all.cases.filter(case => case.tool() == tool)
      <section class="panel">
        <h2>{tool}</h2>
        <p class="eyebrow">
          if cases.first()?.trace.language is some(language) { "{language.label} · " }
          {cases.size.with_noun("write-up", "write-ups")}
        </p>
        <ul>
          for case in cases.first_items(shown_for_a_tool) {
            <li><a href="?case={case.id}">{case.title()}</a></li>
          }
          if cases.size > shown_for_a_tool {
            <li>
              <a
                class="all"
                href="?view=library&tool={tool}"
                aria-label="See all {cases.size.with_commas()} for {tool}"
              >
                "See all {cases.size.with_commas()}"
              </a>
            </li>
          }
        </ul>
      </section>
    }
  </div>
}
