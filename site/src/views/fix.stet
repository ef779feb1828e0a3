import extra/code_view
import ../rules/write_up { Case }

pub fn byline(case: Case) -> Text { "{case.id} · {case.tool()} {case.versions().join(", ")}" }

// A write-up's title, its explanation and its fix. The children are buttons.
pub view Fix(case: Case, children: view()) {
  <header>
    <hgroup>
      <h2>{case.title()}</h2>
      <p>{byline(case)}</p>
    </hgroup>
    <div class="buttons">children()</div>
  </header>
  <div class="advice">
    if not case.write_up.why.text.is_empty() {
      <section>
        <h3 class="eyebrow">"Why it happens"</h3>
        <p>{case.write_up.why.text}</p>
      </section>
    }
    <section>
      <h3 class="eyebrow">"The fix"</h3>
      <p>{case.write_up.fix.text}</p>
      if not case.write_up.snippet.text.is_empty() {
        <code_view.Code text={case.write_up.snippet.text} line_numbers={false} wrap={true}/>
      }
    </section>
  </div>
}
