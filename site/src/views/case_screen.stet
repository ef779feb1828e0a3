import ../write_ups
import ./case_buttons { CaseButtons }
import ./comparison { SingleTrace }
import ./fix { Fix }

pub view CaseScreen(id: Str) {
  <title>"{id} · Known Error Search"</title>
  <h1 class="sr-only">"Write-up {id}"</h1>
  <article class="panel stack reading">
    if write_ups.all.cases.first_where(case => case.id == id) is some(case) {
      <Fix case={case}><CaseButtons case={case}/></Fix>
      <SingleTrace trace={case.trace} caption="This is the trace that it's found by."/>
    } else {
      <h2>"There's no such write-up"</h2>
      <p>
        "One that someone has added is only in their own browser. "
        <a href="?view=library">"See the library."</a>
      </p>
    }
  </article>
}
