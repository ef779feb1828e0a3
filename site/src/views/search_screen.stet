import icons { Icon }
import ../write_ups
import ./causes { Causes }
import ./crash_list { CrashList }
import ./no_match { NoMatch }
import ./open_trace
import ./paste_box { PasteBox }
import ./results { Results }
import ./tool_shelves { ToolShelves }

pub view SearchScreen() {
  live is_blank = paste_box.text.is_blank()

  <title>"Known Error Search"</title>
  <hgroup class.sr-only={not @is_blank}>
    <h1>"Someone has probably hit this before."</h1>
    <p>
      "Paste a Java, Python, Node or .NET stack trace to search {write_ups.all.cases.size} write-ups. It never leaves your browser."
    </p>
  </hgroup>
  <div class="intake" class.listed={open_trace.has_several}>
    <PasteBox/>
    if open_trace.has_several { <CrashList/> }
    if open_trace.trace.causes.is_empty() {
      <HowItWorks/>
    } else {
      <Causes trace={open_trace.trace} is_listed={open_trace.has_several}/>
    }
  </div>
  if @is_blank {
    <ToolShelves/>
  } else if not results.matches.is_empty() {
    <Results/>
  } else {
    <NoMatch trace={open_trace.trace}/>
  }
}

view HowItWorks() {
  <ul class="panel how" aria-label="How it works">
    <li>
      <Icon name={icons.layers}/>
      <p><b>"Causes are pulled apart."</b>" Times, ids and account numbers are masked."</p>
    </li>
    <li>
      <Icon name={icons.funnel}/>
      <p>
        <b>"Noise is set aside."</b>
        " Line numbers, recursion and framework calls count for nothing."
      </p>
    </li>
    <li>
      <Icon name={icons.git_compare_arrows}/>
      <p><b>"The rest is lined up."</b>" Rare calls near the failure weigh the most."</p>
    </li>
  </ul>
}
