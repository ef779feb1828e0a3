import icons { Icon }
import router
import site
import widgets/dialog
import widgets/toasts
import widgets/tooltips
import ./views/editor
import ./views/form { OpenForm }
import ./views/open_trace
import ./views/case_screen { CaseScreen }
import ./views/library_screen { LibraryScreen }
import ./views/search_screen { SearchScreen }
import ./views/unfinished_bar { UnfinishedBar }
import ./views/warnings { StorageWarnings }
import ./write_ups

const config = site.Config { base: "./" }

claim before write_ups.discard(_) { dialog.confirm returned true }

type Screen = search | library(tool: Text?) | case(id: Text)

// The screen is in the query and not the path, so that any host can serve a link to it.
live screen: Screen = match (router.query("case"), router.query("view")) {
  (some(id), _) => :case(id)
  (none, some("library")) => :library(router.query("tool"))
  else => :search
}

view Page() {
  <header class="bar">
    <span class="name"><Icon name={icons.scan_search}/>"Known Error Search"</span>
    <nav>
      <a href="?view=search" aria-current={if @screen is :search { "page" }}>
        "Search"
      </a>
      <a href="?view=library" aria-current={if @screen is :library(_) { "page" }}>
        "Library"
      </a>
    </nav>
    <button
      class="ghost"
      on.click={editor.open_new(if @screen is :search { open_trace.text_for_form() } else { "" })}
    >
      <Icon name={icons.plus}/>"New write-up"
    </button>
  </header>

  // This takes the focus when the bar goes.
  <div class="reminder" tabindex="-1"><UnfinishedBar/></div>
  <main>
    <StorageWarnings/>
    match @screen {
      :search => <SearchScreen/>
      :library(tool) => <LibraryScreen key={tool else ""} tool={tool}/>
      :case(id) => <CaseScreen id={id}/>
    }
  </main>
  <OpenForm/>
  <dialog.ConfirmDialog/>
  <toasts.ToastList/>
  <tooltips.Tooltips popup_class="mono"/>
}
