import icons { Icon }
import widgets/tooltips
import ./views/search_screen { SearchScreen }

view Page() {
  <header class="bar">
    <span class="name"><Icon name={icons.scan_search}/>"Known Error Search"</span>
  </header>
  <main>
    <SearchScreen/>
  </main>
  <tooltips.Tooltips popup_class="mono"/>
}
