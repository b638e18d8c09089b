import widgets/tooltips
import ./views/strip { Strip }
import ./views/toolbar { Toolbar }

view Page() {
  <div class="app">
    <main><Toolbar/><Strip/></main>
    <tooltips.Tooltips/>
  </div>
}
