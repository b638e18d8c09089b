import widgets/tooltips
import ./views/masthead { Masthead }
import ./views/settings { Settings }
import ./views/strip { Strip }
import ./views/summary { Summary }
import ./views/toolbar { Toolbar }

view Page() {
  <div class="app">
    <Masthead/>
    <main>
      <Summary/>
      <Toolbar/>
      <Strip/>
    </main>
    <Settings/>
    <tooltips.Tooltips/>
  </div>
}
