import ./views/strip { Strip }

view Page() {
  <div class="app">
    <main><Strip/></main>
  </div>
}
