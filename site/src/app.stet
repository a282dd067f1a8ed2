import site
import ./views/panel { Panel }
import ./views/record { Record, Route }
import ./views/stage { Stage }

const config = site.Config { base: "./", wasm: ["site/src/rules/camp", "site/src/paint/picture"] }

view Page() {
  <div class="dark game">
    <header>
      <h1>"The Shadow That " <em>"Lies"</em></h1>
      <Route/>
    </header>
    <main class="hunt">
      <Stage/>
      <aside><Panel/><Record/></aside>
    </main>
  </div>
}
