import site
import ./state/commands
import ./state/session
import ./views/help { Help }
import ./views/logbook { Farewell, Logbook }
import ./views/panel { Panel }
import ./views/record { Record, Route }
import ./views/stage { Stage, Vista }

const config = site.Config {
  base: "./",
  wasm: ["site/src/rules/camp", "site/src/paint/picture", "site/src/paint/difference"],
}

view Page() {
  <div class="dark game" on.keydown={commands.press(event)}>
    <header>
      <h1>"The Shadow That " <em>"Lies"</em></h1>
      <Route/>
      <Help/>
    </header>
    if session.current.phase() == :finished {
      <main class="ending">
        <div class="stack"><Vista/><Logbook verdicts={session.current.verdicts}/></div>
        <aside><Farewell verdicts={session.current.verdicts}/><Record/></aside>
      </main>
    } else {
      <main>
        <Stage/>
        <aside><Panel/><Record/></aside>
      </main>
    }
  </div>
}
