import site
import ./state/commands
import ./state/session
import ./views/book { WatchBook }
import ./views/help { Help }
import ./views/logbook { Farewell, Logbook }
import ./views/panel { Panel }
import ./views/record { Record, Route }
import ./views/stage { Stage, Vista }

const config = site.Config {
  base: "./",
  wasm: ["site/src/rules/camp", "site/src/paint/picture", "site/src/paint/difference"],
}

view Page() {
  <div class="dark game" on.keydown={commands.press(event)}>
    <header>
      <h1>"The Shadow That " <em>"Lies"</em></h1>
      if session.current is :journey(_) { <Route/> }
      <div class="row">
        if session.current is :watch(_) {
          <button class="small" on.click={session.back_to_caravan()}>"Back to the caravan"</button>
        }
        <WatchBook/>
        <Help/>
      </div>
    </header>
    if session.current is :journey(journey) and journey.phase() == :finished {
      <main class="ending">
        <div class="stack"><Vista/><Logbook verdicts={journey.verdicts}/></div>
        <aside><Farewell verdicts={journey.verdicts}/><Record/></aside>
      </main>
    } else {
      <main>
        <Stage/>
        <aside>
          <Panel/>
          if session.current is :journey(_) { <Record/> }
        </aside>
      </main>
    }
  </div>
}
