import site
import widgets/dialog
import ./state/commands
import ./state/session
import ./views/book { Trouble, WatchBook }
import ./views/help { Help }
import ./views/logbook { Farewell, Logbook, Outcome }
import ./views/panel { Panel }
import ./views/record { Record, Route }
import ./views/stage { Stage, Vista }

const config = site.Config {
  base: "./",
  wasm: [
    "site/src/rules/camp", "site/src/rules/evidence", "site/src/paint/picture",
    "site/src/paint/difference", "site/src/paint/boxes",
  ],
}

view Page() {
  <div class="dark game" on.keydown={commands.press(event)}>
    <header>
      <h1>"The Shadow That " <em>"Lies"</em></h1>
      if session.current is :journey(_) { <Route/> }
      <div class="row">
        if session.current is :watch(_) {
          <button class="small" on.click={session.back_to_caravan()}>"Back to the caravan"</button>
        }
        <WatchBook/>
        <Help/>
      </div>
    </header>
    if session.current.phase() == :finished {
      <main class="ending" key={session.current.plan()}>
        <div class="stack"><Vista/><Logbook run={session.current}/></div>
        <aside>
          match session.current {
            :journey(journey) => {
              <Farewell verdicts={journey.verdicts}/>
              <Record/>
            }
            :watch(watch) => {
              <Outcome watch={watch}/>
              <Trouble/>
            }
          }
        </aside>
      </main>
    } else {
      <main>
        <Stage/>
        <aside>
          <Panel/>
          if session.current is :journey(_) { <Record/> } else { <Trouble/> }
        </aside>
      </main>
    }
    <dialog.ConfirmDialog/>
  </div>
}
