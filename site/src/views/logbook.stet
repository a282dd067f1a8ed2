// The end of a journey or a watch: every camp, and the lie that it held.
import fields
import extra/data_table
import ../rules/journey { camp_count }
import ../rules/run { Run }
import ../rules/verdict { Verdict }
import ../rules/watch { Watch }
import ../state/session
import ../state/shelf
import ./panel { is_deliberate }
import ./words

data Entry { number: Int, camp: Text, liar: Text, lie: Text, outcome: Text }
Entry is fields.Fields

fn entry(run: Run, stop: Size, verdict: Verdict) -> Entry {
  Entry {
    number: stop + 1,
    camp: words.camp_name(run, stop),
    liar: verdict.kind.label,
    lie: words.lie_in_brief(verdict),
    outcome: words.outcome(verdict),
  }
}

pub view Logbook(run: Run) {
  live verdicts = run.verdicts()
  live entries = List.filled_by(@verdicts.size, stop => entry(run, stop, @verdicts[stop]))
  live columns = [
    data_table.column("number", "No.", hidden: run is :watch(_), cell_class: "wide-only"),
    data_table.column("camp", "Camp", sortable: false, cell_class: "card-top"),
    data_table.column("liar", "Liar"),
    data_table.column("lie", "Lie", sortable: false),
    data_table.column("outcome", "Outcome", cell_class: "card-top"),
  ]
  live table = data_table.table(@entries, it => "{it.number}", @columns)

  <data_table.Table table={@table} label="Logbook" class="logbook">
    view cell(row, field) {
      <span
        class.outcome={field == "outcome"}
        class.escaped={not @verdicts[row.number - 1].is_caught()}
      >
        {@table.cell_text(row, field)}
      </span>
    }
  </data_table.Table>
}

pub view Farewell(verdicts: [Verdict]) {
  live caught = verdicts.count(verdict => verdict.is_caught())

  <section class="farewell">
    <hgroup>
      <p class="eyebrow">"Journey's end"</p>
      <h2 tabindex="-1" autofocus>"You caught {@caught} of {camp_count}"</h2>
    </hgroup>
    <p>{words.reputation(@caught)}</p>
    <button class="primary" on.click={if is_deliberate(event) { session.set_out() }}>
      "Set out again"
    </button>
  </section>
}

pub view Outcome(watch: Watch) {
  <section class="farewell">
    <hgroup>
      <p class="eyebrow">"Watch on {watch.fault.name}"</p>
      <h2 tabindex="-1" autofocus>
        match watch.result() {
          some(size) => "Your result is {words.measure(watch.fault, size)}"
          none => "No result"
        }
      </h2>
    </hgroup>
    <p>
      if watch.result() is none {
        "No size of lie was caught more often than it escaped."
      } else {
        "That's the smallest lie that you caught more often than it escaped."
      }
    </p>
    <button
      class="primary"
      disabled={shelf.is_loading}
      on.click={if is_deliberate(event) { session.keep_watch(watch.fault) }}
    >
      "Keep another watch"
    </button>
  </section>
}
