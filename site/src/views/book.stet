// The watch book, where a watch is chosen.
import widgets/dialog
import ../rules/lie { Fault }
import ../state/session
import ./words

pub view WatchBook() {
  var is_open = false

  fn keep_watch(fault: Fault) {
    session.keep_watch(fault)
    @is_open = false
  }

  fn back_to_caravan() {
    session.back_to_caravan()
    @is_open = false
  }

  <button class="small" on.click={@is_open = true}>
    if session.current is :watch(_) { "Watch book" } else { "Keep watch" }
  </button>
  if @is_open {
    <dialog.Dialog class="book" aria-label="The watch book" on.close={@is_open = false}>
      <div class="stack">
        <h2 tabindex="-1" autofocus>"The watch book"</h2>
        <p class="muted">"Keep watch on one kind of lie, and find how small a one you can see."</p>
        <div class="kinds">
          for fault in Fault.all { <Kind fault={fault} on.choose={keep_watch(fault)}/> }
        </div>
        <div class="row">
          if session.current is :watch(_) {
            <button on.click={@is_open = false}>"Back to the watch"</button>
          }
          <button on.click={back_to_caravan()}>"Back to the caravan"</button>
        </div>
      </div>
    </dialog.Dialog>
  }
}

view Kind(fault: Fault, on.choose) {
  <section class="kind kind-{fault.name}" aria-label={words.title(fault)}>
    <h3>{words.title(fault)}</h3>
    <button class="primary" on.click={on.choose()}>
      if session.rota.under_way(fault) is none {
        "Keep watch on {fault.name}"
      } else {
        "Resume the watch on {fault.name}"
      }
    </button>
  </section>
}
