// The watch book, which has the results so far, and where a watch is chosen.
import widgets/dialog
import ../rules/book { Standing, level_of }
import ../rules/lie { Fault }
import ../rules/plan { lie_size }
import ../state/session
import ../state/shelf
import ./words
import ../rules/course { Course }

pub view WatchBook() {
  var is_open = false

  fn keep_watch(fault: Fault) {
    session.keep_watch(fault)
    @is_open = false
  }

  fn back_to_caravan() {
    session.back_to_caravan()
    @is_open = false
  }

  <button class="small" on.click={@is_open = true}>
    if session.current is :watch(_) { "Watch book" } else { "Keep watch" }
  </button>
  if @is_open {
    <dialog.Dialog class="book" aria-label="The watch book" on.close={@is_open = false}>
      <div class="stack">
        <h2 tabindex="-1" autofocus>"The watch book"</h2>
        <p class="muted">
          "Keep watch on one kind of lie, and find how small a one you can see."
          " The bars are your latest ten results, oldest first. A taller bar is a subtler lie."
        </p>
        if shelf.is_loading { <p role="status">"Opening the book…"</p> }
        <Trouble/>
        <div class="kinds">
          for fault in Fault.all { <Kind fault={fault} on.choose={keep_watch(fault)}/> }
        </div>
        <div class="row">
          if session.current is :watch(_) {
            <button on.click={@is_open = false}>"Back to the watch"</button>
          }
          <button on.click={back_to_caravan()}>"Back to the caravan"</button>
          <button class="ghost end" disabled={shelf.is_loading} on.click={ask_to_forget()}>
            "Forget my watches"
          </button>
        </div>
      </div>
    </dialog.Dialog>
  }
}

pub view Trouble() {
  if shelf.is_unavailable {
    <p class="alert warning" role="alert">
      "The watch book can't be read. You can still keep watch."
    </p>
  } else if shelf.unreadable_count > 0 {
    <p class="alert warning" role="alert">
      "{shelf.unreadable_count.with_noun("watch", "watches")} in the book can't be read. You can still keep watch."
    </p>
  }
  if shelf.has_failed {
    <p class="alert warning" role="alert">
      "The watch book couldn't be saved, so its latest changes may be lost. You can still keep watch."
    </p>
  }
}

action ask_to_forget() {
  skip if running

  is_agreed = await dialog.confirm(
    "Forget all of your watches?",
    detail: "This empties the watch book for good. Unfinished watches are kept.",
    accept: "Forget them",
    decline: "Keep them",
    is_destructive: true,
  )

  if is_agreed { session.forget_watches() }
}

view Kind(fault: Fault, on.choose) {
  live standing = Standing(shelf.entries, fault)
  live first_lie = words.measure(fault, lie_size(fault, @standing.start(fault)))

  <section class="kind kind-{fault.name}" aria-label={words.title(fault)}>
    <h3>{words.title(fault)}</h3>
    <dl>
      <div><dt>"Watches"</dt><dd>{@standing.count}</dd></div>
      <div>
        <dt>"Best result"</dt><dd class="best">{words.measure_or_dash(fault, @standing.best)}</dd>
      </div>
      <div>
        <dt>"Largest escaped"</dt>
        <dd class="escaped">{words.measure_or_dash(fault, @standing.largest_escaped)}</dd>
      </div>
    </dl>
    <Progress fault={fault} results={@standing.latest}/>
    if session.rota.under_way(fault) is some(watch) {
      <p class="muted next">"You left a watch at camp {watch.stop() + 1}."</p>
      <button class="primary" on.click={on.choose()}>"Resume the watch on {fault.name}"</button>
    } else {
      <p class="muted next">"The next watch starts at {@first_lie}."</p>
      <button class="primary" disabled={shelf.is_loading} on.click={on.choose()}>
        "Keep watch on {fault.name}"
      </button>
    }
  </section>
}

// Each result is a bar, which is a step taller for each level that it's subtler.
view Progress(fault: Fault, results: [Int?]) {
  if results.is_empty() {
    <p class="progress unwritten muted">"No watches yet"</p>
    return
  }

  <ol class="progress" aria-label="The latest results, oldest first">
    for i, found in results key i {
      <li>
        if found is some(size) {
          <span class="bar" style.height="{(level_of(fault, size) + 1) * 8}px"></span>
          {words.measure(fault, size)}
        } else {
          <span class="bar none" role="img" aria-label="No result"></span>
          <span aria-hidden="true">"–"</span>
        }
      </li>
    }
  </ol>
}
