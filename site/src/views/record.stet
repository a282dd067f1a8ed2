// How large a lie of each kind has got past the player, and how small a one hasn't.
import ../rules/journey { camp_count }
import ../rules/lie { Fault }
import ../rules/plan { lie_size }
import ../rules/verdict { largest_escaped, smallest_caught }
import ../state/session
import ./words
import ../rules/course { Course }

pub view Record() {
  live verdicts = session.journey.verdicts

  <section class="record" aria-label="Your record">
    for fault in Fault.all {
      <div class="fault-{fault.name}">
        <h3 class="eyebrow">{words.title(fault)}</h3>
        <Scale fault={fault}/>
        <dl>
          <Extreme
            class="escaped"
            term="Largest escaped"
            fault={fault}
            size={largest_escaped(@verdicts, fault)}
          />
          <Extreme
            class="caught"
            term="Smallest caught"
            fault={fault}
            size={smallest_caught(@verdicts, fault)}
          />
        </dl>
      </div>
    }
  </section>
}

view Extreme(term: Str, fault: Fault, size: Int?, ...div) {
  <div ...>
    <dt>{term}</dt>
    <dd>{words.measure_or_dash(fault, size)}</dd>
  </div>
}

// Each lie so far is a dot, on a scale from nothing up to the boldest of its kind.
view Scale(fault: Fault) {
  <div class="scale" aria-hidden="true">
    for i, verdict in session.journey.verdicts key i {
      if verdict.lie.fault != fault { continue }
      <span
        class={if verdict.is_caught() { "dot caught" } else { "dot escaped" }}
        style.left="{verdict.lie.size() * 100 / lie_size(fault, 0)}%"
      ></span>
    }
  </div>
}

pub view Route() {
  <ol class="route" aria-label="The journey">
    for stop in 0..camp_count {
      verdict = session.journey.verdicts.get(stop)
      <li
        class="dot"
        class.caught={verdict?.is_caught() == true}
        class.escaped={verdict?.is_caught() == false}
        class.here={stop == session.journey.stop()}
        title="{words.camp_names[stop]}: {verdict.map(it => words.outcome(it)) else "To come"}"
      ></li>
    }
  </ol>
}
