// How the page speaks of camps and lies.
import ../rules/lie { Fault, Lie }
import ../rules/run { Run }
import ../rules/verdict { Verdict }

pub const camp_names: [Str] = [
  "First Well", "The White Pan", "Harrow Steppe", "Vesper Heath",
  "The Slow Dunes", "Mirror Flats", "Brass Hollow", "Owl-light Moor",
  "Ember Sands", "The Dry Sea", "Long Amber", "Night's Edge",
]

// A watch's camps have only numbers, and there may be more of them than there are names.
pub fn camp_name(run: Run, stop: Size) -> Text {
  if run is :watch(_) { "Camp {stop + 1}" } else { camp_names[stop] }
}

pub const where_tips_lie =
  "On any slope, an honest shadow's tip lies on the line from the sun over its object's top."

pub table advice(fault: Fault) -> Str {
  :direction or :length => where_tips_lie
  :outline              => "Look for a sail, a hump or some other part whose shadow is too large or too small."
}

pub fn what_was_wrong(verdict: Verdict) -> Text {
  (kind, error) = (verdict.kind, how_wrong(verdict.lie))
  match verdict.lie.fault {
    :direction => "The {kind.label}'s shadow was {error} from the sun's line."
    :length => "The {kind.label}'s shadow was {error}, as measured on level ground."
    :outline => "In the {kind.label}'s shadow, its {kind.feature} was {error}."
  }
}

pub fn lie_in_brief(verdict: Verdict) -> Text {
  error = how_wrong(verdict.lie)
  if verdict.lie.fault == :outline { "{verdict.kind.feature} {error}" } else { error }
}

fn how_wrong(lie: Lie) -> Text {
  match (lie.fault, lie.amount > 0) {
    (:direction, _) => "turned {lie.size()}°"
    (:length, true) => "{lie.size()}% too long"
    (:length, false) => "{lie.size()}% too short"
    (:outline, true) => "{lie.size()}% too large"
    (:outline, false) => "{lie.size()}% too small"
  }
}

pub table reputation(caught: Int) -> Str {
  0..=3 => "The shadows had it their own way. Next time, follow each tip back to the sun."
  4..=6 => "The drivers would trust you with a watch, so long as somebody shared it."
  7..=9 => "Little gets past you. There's a seat for you on the lead wagon."
  else  => "They say that shadows straighten themselves when they see you coming."
}

pub fn outcome(verdict: Verdict) -> Str {
  if verdict.is_caught() { "Caught" } else { "Escaped" }
}

pub table title(fault: Fault) -> Str {
  :direction => "Direction"
  :length    => "Length"
  :outline   => "Outline"
}

pub fn measure_or_dash(fault: Fault, size: Int?) -> Text {
  size.map(it => measure(fault, it)) else "–"
}

pub fn measure(fault: Fault, size: Int) -> Text {
  if fault == :direction { "{size}°" } else { "{size}%" }
}
