// How the page speaks of camps and lies.
import ../rules/lie { Fault }
import ../rules/verdict { Verdict }

pub const camp_names: [Str] = [
  "First Well", "The White Pan", "Harrow Steppe", "Vesper Heath",
  "The Slow Dunes", "Mirror Flats", "Brass Hollow", "Owl-light Moor",
  "Ember Sands", "The Dry Sea", "Long Amber", "Night's Edge",
]

pub fn what_was_wrong(verdict: Verdict) -> Text {
  (name, size, is_more) = (verdict.kind.label, verdict.lie.size(), verdict.lie.amount > 0)
  match verdict.lie.fault {
    :direction => "The {name}'s shadow was turned {size}° from the sun's line."
    :length => "The {name}'s shadow was {size}% too {if is_more { "long" } else { "short" }}, as measured on level ground."
    :outline => "In the {name}'s shadow, its {verdict.kind.feature} was {size}% too {if is_more { "large" } else { "small" }}."
  }
}

pub fn outcome(verdict: Verdict) -> Str {
  if verdict.is_caught() { "Caught" } else { "Escaped" }
}

pub table title(fault: Fault) -> Str {
  :direction => "Direction"
  :length => "Length"
  :outline => "Outline"
}

pub fn measure(fault: Fault, size: Int) -> Text { if fault == :direction { "{size}°" } else { "{size}%" } }
