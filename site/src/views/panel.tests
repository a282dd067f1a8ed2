import test_tabs { css }
import ../playing { fresh_journey, resume, resume_late }
import ../rules/lie { Fault }
import ../rules/watch { played }
import ../watching { resume_watch }
import ../rules/course { Course }

with test_tabs

const sunline_advice = "On any slope, an honest shadow's tip lies on the line from the sun over its object's top. A sunline can't expose a false outline, whose tip lies there too."

test "the hunt warns that a sunline can't expose a false outline, as it does at the first camp" {
  set_time_limit(120s)
  expect resume(fresh_journey).texts(css(".turn .muted")) == [sunline_advice]
  tab = resume_late(10)
  for key in ["2", "s"] { tab.press(key) }
  expect tab.count(css(".sunline")) == 1 and tab.texts(css(".turn .muted")) == [sunline_advice]
}

// These camps have nine figures, and their lies are a length, an outline and a direction.
test "the hunt's panel reads the same whatever the lie, with a sunline on the liar" {
  set_time_limit(120s)
  (stop, liar) = each((9, 1), (10, 2), (11, 7))
  tab = resume_late(stop)
  for key in ["{liar}", "s"] { tab.press(key) }
  expect tab.texts(css(".turn p")) == [
    "One of these 9 shadows has the wrong direction, length or outline. The rest are only bent by the hills.",
    sunline_advice,
  ]
  expect tab.count(css(".camp svg *")) == 1 and tab.count(css(".sunline")) == 1
}

test "a watch's panel has the lie's kind and size, and reads the same whichever way it goes" {
  set_time_limit(180s)
  (fault, size, subtlest, advice) = each(
    (
      Fault.direction,
      "28°",
      "5°",
      "On any slope, an honest shadow's tip lies on the line from the sun over its object's top.",
    ),
    (
      Fault.length,
      "55%",
      "20%",
      "On any slope, an honest shadow's tip lies on the line from the sun over its object's top.",
    ),
    (
      Fault.outline,
      "70%",
      "30%",
      "Look for a sail, a hump or some other part whose shadow is too large or too small.",
    ),
  )
  var signs = Set<Bool>()
  for seed in [1, 3] {
    var watch = played(Watch(fault, seed, 1), "CE")
    watch.travel_on()
    signs.add(watch.plan().lie.amount > 0)
    expect resume_watch(watch).texts(css(".panel :is(h2, p, button)")) == [
      "Watch on {fault.name}",
      "Camp 3",
      "Escapes: 1 of 3 Catches at {subtlest}: 0 of 2",
      "One of these 6 shadows has the wrong {fault.name}, by {size}. The rest are only bent by the hills.",
      "Pick a shadow in the picture",
      advice,
      "I can't find it",
    ]
  }

  expect signs.size == 2
}
