import test_tabs { css }
import ../playing { past, resume_after }

with test_tabs

test "the record has each kind's extremes, and the route has each camp's outcome" {
  set_time_limit(120s)
  tab = resume_after([
    past(:direction, 34, 0), past(:length, -55, 3), past(:direction, -17, 0),
    past(:length, 30, none), past(:direction, 23, 1),
  ])
  expect tab.texts(css(".fault-direction dl")) == ["Largest escaped 23° Smallest caught 17°"]
  expect tab.texts(css(".fault-length dd")) == ["55%", "–"]
  expect tab.texts(css(".fault-outline dd")) == ["–", "–"]

  scale = tab.bounding_box(css(".fault-direction .scale"))
  dots = tab.bounding_boxes(css(".fault-direction .dot.caught"))
  expect dots.map(dot => ((dot.x + dot.width / 2 - scale.x) / scale.width).to_fixed(2))
    == ["1.00", "0.50"]

  expect tab.count(css(".route .caught")) == 2 and tab.count(css(".route .escaped")) == 3
  expect tab.attribute(css(".route .here"), "title") == "Mirror Flats: To come"
  tab.click("I can't find it")
  expect tab.attribute(css(".route .here"), "title") == "Mirror Flats: Escaped"
  expect tab.count(css(".scale .escaped")) == 4
}
