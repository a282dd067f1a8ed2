import test_tabs { css }
import ../playing { fresh_journey, resume, resume_late }

with test_tabs

const sunline_advice = "On any slope, an honest shadow's tip lies on the line from the sun over its object's top. A sunline can't expose a false outline, whose tip lies there too."

test "the hunt warns that a sunline can't expose a false outline, as it does at the first camp" {
  set_time_limit(120s)
  expect resume(fresh_journey).texts(css(".turn .muted")) == [sunline_advice]
  tab = resume_late(10)
  for key in ["2", "s"] { tab.press(key) }
  expect tab.count(css(".sunline")) == 1 and tab.texts(css(".turn .muted")) == [sunline_advice]
}
