import test_tabs { BrowserTab, css }
import ../helpers { open_with }
import ../rules/shared_notes { brief }

with test_tabs

const first_slider = "Move the deadline of action 1"

// For the brief's sentence the scale runs from January 6 to 21, which is 15 days.
fn day_width(tab: BrowserTab) -> F64 { tab.bounding_boxes(css(".track"))[0].width / 15.0 }

fn point_at_january(tab: BrowserTab, day: Int) {
  tab.point_at(css(".ticks + .lane .track"), F64(day - 6) * day_width(tab), 15.0)
}

test "each bar runs from what its deadline counts from" {
  tab = open_with("{brief} Priya will call.")
  left = tab.bounding_boxes(css(".track"))[0].x
  bars = tab.bounding_boxes(css(".bar"))
    .map(bar => (((bar.x - left) / day_width(tab)).round(), (bar.width / day_width(tab)).round()))
  expect bars == [(0.0, 9.0), (9.0, 2.0)]
  expect tab.texts(css(".tick")) == ["Jan 11", "Jan 18"]
  (thread, first_bar) = (tab.bounding_box(css(".thread")), tab.bounding_boxes(css(".bar"))[0])
  expect thread.y == first_bar.y + first_bar.height / 2.0
}

test "a drag rewrites the sentence as it goes, and is one step to undo" {
  tab = open_with(brief)
  point_at_january(tab, 15)
  tab.pointer_down()
  point_at_january(tab, 12)
  expect tab.value("Notes") == brief.replace("next Friday", "January 12")
  point_at_january(tab, 20)
  tab.pointer_up()
  expect tab.texts(css(".due")) == ["Wed, Jan 20", "Fri, Jan 22"]
  tab.click("Undo")
  expect tab.value("Notes") == brief
}

test "a drag that comes back, or that Escape ends, leaves the words alone" {
  tab = open_with(brief)
  point_at_january(tab, 15)
  tab.pointer_down()
  point_at_january(tab, 10)
  expect tab.value("Notes") != brief
  if each(true, false) { point_at_january(tab, 15) } else { tab.press("escape") }
  tab.pointer_up()
  expect tab.value("Notes") == brief
}

test "an arrow key moves a deadline by a day" {
  tab = open_with(brief)
  tab.press_in("Move the deadline of action 2", "right")
  expect tab.value("Notes") == brief.replace("two", "three")
  tab.press_in(first_slider, "left")
  expect tab.texts(css(".due")) == ["Thu, Jan 14", "Sun, Jan 17"]
}

test "after a drag, the message has the words from before it began" {
  party = "Dana will book the hall for the party on March 3."
  tab = open_with(party)
  bar = tab.bounding_box(css(".bar"))
  tab.point_at(css(".track"), bar.width, 15.0)
  tab.pointer_down()

  // January 20 is a quarter of the way from the meeting to March 3.
  for share in [0.5, 0.25] { tab.point_at(css(".track"), bar.width * share, 15.0) }
  tab.pointer_up()
  expect tab.is_visible(
    "Replaced “on March 3”. Now reads “Dana will book the hall for the party on January 20”"
  )
  tab.click("Change back")
  expect tab.value("Notes") == party
}

test "the list and the timeline say in words that an action is overdue, until it's ticked" {
  tab = open_with("Dana will pay by January 5, 2027. Priya will call a day later.")
  expect tab.texts(css("#action-0 .overdue")) == ["Overdue"]
  expect tab.texts(css(".late .name")) == ["Pay"]
    and tab.texts(css(".lane .overdue")) == ["Overdue"]
  expect tab.attribute(first_slider, "aria-valuetext") == "Tuesday, January 5, 2027, overdue"
  expect tab.count(css(".overdue")) == 2
  tab.click("Action 1 is done")
  expect tab.count(css(".overdue")) == 0
}
