import test_tabs { BrowserTab, css }
import ../helpers { brief, open_with }

with test_tabs

fn pick(tab: BrowserTab, number: Int, choice: Str) {
  tab.click("Due date of action {number}")
  tab.click(choice)
}

test "a new date rewrites its sentence, and the deadline that follows it moves too" {
  tab = open_with(brief)
  pick(tab, 1, "Wednesday, January 20, 2027")
  expect tab.value("Notes") == brief.replace("next Friday", "January 20")
  expect tab.texts(css(".due")) == ["Wed, Jan 20", "Fri, Jan 22"]
  expect tab.texts(css(".tie")) == ["two days after #1"]
  pick(tab, 2, "Wednesday, January 13, 2027")
  expect tab.value("Notes").ends_with("I'll review it a week earlier.")
  expect tab.texts(css(".tie")) == ["a week before #1"]
}

test "a deadline that's been untied stays where it is" {
  tab = open_with(brief)
  pick(tab, 2, "Untie from #1")
  pick(tab, 1, "Monday, January 11, 2027")
  expect tab.texts(css(".due")) == ["Mon, Jan 11", "Sun, Jan 17"]
}

test "without a deadline to count from, the next one waits" {
  tab = open_with(brief)
  pick(tab, 1, "Remove deadline")
  expect tab.texts(css(".due")) == ["No deadline", "Waits for #1"]
  pick(tab, 1, "Monday, January 11, 2027")
  expect tab.texts(css(".due")) == ["Mon, Jan 11", "Wed, Jan 13"]
}

test "the calendar works by keys, and leaving it changes nothing" {
  tab = open_with(brief)
  pick(tab, 1, "Next month")
  expect tab.is_visible("February 2027") and tab.texts(css(".day"))[0] == "1"
  tab.press("escape")
  expect tab.value("Notes") == brief
  tab.click("Due date of action 1")
  expect tab.texts(css(".origin")) == ["6"] and tab.texts(css(".day"))[0] == "28"
  for key in ["pagedown", "down", "left", "enter"] { tab.press(key) }
  expect tab.texts(css(".due"))[0] == "Sun, Feb 21"
}

test "a change that can't be worded is refused, and the page says so" {
  tab = open_with("Dana will book the room on Monday by Friday.")
  pick(tab, 1, "Remove deadline")
  expect tab.has_text(css(".toast"), "Please edit the sentence itself.")
  expect tab.texts(css(".due")) == ["Fri, Jan 8"]
}

test "a date that could be two days is explained, and settled by picking one" {
  tab = open_with("Dana will pay by 1/2.")
  tab.click("Due date of action 1")
  expect tab.is_visible("These words could mean two days. Pick one.")
  tab.click("Monday, February 1, 2027")
  expect tab.value("Notes") == "Dana will pay by February 1."
}

test "a wording that can't be read is underlined whole, and replaced whole" {
  tab = open_with("Dana will pay by the 15th of next month. I'll call by Friday 1/21.")
  expect tab.texts(css(".as-deadline .words")) == ["by the 15th of next month", "by Friday 1/21"]
  expect tab.texts(css(".due")) == ["Which date?", "Jan 21 is a Thursday"]
  tab.click("Due date of action 1")
  expect tab.is_visible("The page can't tell which day these words mean. Pick one.")
  tab.click("Wednesday, January 27, 2027")
  pick(tab, 2, "Friday, January 22, 2027")
  expect tab.value("Notes") == "Dana will pay by January 27. I'll call by January 22."
}

const party = "Dana will book the hall for the party on March 3."

test "the picker and its message quote the words that are overwritten" {
  tab = open_with(party)
  expect tab.texts(css(".due")) == ["Wed, Mar 3"]
  tab.click("Due date of action 1")
  expect tab.texts(css(".replaces")) == ["Picking a day will replace “on March 3”."]
  for choice in ["Previous month", "Previous month", "Wednesday, January 20, 2027"] {
    tab.click(choice)
  }

  expect tab.is_visible(
    "Replaced “on March 3”. Now reads “Dana will book the hall for the party on January 20”"
  )
  tab.click("Change back")
  expect tab.value("Notes") == party
}

test "nothing is quoted if there's no deadline" {
  tab = open_with("Dana will book the hall.")
  tab.click("Due date of action 1")
  expect not tab.has_text(css(".extras"), "“")
  tab.click("Wednesday, January 20, 2027")
  expect tab.is_visible("Now reads “Dana will book the hall by January 20”")
}
