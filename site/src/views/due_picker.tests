import test_tabs { BrowserTab, css, wait }
import ../helpers { open_with }
import ../rules/shared_notes { brief }

with test_tabs

fn pick(tab: BrowserTab, number: Int, choice: Str) {
  tab.click("Due date of action {number}")
  tab.click(choice)
}

test "a new date rewrites its sentence, and the deadline that follows it moves too" {
  tab = open_with(brief)
  pick(tab, 1, "Wednesday, January 20, 2027")
  expect tab.value("Notes") == brief.replace("next Friday", "January 20")
  expect tab.texts(css(".due")) == ["Wed, Jan 20", "Fri, Jan 22"]
  expect tab.texts(css(".tie")) == ["two days after #1"]
  pick(tab, 2, "Wednesday, January 13, 2027")
  expect tab.value("Notes").ends_with("I'll review it a week earlier.")
  expect tab.texts(css(".tie")) == ["a week before #1"]
}

test "a deadline that's been untied stays where it is" {
  tab = open_with(brief)
  pick(tab, 2, "Untie from #1")
  pick(tab, 1, "Monday, January 11, 2027")
  expect tab.texts(css(".due")) == ["Mon, Jan 11", "Sun, Jan 17"]
}

test "without a deadline to count from, the next one waits" {
  tab = open_with(brief)
  pick(tab, 1, "Remove deadline")
  expect tab.texts(css(".due")) == ["No deadline", "Waits for #1"]
  pick(tab, 1, "Monday, January 11, 2027")
  expect tab.texts(css(".due")) == ["Mon, Jan 11", "Wed, Jan 13"]
}

test "the calendar works by keys, and leaving it changes nothing" {
  tab = open_with(brief)
  pick(tab, 1, "Next month")
  expect tab.is_visible("February 2027") and tab.texts(css(".day"))[0] == "1"
  tab.press("escape")
  expect tab.value("Notes") == brief
  tab.click("Due date of action 1")
  expect tab.texts(css(".origin")) == ["6"] and tab.texts(css(".day"))[0] == "28"
  for key in ["pagedown", "down", "left", "enter"] { tab.press(key) }
  expect tab.texts(css(".due"))[0] == "Sun, Feb 21"
}

test "a change that can't be worded is refused, and the page says so" {
  tab = open_with("Dana will book the room on Monday by Friday.")
  pick(tab, 1, "Remove deadline")
  expect tab.has_text(css(".toast"), "Please edit the sentence itself.")
  expect tab.texts(css(".due")) == ["Fri, Jan 8"]
}

test "a date that could be two days is explained, and settled by picking one" {
  tab = open_with("Dana will pay by 1/2.")
  tab.click("Due date of action 1")
  expect tab.is_visible("These words could mean two days. Pick one.")
  tab.click("Monday, February 1, 2027")
  expect tab.value("Notes") == "Dana will pay by February 1."
}

test "a wording that can't be read is underlined whole, and replaced whole" {
  tab = open_with("Dana will pay by the 15th of next month. I'll call by Friday 1/21.")
  expect tab.texts(css(".as-deadline .words")) == ["by the 15th of next month", "by Friday 1/21"]
  expect tab.texts(css(".due")) == ["Which date?", "Jan 21 is a Thursday"]
  tab.click("Due date of action 1")
  expect tab.is_visible("The page can't tell which day these words mean. Pick one.")
  tab.click("Wednesday, January 27, 2027")
  pick(tab, 2, "Friday, January 22, 2027")
  expect tab.value("Notes") == "Dana will pay by January 27. I'll call by January 22."
}

const party = "Dana will book the hall for the party on March 3."

test "the picker and its message quote the words that are overwritten" {
  tab = open_with(party)
  expect tab.texts(css(".due")) == ["Wed, Mar 3"]
  tab.click("Due date of action 1")
  expect tab.texts(css(".replaces"))
    == ["Picking a day will replace “on March 3”, or you can remove it."]
  for choice in ["Previous month", "Previous month", "Wednesday, January 20, 2027"] {
    tab.click(choice)
  }

  expect tab.is_visible(
    "Replaced “on March 3”. Now reads “Dana will book the hall for the party on January 20”"
  )
  tab.click("Change back")
  expect tab.value("Notes") == party
}

test "nothing is quoted if there's no deadline" {
  tab = open_with("Dana will book the hall.")
  tab.click("Due date of action 1")
  expect not tab.has_text(css(".extras"), "“")
  tab.click("Wednesday, January 20, 2027")
  expect tab.is_visible("Now reads “Dana will book the hall by January 20”")
}

test "what's quoted is, letter for letter, all that a pick or a removal takes away" {
  (front, old_words, back, new_words) = each(
    ("Priya will pay ", "a day after the budget to the board", ".", "by January 20"),
    ("Priya will pay Zoë ", "BY Friday (Jan 22)", " in cash.", "by January 20"),
    ("", "Before Friday’s standup", ", Priya will pay.", "By January 20"),
    ("Priya will pay ", "two days later", " (done).", "twelve days later"),
    ("Priya will pay (", "early next week", ").", "by January 20"),
  )
  first = "Dana will send the budget by Friday. "
  tab = open_with(first + front + old_words + back)
  tab.click("Due date of action 2")
  expect tab.texts(css(".replaces"))
    == ["Picking a day will replace “{old_words}”, or you can remove it."]
  tab.click("Wednesday, January 20, 2027")
  expect tab.value("Notes") == first + front + new_words + back
  expect tab.has_text(css(".toast"), "Replaced “{old_words}”. Now reads “")
  expect tab.has_text(css(".toast"), new_words)
  tab.click("Change back")
  pick(tab, 2, "Remove deadline")
  expect not tab.value("Notes").contains(old_words)
  expect tab.has_text(css(".toast"), "Removed “{old_words}”. Now reads “Priya will pay")
}

test "untying a deadline quotes it, and a tick doesn't" {
  tab = open_with(brief)
  pick(tab, 2, "Untie from #1")
  expect tab.is_visible("Replaced “two days later”. Now reads “I'll review it by January 17”")
  tab.click("Action 2 is done")
  expect tab.is_visible("Now reads “I'll review it by January 17 (done)”")
}

fn fits_phone(tab: BrowserTab, selector: Str) -> Bool {
  box = tab.bounding_box(css(selector))
  box.x >= 0.0
    and box.y >= 0.0
    and box.x + box.width <= 360.0
    and box.y + box.height <= 640.0
    and not tab.overflows_horizontally(css(selector))
}

test "a long wording fits on a phone, in the picker and in the message" {
  rest = each("and_its_appendix".repeat(8), "to the members of the board ".repeat(30))
  tab = open_with("Dana will pay a day after the budget {rest}")
  tab.resize(360, 640)
  tab.click("Due date of action 1")
  expect tab.has_text(css(".replaces"), rest.trim())
  expect fits_phone(tab, `[aria-label="Choose a due date"]`)
  expect not tab.overflows_horizontally(css(".replaces"))
  tab.click("Wednesday, January 20, 2027")
  wait(1s)
  expect tab.has_text(css(".toast"), rest.trim()) and fits_phone(tab, ".toast")
  tab.click("Change back")
  expect tab.value("Notes").ends_with(rest)
}
