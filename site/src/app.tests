import test_tabs { becomes_true, css, in_row, open_tab, wait }
import ./helpers { enter, open_with }
import ./rules/shared_notes { brief }

with test_tabs

test "the owner, the task and the deadline are underlined as they're typed" {
  tab = open_tab("/")
  tab.type("Notes", brief)
  expect tab.texts(css(".as-owner .words")) == ["Dana", "I"]
  expect tab.texts(css(".as-task .words")) == ["send the budget", "review it"]
  expect tab.texts(css(".as-deadline .words")) == ["by next Friday", "two days later"]
}

test "deadlines follow the meeting's date" {
  tab = open_with(brief)
  expect tab.texts(css(".note")) == ["Fri, Jan 15", "Alex", "Sun, Jan 17"]
  enter(tab, "Date", "2027-12-21")
  expect tab.texts(css(".note")) == ["Fri, Dec 31", "Alex", "Sun, Jan 2, 2028"]
  enter(tab, "Date", "")
  expect tab.is_visible("Deadlines count from Tuesday, December 21, 2027.")
}

test "owners follow the attendees and the minute taker" {
  tab = open_with("Dana will call. I'll write.")
  tab.type("Notes by", "Priya Raman")
  expect tab.texts(css(".note")) == ["Priya"]
  enter(tab, "Attendees", "Dana Cole")
  expect tab.texts(css(".note")) == ["Which?", "Priya"]
  tab.click("Remove: Priya Raman")
  expect tab.texts(css(".note")) == ["Which?", "Who?"]
  enter(tab, "Attendees", "dana cole")
  expect tab.is_visible("“dana cole” wasn't added. Each attendee needs a name of their own.")
  expect tab.count(css(".chip")) == 5
}

test "the page says why a sentence isn't an action" {
  tab = open_with("Dana will call? Priya won't write. I might pay.")
  expect tab.texts(css(".note")) == ["a question", "negated", "only a maybe"]
  expect tab.count(css(".as-task .words")) == 0
}

test "the list has each action's task, owner and date, and sorts by date" {
  tab = open_with("{brief} Sam to call tomorrow. Legal will sign it.")
  expect tab.texts(css("td .title")) == ["Send the budget", "Review it", "Call", "Sign it"]
  expect tab.texts(css(".owner")) == ["Dana", "Alex", "Which Sam?", "Who's Legal?"]
  expect tab.texts(css(".due")) == ["Fri, Jan 15", "Sun, Jan 17", "Thu, Jan 7", "No deadline"]
  tab.click("Due")
  expect tab.texts(css("td .title")) == ["Call", "Send the budget", "Review it", "Sign it"]
  tab.type("Notes", "We talked.")
  expect tab.is_visible("No promises yet")
}

test "an action leads to its own words, even if another has the same task" {
  tab = open_with("Zoë’s café. Dana will call today. Priya will call.")
  tab.click(in_row("Priya", "Call"))
  expect tab.is_focused("Notes")
  expect tab.texts(css(".lit:not(.as-plain) .words")) == ["Priya", "call"]
  tab.hover(in_row("Dana", "Call"))
  expect tab.texts(css(".lit:not(.as-plain) .words")) == ["Dana", "call", "today"]
}

test "a click in the notes lights up the action there" {
  tab = open_with("Zoë’s “café” — ééé. Dana will call. Priya will write.")
  (box, word) = (tab.bounding_box("Notes"), tab.bounding_box(css(".words", text: "Priya")))
  tab.point_at("Notes", word.x - box.x + 4.0, word.y - box.y + 4.0)
  tab.pointer_down()
  tab.pointer_up()
  expect tab.texts(css("tr.lit .title")) == ["Write"]
}

test "notes that are opened months later give the same dates" {
  tab = open_tab("/")
  tab.type("Notes", "Dana will call tomorrow. I'll write in a week.")
  expect tab.value("Date") == "2027-03-01"
  wait(1s)
  tab.close()
  wait(24h * 100)
  later = open_tab("/")
  expect later.texts(css(".due")) == ["Tue, Mar 2", "Mon, Mar 8"]
  later.click("New meeting")
  expect later.value("Date") == "2027-06-09"
}

test "each meeting keeps its own notes" {
  tab = open_with(brief)
  tab.double_click("New meeting")
  expect tab.value("Notes") == "" and tab.is_focused("Meeting title")
  tab.type("Meeting title", "Retro")
  tab.click("Meetings")
  expect tab.texts(css(".listing > span")) == ["Retro", "Spring launch (a sample)"]
  tab.click(css(".listing > span", text: "Spring launch (a sample)"))
  tab.reload()
  expect tab.value("Notes") == brief
  tab.click("Meetings")
  tab.click("New meeting with these people")
  expect tab.value("Notes") == "" and tab.count(css(".chip")) == 5
}

test "a meeting is only deleted after a yes" {
  tab = open_with(brief)
  for answer in ["Cancel", "Delete"] {
    expect tab.value("Notes") == brief
    tab.click("Meetings")
    tab.click("Delete this meeting")
    tab.click(answer)
  }

  tab.reload()
  expect tab.value("Notes") == ""
}

test "a burst of typing is undone as one step" {
  tab = open_with("One.")
  wait(2s)
  for key in ["space", "T", "w", "p", "backspace", "o", "."] { tab.press(key) }
  tab.press_in("Notes", "ctrl+z")
  expect tab.value("Notes") == "One."
  tab.click("Redo")
  expect tab.value("Notes") == "One. Two." and tab.is_disabled("Redo")
}

test "undo reaches neither another meeting nor another tab's work" {
  tab = open_with("Mine.")
  wait(1s)
  other = open_tab("/")
  other.type("Notes", "Mine. Theirs.")
  expect becomes_true(5s, () => tab.value("Notes") == "Mine. Theirs.")
  expect tab.is_disabled("Undo") and other.is_enabled("Undo")
  other.click("New meeting")
  expect other.is_disabled("Undo")
}

test "two tabs can take notes on two meetings at once" {
  tab = open_with("First.")
  wait(1s)
  other = open_tab("/")
  other.click("New meeting")
  other.type("Notes", "Second.")
  tab.type("Notes", "First, again.")
  wait(2s)
  expect tab.is_enabled("Undo")
  tab.reload()
  other.reload()
  expect (tab.value("Notes"), other.value("Notes")) == ("First, again.", "Second.")
}

test "on a phone nothing is cut off, and the notes grow with their underlines" {
  tab = open_with("{brief} Dana will call them all by tomorrow. ".repeat(6) + "\n\n")
  tab.resize(360, 700)
  expect not tab.overflows_horizontally(css("html"))
  paper = tab.bounding_box("Notes")
  expect tab.bounding_boxes(css(".note")).all(note => note.x + note.width <= paper.x + paper.width)
  expect tab.bounding_box(css(".underlines")) == paper
}

test "a long list has every action, and follows the caret" {
  tab = open_with("Dana will call.\n".repeat(119) + "Priya will write")
  expect tab.count(css("td .title")) == 120
  (row, panel) = (tab.bounding_box(css("tr.lit")), tab.bounding_box(css(".panel")))
  expect row.overlaps(panel)
}

test "a long task wraps inside its cell" {
  tab = open_with("Dana will send {"the long report, ".repeat(12)}and the slides.")
  expect tab.bounding_box(css("td .title")).width < tab.bounding_boxes(css("td"))[0].width
}

test "notes that can't be saved stay on the page, which says so" {
  tab = open_with("One.")
  wait(1s)
  tab.set_storage_full(true)
  tab.type("Notes", "I'll call.")
  wait(1s)
  expect tab.texts(css("td .title")) == ["Call"]
  expect tab.screen().contains("saved")
}

test "no session of random clicks and keys breaks the page" {
  set_time_limit(120s)
  open_tab("/").run_random_steps(120)
}

test "undo brings back notes that were typed over just after they were pasted" {
  tab = open_with("Dana will call.")
  tab.type("Notes", "x")
  tab.click("Undo")
  expect tab.value("Notes") == "Dana will call."
}

test "whatever wipes out a field, and however soon, one undo brings it all back" {
  (field, pause) = (each("Notes", "Meeting title"), each(0ms, 2s))
  tab = open_tab("/")
  tab.click("New meeting")
  tab.type(field, "Zoë’s café")
  wait(pause)
  tab.type(field, each("", "è", "Oops"))
  tab.press_in(field, "ctrl+z")
  expect tab.value(field) == "Zoë’s café"
}

test "tasks line up in the list and on the timeline, however many digits their numbers have" {
  tab = open_with("Dana will call today.\n".repeat(each(11, 101)))
  for width in [1280, 360] {
    tab.resize(width, 800)
    for tasks in [tab.bounding_boxes(css("td .title")), tab.bounding_boxes(css(".lane .name"))] {
      expect tasks.size > 10 and tasks.all(it => it.x == tasks[0].x)
    }
  }
}

test "there's always room for the words that ask for a name" {
  tab = open_with("Hello.")
  enter(tab, "Attendees", "Tom Becker")

  // Only typed words can be seen to overflow, and these are as wide as the placeholder.
  tab.type("Attendees", "Add a name…")
  for width in [320, 360, 390, 480, 600, 768, 1100, 1280, 1440] {
    tab.resize(width, 800)
    expect (width, tab.overflows_horizontally("Attendees")) == (width, false)
  }
}

test "the first meeting in README.md goes as it's shown" {
  tab = open_with("{brief}\nSam will book the hall tomorrow.\nWill Priya hire a band?")
  tab.type("Meeting title", "Kickoff")
  expect tab.texts(css("td .title")) == ["Send the budget", "Review it", "Book the hall"]
  expect tab.texts(css(".owner")) == ["Dana", "Alex", "Which Sam?"]
  expect tab.texts(css(".due")) == ["Fri, Jan 15", "Sun, Jan 17", "Thu, Jan 7"]
  tab.click("Due date of action 1")
  tab.click("Wednesday, January 20, 2027")
  expect tab.value("Notes")
    .starts_with("Dana will send the budget by January 20, and I'll review it two days later.\n")
  tab.click("Summaries")
  tab.click("Copy the summary for Alex Moreno")
  expect tab.copied() == """
    Kickoff
    Wednesday, January 6, 2027

    Actions for Alex Moreno:
    - Review it (due Fri, Jan 22)
      Two days after “Send the budget” (Dana)
    """
}
