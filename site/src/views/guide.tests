import test_tabs { css }
import time
import ../helpers { open_with }

test "the guide gives its dates for the open meeting" with test_tabs {
  tab = open_with("Hello.")
  tab.click("What can I write?")
  expect tab.texts(css("dl:not(.who) dd")).map(date => Text(date[5..])) == [
    "Jan 7", "Jan 8", "Jan 8", "Jan 15", "Jan 15", "Jan 11", "Jan 20", "Jan 31", "Jan 20", "Mar 3",
    "Jan 17", "Jan 18", "Jan 22", "Jan 15", "Jan 17", "Jan 20", "Jan 20", "Jan 18", "Jan 13",
    "Jan 27",
  ]
  expect tab.texts(css("dialog h3"))[3..] == [
    "The next meeting", "Initials", "Lists", "Summaries", "Choosing an owner", "Following up",
    "Overdue",
  ]
  tab.click("Close")
  expect tab.count(css("dd")) == 0
}

test "the guide is right about owners" {
  owners = promises.map(example => {
    read = minutes.read(Meeting {
      date: time.Date.from_day_number(0),
      attendees: ["Al", "Dana Whitfield", "Lee"],
      minute_taker: "Al",
      notes: example.0,
    })

    read.actions.map(action => read.owner_names(action)).join("")
  })

  expect owners == [
    "Dana", "Dana", "Dana", "", "Dana", "Dana", "Al", "Dana", "Unassigned", "Dana and Lee",
    "Unassigned", "", "", "", "",
  ]
}
