import test_tabs { BrowserTab, css, wait }
import ../helpers { enter, open_with }
import ../rules/shared_notes { first_notes }

with test_tabs

const date_field = "Date of the follow-up"

const carried_notes = """
  Carried over from January 6, 2027:
  Dana will send the budget by January 15, 2027.
  Alex will review it two days later.
  Priya will book the hall by January 27, 2027.

  """

fn ask(tab: BrowserTab) {
  tab.click("Meetings")
  tab.click("Follow up this meeting")
}

fn follow_up_on(tab: BrowserTab, date: Str) {
  ask(tab)
  tab.type(date_field, date)
  tab.click("Follow up")
}

fn meeting_dates(tab: BrowserTab) -> List<Text> {
  tab.click("Meetings")
  dates = tab.texts(css(".listing > small"))
  tab.press("escape")
  dates
}

test "it offers a date, counts the actions, refuses an early day, and can be cancelled" {
  tab = open_with(first_notes)
  ask(tab)
  expect tab.value(date_field) == "2027-01-13" and tab.is_visible("3 actions will be carried over.")
  for date in ["2027-01-06", "2026-12-31", ""] {
    tab.type(date_field, date)
    expect tab.is_disabled("Follow up")
    expect tab.is_visible("Choose a date after Wednesday, January 6, 2027.")
    tab.press_in(date_field, "enter")
  }

  tab.type(date_field, "2027-01-07")
  expect tab.is_enabled("Follow up")
  if each(true, false) { tab.click("Cancel") } else { tab.press("escape") }
  expect meeting_dates(tab) == ["January 6, 2027"] and tab.value("Notes") == first_notes
}

test "it offers the next meeting's date, which is marked in the notes" {
  tab = open_with("Dana will report at the next meeting.\nNext meeting: January 27")
  expect tab.texts(css(".as-next_meeting .words")) == ["January 27"]
  expect tab.texts(css(".note")) == ["Wed, Jan 27", "Wed, Jan 27"]
  ask(tab)
  expect tab.value(date_field) == "2027-01-27" and tab.is_visible("1 action will be carried over.")
}

test "the new meeting opens ready for typing, and the old one is as it was" {
  tab = open_with(first_notes)
  enter(tab, "Attendees", "Tom Becker")
  follow_up_on(tab, "2027-01-20")
  expect tab.value("Notes") == carried_notes and tab.is_focused("Notes")
  tab.press("x")
  expect tab.value("Notes") == "{carried_notes}x"
  expect (tab.value("Meeting title"), tab.value("Date"), tab.value("Notes by"))
    == ("Spring launch (a sample)", "2027-01-20", "Alex Moreno")
  expect tab.count(css(".chip")) == 6
    and tab.texts(css(".late .name")) == ["Send the budget", "Review it"]
  tab.click("Summaries")
  expect tab.texts(css(".when"))
    == ["overdue, was due Sun, Jan 17", "overdue, was due Fri, Jan 15", "due Wed, Jan 27"]
  wait(1s)
  tab.reload()
  expect tab.value("Notes") == "{carried_notes}x"
  expect meeting_dates(tab) == ["January 20, 2027", "January 6, 2027"]
  tab.click("Meetings")
  tab.click(css(".listing > small", text: "January 6, 2027"))
  expect tab.value("Notes") == first_notes
}

test "a follow-up that's made months later is the same" {
  tab = open_with(first_notes)
  wait(24h * 200)
  follow_up_on(tab, "2027-01-20")
  expect tab.value("Notes") == carried_notes and tab.count(css(".late")) == 2
}

test "an action that can't be carried is named first" {
  tab = open_with("I'll pay by Friday. Dana will call.")
  enter(tab, "Attendees", "No")
  tab.type("Notes by", "No")
  ask(tab)
  expect tab.is_visible("1 action will be carried over.")
  expect tab.texts(css("dialog li")) == ["“Pay” (No, due January 8, 2027)"]
  tab.click("Follow up")
  expect tab.value("Notes").ends_with("Not carried over:\n- “Pay” (No, due January 8, 2027)\n")
  expect tab.texts(css("td .title")) == ["Call"]
}

test "what another tab writes while the question is open is carried too" {
  tab = open_with("Dana will call.")
  wait(1s)
  other = test_tabs.open_tab("/")
  ask(tab)
  other.type("Notes", "Dana will call (done). Priya will pay. Alex will write.")
  expect test_tabs.becomes_true(5s, () => tab.is_visible("2 actions will be carried over."))
  tab.click("Follow up")
  expect tab.texts(css("td .title")) == ["Pay", "Write"]
}

test "on a phone the question fits, and the end of long notes is in view" {
  tab = open_with("Dana will call by Friday.\n".repeat(12))
  tab.resize(360, 700)
  ask(tab)
  box = tab.bounding_box(css("dialog"))
  expect box.x >= 0.0 and box.x + box.width <= 360.0
  tab.click("Follow up")
  notes = tab.bounding_box("Notes")
  expect tab.is_focused("Notes") and 0.0 < notes.y + notes.height <= 701.0
  expect not tab.overflows_horizontally(css("html"))
}

test "a follow-up that's put off shows what has become overdue, even after a day was picked" {
  tab = open_with("Priya will book the hall by January 22. Dana will print the badges a day later.")
  follow_up_on(tab, "2027-01-20")
  tab.click("Due date of action 1")
  tab.click("Monday, January 25, 2027")
  expect tab.count(css(".overdue")) == 0
  tab.type("Date", "2027-02-03")
  expect tab.texts(css("td .due")) == ["Mon, Jan 25", "Tue, Jan 26"]
  expect tab.count(css("td .overdue")) == 2
}

test "a carried he asks for an owner, and choosing one leaves a plain sentence" {
  tab = open_with("Priya spoke to the landlord and he will send the lease.")
  follow_up_on(tab, "2027-01-20")
  expect tab.texts(css(".as-owner .words")) == ["Someone (was “he”)"]
  expect tab.texts(css(".owner")) == ["Who will?"]
  tab.click("Owner of action 1")
  tab.click(css(".choice", text: "Dana Whitfield"))
  expect tab.value("Notes") == "Carried over from January 6, 2027:\nDana will send the lease.\n"
}
