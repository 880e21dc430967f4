import test_tabs { css }
import ../helpers { enter, open_with }
import ../rules/shared_notes { brief }

with test_tabs

test "choosing an owner rewrites the sentence, and the toast can change it back" {
  tab = open_with(brief)
  tab.click("Owner of action 2")
  tab.click(css(".choice", text: "Priya Raman"))
  expect tab.value("Notes") == brief.replace("I'll", "Priya will")
  expect tab.texts(css(".owner")) == ["Dana", "Priya"]
  expect tab.is_visible("Now reads “Priya will review it two days later”")
  tab.click("Change back")
  expect tab.value("Notes") == brief
}

test "each Sam stays unassigned until someone chooses for that sentence" {
  tab = open_with("Sam will call. Sam will write.")
  tab.click("Owner of action 2")
  expect tab.texts(css(".choice"))[..3] == ["Sam Okafor", "Sam Lindqvist", "Alex Moreno"]
  tab.press("escape")
  expect tab.texts(css(".owner")) == ["Which Sam?", "Which Sam?"]
  tab.click("Owner of action 2")
  tab.click(css(".choice", text: "Sam Lindqvist"))
  expect tab.value("Notes") == "Sam will call. Sam Lindqvist will write."
  expect tab.texts(css(".owner")) == ["Which Sam?", "Sam Lindqvist"]
}

test "someone who isn't on the list can be added from their action" {
  tab = open_with("Noor Haddad will send it.")
  expect tab.texts(css(".owner")) == ["Who's Noor Haddad?"]
  tab.click("Owner of action 1")
  tab.click("Add Noor Haddad to the attendees")
  expect tab.texts(css(".owner")) == ["Noor"]
  expect tab.value("Notes") == "Noor Haddad will send it."
}

test "a tick is written into the notes, and typing takes its toast away" {
  tab = open_with("Dana will call.")
  tab.click("Action 1 is done")
  expect tab.value("Notes") == "Dana will call (done)." and tab.is_visible("Change back")
  tab.type("Notes", "Dana will call. More.")
  expect not tab.is_checked("Action 1 is done") and not tab.is_visible("Change back")
}

test "one of two owners can be changed alone" {
  tab = open_with("Dana and Sam will call.")
  tab.click(css(".owner", text: "Which Sam?"))
  tab.click(css(".choice", text: "Sam Okafor"))
  expect tab.value("Notes") == "Dana and Sam Okafor will call."
  tab.click(css(".owner", text: "Dana"))
  expect tab.texts(css(".choice"))
    == ["Alex Moreno", "Dana Whitfield", "Priya Raman", "Sam Lindqvist"]
}

test "a badge shows its attendee's initials, without a title" {
  (name, badge) = each(
    ("Dr Ana van Berg", "AB"),
    ("Mary-Jane Ng", "MN"),
    ("Rob Lee (Acme)", "RL"),
    ("Dr Kofi", "K"),
    ("Doctor", "D"),
  )
  tab = open_with("[{name.replace("(Acme)", "Acme")}] will call.")
  enter(tab, "Attendees", name)
  expect tab.texts(css(".face")).first() == badge
}

test "the list names an owner who's written as initials, and the notes keep their style" {
  tab = open_with("PR to update the risk register by Friday.\nSO to print the badges.")
  expect tab.texts(css(".owner")) == ["Priya", "Sam Okafor"]
  tab.click("Owner of action 2")
  tab.click(css(".choice", text: "Sam Lindqvist"))
  expect tab.value("Notes") == "PR to update the risk register by Friday.\nSL to print the badges."
  expect tab.texts(css(".owner")) == ["Priya", "Sam Lindqvist"]
}

test "the message has every sentence that a new owner changed" {
  notes = "Dana will send the budget by Friday. Tom will pay two days after Dana sends the budget."
  tab = open_with(notes)
  tab.click("Owner of action 1")
  tab.click(css(".choice", text: "Priya Raman"))
  expect tab.value("Notes") == notes.replace("Dana", "Priya")
  expect tab.is_visible("Now reads “{notes.replace("Dana", "Priya")}”")
}

test "the page says so if a new owner would falsify the notes" {
  notes = "Dana, our treasurer, will send the budget."
  tab = open_with(notes)
  tab.click("Owner of action 1")
  tab.click(css(".choice", text: "Priya Raman"))
  expect tab.value("Notes") == notes and tab.texts(css(".owner")) == ["Dana"]
  expect tab.has_text(css(".toast"), "can't be reworded")
}
