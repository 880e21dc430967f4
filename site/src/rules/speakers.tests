import ./helpers { alex, give_to, rows, with_tom }
import ./minutes
import ./rewrite
import ./summaries

test "the vendor's promise isn't the minute taker's" {
  label = each("Noor (vendor):", "Noor:", "HR:", "Danna:", "Budget:")
  notes = "{label} I'll send the quote by Friday."
  expect rows(notes) == ["Unassigned|Send the quote|Fri, Jan 8"]
  expect summaries.entries_for(each(0..4), minutes.read(with_tom(notes))) == []
  expect rewrite.rewrite(with_tom(notes), 0, give_to(alex))
    == "{label} Alex will send the quote by Friday."
}

test "a label leaves an owner who's known" {
  (opening, owner) = each(
    ("Action: I'll", "Alex"),
    ("Next steps: I'll", "Alex"),
    ("Dana: I'll", "Dana"),
    ("Budget: Dana will", "Dana"),
  )
  expect rows("{opening} send the quote by Friday.") == ["{owner}|Send the quote|Fri, Jan 8"]
}

test "I is nobody's after a label that could be another speaker's, however it's set out" {
  opening = each("", "- ", "10:05 ", "Alex spoke. ", "Alex: fine. ", "Dana will pay; ", "Action: ")
  name = each(
    "Noor",
    "noor haddad",
    "HR",
    "D.W.",
    "3M",
    "IT",
    "Will",
    "李",
    "**Danna**",
    "@noor",
    "Dr. Haddad",
    "Alex Smith",
    "Alex's lawyer",
    "The vendor",
    "Speaker 2",
    "Noor (for Alex)",
    "Noor and Alex",
    "Noor van Dijk from the bank",
    "Noor who is our vendor",
    "Noor (she is new)",
  )
  labels: List<Text> = ["#:", "# said:", "#: fine.", "#: Next steps:", "# -> Alex:", "# -", "[#]"]
  for label in labels {
    for promise in ["I'll call", "Tom and I will call", "\"I'll call\""] {
      notes = "{opening}{label.replace("#", name)} {promise}"
      last = minutes.read(with_tom(notes)).actions.last()?.owners.last()
      expect (notes, last?.who.is_assigned()) == (notes, some(false))
    }
  }
}

test "a label that introduces actions changes nobody's I" {
  label = each(
    "Action:",
    "ACTIONS:",
    "Action 3:",
    "Action item #3:",
    "Action points:",
    "**To do:**",
    "To-do:",
    "TODO:",
    "Next step:",
    "Next steps -",
    "Follow-up:",
    "Follow up:",
    "Agreed:",
    "a) Action:",
  )
  (notes, owner) = each(
    ("# I'll call", "Alex"),
    ("# Dana: I'll call", "Dana"),
    ("Dana: fine. # I'll call", "Dana"),
    ("Noor: fine. # I'll call", "Unassigned"),
  )
  expect rows(notes.replace("#", label)).last() == "{owner}|Call|No deadline"
}

test "a label reaches neither back nor past its line, and a colon in a statement is no label" {
  notes = each(
    "I'll call; Noor: thanks",
    "Noor: fine.\nI'll call",
    "Noor: fine. Alex: I'll call",
    "Dana will buy these: tea and milk. I'll call",
    "Dana will send it, due: Friday. I'll call",
    "The plan is simple: I'll call",
    "Dana is away - I'll call",
    "Tom (Finance) will pay - I'll call",
    "The budget is late - Action: I'll call",
    "Spoke to Tom - I'll call",
    "Good point - I'll call",
    "OK - I'll call",
    "3 - I'll call",
    "- [x] I'll call",
  )
  expect rows(notes).last() == "Alex|Call|No deadline"
  expect rows("10:05 - I'll call") == ["Alex|Call|Wed, Jan 6"]
  expect rows(
    each("Dana: fine - I'll call", "Budget: Dana said \"I'll call\"", "Dana wrote: \"I'll call\"")
  ) == ["Dana|Call|No deadline"]
}
