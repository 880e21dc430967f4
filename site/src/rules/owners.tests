import ./clauses
import ./helpers { alex, dana, priya, rows, sam_lindqvist, sam_okafor, will_and_sams, with_tom }
import ./minutes
import ./summaries

// The owners of the last clause in the notes.
fn owners_in(notes: Str) -> List<Who> {
  var context = Context(), found = List<Who>()
  for sentence in sentences.split(notes, will_and_sams) {
    context.enter(sentence)
    for clause in clauses.find(sentence.words, will_and_sams) {
      found =
        context.owners_of(clause.subject, sentence.words, will_and_sams).map(owner => owner.who)
    }

    context.leave(sentence, will_and_sams)
  }

  found
}

test "I am whoever takes the minutes, unless someone else is speaking" {
  expect owners_in(
    each("I'll call", "Action: I'll call", "Dana: fine\nI'll call", "Dana said \"no\". I'll call")
  ) == [:attendee(alex)]
  expect owners_in(
    each("- Dana: I'll call", "Dana: Fine. I'll call", "Dana said \"Fine. I'll call\"")
  ) == [:attendee(dana)]
  expect owners_in("Sam: I'll call") == [:ambiguous([sam_okafor, sam_lindqvist])]
}

test "she is the one person who was just named" {
  expect owners_in(
    each(
      "Dana showed three venues. She'll send it",
      "Dana will call by the end of the month. She'll send it",
      "Priya left. Dana said she'd send it",
    )
  ) == [:attendee(dana)]
}

test "a pronoun that could mean two people means neither" {
  expect owners_in("Dana met Priya. She'll send it") == [:ambiguous([dana, priya])]
  expect owners_in("Tom met Dana. He'll send it") == [:ambiguous([dana])]
  expect owners_in("Dana showed the Q3 plan. She'll send it") == [:ambiguous([dana])]
  expect owners_in(each("Dana spoke.\nShe'll send it", "Dana spoke. They'll send it")) == [:nobody]
}

test "an earlier full name doesn't settle a first name" {
  expect owners_in("Sam Okafor spoke. Sam will send it")
    == [:ambiguous([sam_okafor, sam_lindqvist])]
}

test "and makes two owners, and or makes a choice" {
  expect owners_in("Dana and I will send it") == [:attendee(dana), :attendee(alex)]
  expect owners_in("Dana or I will send it") == [:ambiguous([dana, alex])]
}

test "the landlord's promise is in no attendee's summary" {
  notes = "Priya spoke to the landlord and he will send the lease on Monday."
  expect rows(notes) == ["Unassigned|Send the lease|Mon, Jan 11"]
  expect summaries.entries_for(each(0..4), minutes.read(with_tom(notes))) == []
  expect rows("Priya showed three venues. She'll book the hall.")
    == ["Priya|Book the hall|No deadline"]
}

test "a pronoun that could mean someone with no name is never settled" {
  outsider = each(
    "the landlord",
    "a plumber",
    "our new auditor",
    "her boss",
    "Priya's lawyer",
    "the Acme rep",
    "that courier",
    "someone",
    "another tenant",
  )
  lead_up = each(
    "Priya spoke to # and",
    "Priya called #, who said",
    "Priya met #.",
    "Priya met #. It went well.",
    "Priya left. Then # rang.",
    "Priya left. Then # said",
    "Then # told Priya",
  )
  notes = "{lead_up.replace("#", outsider)} {each("he", "she")} will send it"
  expect owners_in(notes).map(who => who.is_assigned()) == [false]
}

test "Dana's own promise goes to nobody else" {
  expect owners_in(each("Dana (Finance): I'll call", "Dana said ‘I’ll call’")) == [:attendee(dana)]
  expect owners_in("Priya spoke. \"I'll call,\" said Dana.") != [:attendee(priya)]
}

test "a speaker is known however their label or their quotation is set out" {
  opening = each("", "- ", "1) ", "10:05 ", "[10:05] ", "Priya spoke. ", "Priya: fine. ")
  name = each("Dana", "@Dana", "**Dana**", "Dana (Finance)", "Dana Whitfield (10:05)")
  for said in [": #", " says: #", " said \"#\"", " said “#”", " said '#'", " said, ‘#’"] {
    for promise in ["I'll call", "Fine. I will call"] {
      notes = opening + name + said.replace("#", promise)
      expect (notes, owners_in(notes)) == (notes, [:attendee(dana)])
    }
  }
}

test "an I that may be someone else's is never settled" {
  lead_up = each(
    "Dana - #",
    "Budget: #",
    "Dana will pay (vendor: #)",
    "Dana will pay - vendor: #",
    "Dana will pay and Noor (vendor): #",
    "Alex: fine, Noor: #",
    "Dana will pay, Noor: #",
    "Noor (she will invoice us): #",
    "Things to do: #",
    "alex kelly: #",
    "Alex?: #",
    "Dana's budget: #",
    "Dana and Priya: #",
    "Dana: fine. Noor: #",
    "Priya spoke. \"#,\" said Dana",
    "Priya rang the landlord, who said \"#\"",
  )
  notes = lead_up.replace("#", each("I'll call", "Fine. I will call"))
  expect owners_in(notes).map(who => who.is_assigned()) == [false]
}

test "the minute taker keeps an I that has no speaker" {
  lead_up = each(
    "Dana said 'no'.",
    "In two weeks' time,",
    "Dana said ‘no’, so",
    "We met in '26.",
    "Dana ran `make`, so",
  )
  expect owners_in("{lead_up} I'll call") == [:attendee(alex)]
}
