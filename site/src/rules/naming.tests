import ./helpers {
  changed, dana, february_3, followed, give_to, lines_of, rows_in, sam_lindqvist, sam_okafor, tom,
  with_tom_and_sams,
}
import ./meeting { Meeting }
import ./minutes
import ./summaries

test "owners are named, and what was unassigned stays so" {
  next = followed(with_tom_and_sams("""
    Sam will print the badges by Friday.
    Noor (vendor): I'll send the quote.
    Dana: I'll call the bank.
    Dana and Priya will draft the plan.
    Everyone will test the site.
    """))
  expect lines_of(next) == [
    "Sam will print the badges by January 8, 2027.",
    "Noor (vendor) will send the quote.",
    "Dana will call the bank.",
    "Dana and Priya will draft the plan.",
    "Everyone will test the site.",
  ]
  expect rows_in(next) == [
    "Unassigned|Print the badges|Fri, Jan 8",
    "Unassigned|Send the quote|No deadline",
    "Dana|Call the bank|No deadline",
    "Dana and Priya|Draft the plan|No deadline",
    "Everyone|Test the site|No deadline",
  ]
  expect minutes.read(next).actions[0].owners[0].who == :ambiguous([sam_okafor, sam_lindqvist])
}

test "an unassigned action keeps its own name or label, however often it's carried" {
  (notes, line) = each(
    ("Sam: I'll call.", "Sam will call."),
    ("Noor: Priya is late. I'll call.", "Noor: Someone (was “I”) will call."),
    ("**Budget:** I'll send it.", "Budget: Someone (was “I”) will send it."),
    ("[Noor] I'll call.", "Noor: Someone (was “I”) will call."),
    ("Dana - I'll call.", "Dana - Someone (was “I”) will call."),
    ("Dana (Finance) - I'll call.", "Dana (Finance) - Someone (was “I”) will call."),
    ("Budget: Dana: I'll call.", "Budget: Dana: Someone (was “I”) will call."),
    ("Open question: who signs; I'll call.", "Someone (was “I”) will call."),
    ("Friday: I'll call.", "Someone (was “I”) will call by January 8, 2027."),
    ("Sam: “I'll call.”", "Sam will call."),
    ("Sam: Dana or I will call.", "Dana or Sam will call."),
    ("Noor: Priya and I will call.", "Noor: Priya and Someone (was “I”) will call."),
    ("Noor said \"I'll call.\"", "Someone (was “I”) will call."),
    ("Priya met Noor. She'll call.", "Someone (was “she”) will call."),
    (
      "Priya spoke. If Legal agrees, she'll call.",
      "If Legal agrees, Someone (was “she”) will call.",
    ),
    ("She'll call.", "Someone (was “she”) will call."),
    ("Budget: She'll call.", "Budget: Someone (was “she”) will call."),
    ("They'll call.", "They will call."),
    ("Budget: We'll call.", "Budget: we will call."),
    ("Noor: I'll grab coffee.", "Noor: I will grab coffee."),
    ("Noor spoke. She'll grab coffee.", "Someone (was “she”) will grab coffee."),
    ("TODO: call the bank", "Someone will call the bank."),
    ("Dana or Priya to call.", "Dana or Priya will call."),
    ("Everyone but Dana will call.", "Everyone but Dana will call."),
    ("The design team needs to call.", "The design team will call."),
  )
  next = followed(with_tom_and_sams(notes))
  expect lines_of(next) == [line]
  expect minutes.read(next).actions[0].needs_owner()
  expect lines_of(followed(next, february_3)) == [line]
}

test "an I that was nobody's doesn't go to a later minute taker" {
  next = followed(Meeting {
    ..with_tom_and_sams("Priya spoke. I'll call. I'll grab coffee."),
    minute_taker: "",
  })

  expect lines_of(next) == ["Someone will call.", "Unassigned: I will grab coffee."]
  expect minutes.read(Meeting { ..next, minute_taker: "Tom Becker" }).actions
    .all(it => it.needs_owner())
}

test "a label in the middle of a sentence doesn't bring the promise before it along" {
  expect lines_of(followed(with_tom_and_sams("Dana will pay by 1/29, and Noor: I'll call.")))
    == ["Dana will pay by January 29, 2027.", "Noor: Someone (was “I”) will call."]
}

test "an attendee is named by words that can only mean them" {
  (name, written) = each(
    ("Hope Smith", "Smith"),
    ("No Kim", "Kim"),
    ("He Wen", "Wen"),
    ("Sam", "[Sam]"),
    ("Will Chen", "Will"),
    ("May Lee", "May"),
    ("Dr. Zoë O'Neil", "Dr Zoë"),
    ("李 明", "李"),
  )
  held = Meeting {
    ..with_tom_and_sams("If so, I'll pay."),
    attendees: [name, "Sam Okafor"],
    minute_taker: name,
  }

  expect lines_of(followed(held)) == ["If so, {written} will pay."]
}

test "an outsider's promise isn't carried under an attendee's name" {
  next =
    followed(with_tom_and_sams("Priya spoke to the landlord and he will send the lease on Monday."))
  expect lines_of(next) == ["Someone (was “he”) will send the lease on January 11, 2027."]
  expect summaries.text_for_all(next, minutes.read(next)).ends_with("""
    Still to be assigned:
    - Send the lease (overdue, was due Mon, Jan 11)
      From the notes: “Someone (was “he”) will send the lease on January 11, 2027.”
    """)
  expect lines_of(followed(next, february_3)) == lines_of(next)
}

// Each leaves open who "#" is. Any name may stand at "@".
const unsettled: [Str] = [
  "@ spoke to the landlord and # will %.",
  "@ met a vendor. #'ll %.",
  "@ met Kim. If so, # agreed to %.",
  "@ met the vendor. Tom and # will %.",
  "@ met the vendor. # or Tom will %.",
  "@: The landlord rang. # will %.",
  "@ - our agent said # would %.",
]

// In these, it's somebody else who says "I".
const quoted: [Str] = [
  "@ called and the landlord said \"I'll %.\"",
  "@ called a vendor. “I will %.”",
  "@: We rang him. The landlord said “It's late. I'll %.”",
]

test "no carried line names anyone for an unassigned pronoun, whoever was named near it" {
  (shape, pronoun) = each(
    unsettled.flat_map(it => [(Text(it), Text("he")), (Text(it), Text("she"))])
      + quoted.map(it => (Text(it), Text("I")))
  )
  for name in ["Priya", "Sam", "Dana Whitfield", "Noor", "Noor (vendor)"] {
    for task in ["send the lease", "grab coffee"] {
      notes = shape.replace("@", name).replace("#", pronoun).replace("%", task)
      next = followed(with_tom_and_sams(notes))
      [line] = lines_of(next) else panic("{notes} wasn't carried")

      // The sentence's own label stays if it could be a topic, as "Budget -" is.
      has_topic = notes.starts_with("Noor - ")
      expect line.starts_with("Noor: ") == has_topic
      expect (notes, line.trim_prefix("Noor: ").contains(name.cut(' ').0)) == (notes, false)
      expect line.contains("Someone (was “{pronoun}”)")
      expect minutes.read(next).actions[0].needs_owner()
      expect lines_of(followed(next, february_3)) == [line]
    }
  }
}

test "choosing an owner leaves a clean line, with its label and its other brackets" {
  next = followed(with_tom_and_sams("""
    Dana will send the budget by Friday. She'll also book the hall.
    Budget: I'll send the figures.
    Sam (if free) will print the badges.
    Noor (vendor): I'll send the quote.
    """))
  expect minutes.read(next).actions.map(it => it.needs_owner()) == [false, true, true, true, true]
  var settled = next
  for (at, seat) in [(1, dana), (2, tom), (3, sam_okafor)] {
    settled = changed(settled, at, give_to(seat))
  }

  expect lines_of(settled)[1..] == [
    "Dana will book the hall.",
    "Budget: Tom will send the figures.",
    "Sam Okafor (if free) will print the badges.",
    "Noor (vendor) will send the quote.",
  ]

  lease =
    followed(with_tom_and_sams("Priya spoke to the landlord and he will send the lease on Monday."))
  expect lines_of(changed(lease, 0, give_to(tom)))
    == ["Tom will send the lease on January 11, 2027."]
}

test "choosing an owner before following up, or after it, gives the same line" {
  lead_up =
    each("", "Budget: ", "Budget: If Legal agrees, ", "Dana met Priya. ", "Dana met Priya. If so, ")
  subject = each("he", "She", "She (if free)", "she and Priya", "she or Priya", "I", "we", "Sam")
  held = with_tom_and_sams("{lead_up}{subject} will send the budget by Friday.")
  expect lines_of(changed(followed(held), 0, give_to(tom)))
    == lines_of(followed(changed(held, 0, give_to(tom))))
}

test "a carried line's I stays unnamed, and its label adds nothing, in a later follow-up" {
  notes = each(
    "Noor said \"If I can, Dana or I will call.",
    "Dana or Someone (was “I”) will call.",
    "Friday: I'll call by 3/4.",
  )
  next = followed(with_tom_and_sams(notes))
  expect next.notes.contains("Someone (was “I”)")
  expect lines_of(followed(next, february_3)) == lines_of(next)
}
