import ./helpers { give_to, priya, rewritten, sam_okafor, tom, with_tom_and_sams }

test "a new owner doesn't take over an approval, an opinion or an office" {
  notes = each(
    "Dana will send the budget by Friday. Tom will pay once Dana approves the budget.",
    "Dana, our treasurer, will send the budget.",
    "Our treasurer, Dana, will send the budget.",
  )
  expect rewritten(with_tom_and_sams(notes), 0, give_to(priya)) == "refused"
  labeled = with_tom_and_sams("Dana: send the budget by Friday. I think the plan is too costly.")
  expect rewritten(labeled, 0, give_to(priya))
    == "Dana: Priya to send the budget by Friday. I think the plan is too costly."
  expect rewritten(with_tom_and_sams("Dana: send the budget by Friday."), 0, give_to(tom))
    == "Tom: send the budget by Friday."
}

// Each says something else of Dana, in the words between its angle brackets. "#" is her promise,
// without its subject.
const about_dana: [Str] = [
  "Dana #. Tom will pay <once Dana approves the budget>.",
  "Dana #. Tom will pay a day <after Dana has the budget>.",
  "Dana #. Tom will pay <once the budget is sent to Dana>.",
  "Dana #. Tom will pay <once the budget is approved by Dana>.",
  "Dana #. Tom will pay <once Dana is back>.",
  "Dana #. Tom will pay <once Dana finishes reviewing> the budget.",
  "Dana #. Tom will pay <once Dana sends the budget and approves it>.",
  "<Dana # but objects> to the plan.",
  "<Dana # and apologised> for the delay.",
  "<Tom's assistant, Dana, #>.",
  "Dana #. Tom will pay <once Dana is sent the budget>.",
  "Dana #. Tom will pay <after Dana and Alex approve> it.",
  "<Dana #. Tom will pay once she approves> the budget.",
  "<Dana #. She thinks> it's too costly.",
  "<Dana #. It's late. Her view> is that it's too costly.",
  "<Dana #. She won't sign> the lease.",
  "<Dana #. She'll book> the hall.",
  "<Dana # because she is> the treasurer.",
  "<Dana #, as she wrote> it.",
  "<Since she wrote it, Dana> #.",
  "<Dana # and won't sign> the lease.",
  "<Dana #, but is away> next week.",
  "<Dana # and thinks> it's too costly.",
  "<Dana # and also said> that it's too costly.",
  "<Dana # and will sign> it (cancelled).",
  "<Dana, our treasurer,> #.",
  "<Dana (Finance)> #.",
  "<Dana, who wrote it,> #.",
  "<Dana, who should know,> #.",
  "<Dana, our subject expert,> #.",
  "<Dana, who has been our treasurer for many years, #>.",
  "<Our treasurer, Dana, #>.",
  "<Our treasurer, Dana> #.",
  "<Treasurer Dana> #.",
  "<Our Dana> #.",
  "We agreed that <our treasurer Dana> #.",
  "<As treasurer, Dana> #.",
  "<Having written it, Dana> #.",
]

test "whatever else the notes say of the old owner isn't then said of the new one" {
  promise =
    each("will send the budget by Friday", "needs to send the budget", "will send the budget")
  (old_name, new_name, seat) =
    each(("Dana", "Priya", priya), ("DW", "Priya", priya), ("Dana", "Sam Okafor", sam_okafor))
  for shape in about_dana {
    marked = shape.replace("#", promise).replace("Dana", old_name)
    notes = marked.replace("<", "").replace(">", "")
    said = (marked.cut('<').1 else "").cut('>').0
    after = rewritten(with_tom_and_sams(notes), 0, give_to(seat))
    for name in [new_name, "PR"] {
      is_moved = after.contains(said.replace(old_name, name))
      is_garbled = after.contains("{old_name}, {name}") or after.contains("years, {name}")
      expect (after, is_moved or is_garbled) == (after, false)
    }
  }
}

test "whatever follows a speaker's label stays after it" {
  label = each("Dana:", "DW:", "Action:", "Tom: Fine. Dana:")
  rest = each(
    ". I think it's too costly.",
    ". The plan is too costly.",
    ". Tom will pay. That's my view.",
    "; it is too costly.",
    " and my notes.",
  )
  notes = "{label} send the budget by Friday{rest}"
  after = rewritten(with_tom_and_sams(notes), 0, give_to(priya))
  expect after == "refused" or (after.starts_with(label) and after.ends_with(rest))
}

test "words that say nothing else of the old owner are no reason to refuse" {
  for notes in [
    "Dana, as agreed, will send the budget.",
    "Dana (if free) will, of course, send the budget.",
    "Dana, with Tom, will send the budget.",
    "As Tom asked, Dana will send the budget.",
    "The hall is booked, Dana will send the budget.",
    "The next day Dana will send the budget.",
    "If Legal agrees Dana will send the budget.",
    "For the launch Dana will send the budget.",
    "Meanwhile Dana will send the budget.",
    "Budget: Dana will send her figures if she can.",
    "Dana will send the budget and updated slides, signed by Tom.",
    "Dana will send the budget and notes the same day.",
    "Dana will confirm that the hall is free and has a stage.",
    "Dana will send the budget and will tidy up.",
    "Dana will pay by a date to be set (was “early next week”).",
    "Dana will pay by Monday and send the budget (cancelled).",
    "Dana will pay, and Noor: I'll call.",
    "Either Dana will pay or Tom will pay.",
    "Dana will send the budget. Tom will pay after she sends the budget.",
    "Dana will send the budget. Tom will send his notes. He is away.",
    "Dana will send the budget. Tom said he is away.",
    "Dana will send the budget.\nShe is away.",
    "Dana: send the budget. Tom: I think it's too costly.",
    "Dana: send the budget. Also, Tom will pay.\nI think it's too costly.",
    "I think it's too costly. Dana: send the budget.",
  ] {
    expect rewritten(with_tom_and_sams(notes), 0, give_to(priya)) == notes.replace("Dana", "Priya")
  }

  spoken = with_tom_and_sams("I'll call. Dana will pay once she is back.")
  expect rewritten(spoken, 0, give_to(priya)) == "Priya will call. Dana will pay once she is back."
}

test "saying which Sam was meant is never refused for what's said of him" {
  notes = each(
    "Sam, our treasurer, will send the budget.",
    "Sam: send the budget. I think it's too costly.",
    "Sam will send the budget. He is away. He'll book the hall.",
  )
  expect rewritten(with_tom_and_sams(notes), 0, give_to(sam_okafor))
    == notes.replace("Sam", "Sam Okafor")
}

test "if she is free passes to a new owner, unlike a later he, an office or another verb" {
  expect rewritten(with_tom_and_sams("Dana will call Tom if she is free."), 0, give_to(priya))
    == "Priya will call Tom if she is free."
  notes = each(
    "Dana will call Tom. He is away.",
    "Dana will, as treasurer, send the budget.",
    "Dana will send the budget by Friday. Tom will pay a day after Dana delivers the budget.",
  )
  expect rewritten(with_tom_and_sams(notes), 0, give_to(priya)) == "refused"
}
