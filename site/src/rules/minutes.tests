import ./helpers {
  Line, alex, dana, give_to, notes_from, priya, rows_in, with_tom_and_sams, with_will_and_sams,
}
import ./marks
import ./rewrite
import ./shared_notes { brief }

// Each action's due date, or why it has none.
fn dues(notes: Str) -> List<Text> {
  found = read(with_will_and_sams(notes))
  List.filled_by(found.actions.size, at => if found.actions[at].due is some(day) {
    "{calendar.date_of(day)}"
  } else {
    found.why_undated(at)
  })
}

test "the sentence from the brief" {
  found = read(with_will_and_sams(brief)).actions
  expect found.map(it => it.title) == ["Send the budget", "Review it"]
  expect found.map(it => it.owners[0].who) == [:attendee(dana), :attendee(alex)]
  expect found.map(it => it.task.span.text_in(brief))
    == ["Dana will send the budget by next Friday", "I'll review it two days later"]
  expect dues(brief) == ["2027-01-15", "2027-01-17"]
}

test "a deadline can count from a task that comes later in the notes" {
  expect dues("I'll rehearse two days before the launch. Dana will launch the site on March 1.")
    == ["2027-02-27", "2027-03-01"]
}

test "a deadline that can't be worked out says why" {
  expect dues("Dana will call. I'll write two days later.") == ["No deadline", "Waits for #1"]
  expect dues(each("I'll write two days later.", "I'll write a day after the audit."))
    == ["Counts from what?"]
  expect dues("I'll write before the next meeting.") == ["Which date?"]
  expect dues("I'll write by February 30. I'll call by 3/4.") == ["No such date", "Which date?"]
  expect dues("I'll draft the plan. Dana will sign the plan. I'll rest after the plan.")[2]
    == "Counts from which?"
  expect dues("I'll audit it a day after the launch. Dana will launch it after the audit.")
    == ["Waits in a circle", "Waits in a circle"]
}

test "the same sentence twice is two actions, each with its own words" {
  found = read(with_will_and_sams("Dana will call. Dana will call.")).actions
  expect found.map(it => (it.task.span.start, it.task.span.end)) == [(0, 14), (16, 30)]
}

test "each promise is found, and a question mark takes it away" (line: Line) {
  is_refusal = line.clause().contains("won't")
  expect dues("{line.clause()}.").is_empty() == is_refusal
  expect dues("{line.clause()}?") == []
}

// The page skips an underline that overlaps another.
fn is_all_underlined(notes: Str) -> Bool {
  found = read(with_will_and_sams(notes))
  drawn = marks.of(found)
  drawn.filter(mark => mark.role is :task).map(mark => mark.span)
      == found.actions.flat_map(it => it.task.pieces)
    and drawn.filter(mark => mark.role is :deadline).map(mark => mark.span)
      == found.actions.filter_map(it => it.task.deadline_span)
}

test "every task and every deadline is underlined" (lines: List<Line>) {
  expect is_all_underlined(notes_from(lines))
}

const scraps = """
  Dana Sam I she Will will 'll to not send review it the budget by on Friday two days later after
  before and or but then once that , . ? ; : ( ) [ ] " @ - done March 3 is of in é 's if ✓
  1/22 3/4 22nd first next week month a noon tomorrow for about asked how which open question
  cancelled Dropped early Q2 He do so what Noor Action said due > *
  """

test "no jumble of words breaks the reader" (picks: List<u8>) {
  choices = scraps.words().list()
  jumble = picks.map(pick => choices[Int(pick) % choices.size]).join(" ")
  notes = "{jumble}\nDana will send {jumble}\n{jumble} I will call"
  expect is_all_underlined(notes)
}

test "notes can be read at every keystroke" (first: Line, second: Line) {
  notes = notes_from([first, second])
  for size in 0..notes.size { _ = read(with_will_and_sams(notes.first_bytes(size))) }
}

test "someone who's excused isn't given the work" {
  notes =
    each("Dana will pay, won't she", "It isn't true that Dana will pay, and that Priya will sign.")
  expect rows_in(with_will_and_sams(notes)) == []
  excused = with_will_and_sams(
    "{each("Everyone but", "Everyone except", "Someone other than")} Dana will pay."
  )
  expect rows_in(excused) == ["Unassigned|Pay|No deadline"]
}

test "a name isn't also the will of a promise" {
  habit = with_will_and_sams("{each("Dana", "Dana, Priya")} and Will review the plan each week.")
  expect rows_in(habit) == []
  expect rows_in(with_will_and_sams("Dana and Will will review it."))
    == ["Dana and Will|Review it|No deadline"]
}

test "shorthand is told from remarks that look like it" {
  expect rows_in(with_will_and_sams(each("TODO: call the bank", "Need to call the bank.")))
    == ["Unassigned|Call the bank|No deadline"]
  expect rows_in(with_will_and_sams("Noor to call by Friday")) == ["Unassigned|Call|Fri, Jan 8"]
  remarks = with_will_and_sams(
    each(
      "Happy to meet everyone.",
      "Dana: review went well",
      "Decision: move the launch to Friday.",
    )
  )
  expect rows_in(remarks) == []
}

test "a deadline takes all of its words, and no others" {
  expect rows_in(with_will_and_sams("Dana will pay before Friday's standup."))
    == ["Dana|Pay|Fri, Jan 8"]
  expect rows_in(with_will_and_sams("Dana will work on Friday's slides."))
    == ["Dana|Work on Friday's slides|No deadline"]
  expect rows_in(with_will_and_sams("Dana will pay by Friday or Monday."))
    == ["Dana|Pay|Which date?"]
  expect rows_in(with_will_and_sams("Dana will get it signed by Jan by Friday."))
    == ["Dana|Get it signed by Jan|Fri, Jan 8"]
}

test "there are many ways to count from the budget" {
  second = each(
    "Priya will pay by the Monday after.",
    "Priya will pay 72 hours later.",
    "Priya will call May 3 days later.",
    "Priya will pay three days after receiving it.",
    "When Dana sends the budget, Priya will pay within three days.",
  )
  expect dues("Dana will send the budget by Friday. {second}") == ["2027-01-08", "2027-01-11"]
  expect dues("Dana said she'll call today, and that I'll pay a day later.")[1] == "2027-01-07"
  expect dues("I'll call today. Dana will pay once she gets back.")[1] == "Counts from what?"
}

test "later doesn't reach past something else that it could mean" {
  expect dues("Priya will call today. It's urgent. I'll pay a day later.")[1] == "2027-01-07"
  between = each("Dana might send it.", "The audit is on March 3.")
  expect dues("Priya will call today. {between} I'll pay a day later.")[1] == "Counts from which?"
}

test "nobody is given work that they're excused from, or that may be another's" {
  owner = each("Everyone except Dana and Priya", "Everyone (except Dana)", "Dana (or Priya)")
  expect rows_in(with_will_and_sams("{owner} will sign.")) == ["Unassigned|Sign|No deadline"]
  no_promise = with_will_and_sams(
    each("None of Alex, Dana and Priya will sign.", "The vendors all agreed to sign.")
  )
  expect rows_in(no_promise) == []
}

test "an owner with any exception or other choice is unassigned, and is replaced whole" {
  (first, proviso) = each(
    ("everyone", "except"),
    ("everyone", "but"),
    ("everybody", "apart from"),
    ("all of us", "other than"),
    ("all", "except for"),
    ("someone", "besides"),
    ("Alex", "or"),
    ("the vendor", "or"),
  )
  others = each("Dana", "Dana and Priya", "Dana, Sam or Priya")
  sentence = each(
    "Budget: # will sign.",
    "By Friday # will sign.",
    "We agreed that # will sign.",
    "I'll call, and # to sign.",
  )
  owners: List<Text> = [
    "{first} {proviso} {others}",
    "{first} ({proviso} {others})",
    "{first}, {proviso} {others},",
    "Alex and/or {others}",
  ]
  for owner in owners {
    held = with_will_and_sams(sentence.replace("#", owner))
    found = read(held).actions
    at = found.size - 1
    expect (held.notes, found.last()?.assignees()) == (held.notes, some([none]))
    expect rewrite.rewrite(held, at, give_to(priya)) == sentence.replace("#", "Priya")
  }
}

test "a but or an or that's about no owner leaves the owners alone" {
  expect rows_in(with_will_and_sams("Agreed but Dana will check.")) == ["Dana|Check|No deadline"]
  expect rows_in(with_will_and_sams("The plan or the budget will do.")) == []
}

test "a deadline's words keep their capitals and their spaces" {
  found = read(with_will_and_sams("Zoë will pay BY  Friday. Dana will call."))
  expect found.deadline_words(0) == "BY  Friday" and found.deadline_words(1) is none
}

test "a hyphen, an en dash and an em dash are read alike" {
  notes = """
    Next meeting - January 20
    Dana - I'll report at the next meeting.
    Cancelled - Tom to pay.
    Open question - Priya to call.
    Priya will sign by Friday - Jan 22.
    """
  expect rows_in(with_tom_and_sams(notes.replace("-", each("-", "–", "—"))))
    == ["Unassigned|Report|Wed, Jan 20", "Priya|Sign|Fri, Jan 22"]
}
