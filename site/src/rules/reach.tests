import ./helpers { with_will_and_sams }
import ./spans { Edit }

// The notes, with each place that the change may touch in angle brackets.
fn shown(notes: Str, at: Size, change: Change) -> Text {
  places = of(minutes.read(with_will_and_sams(notes)), at, change)
  spans.apply(notes, places.map(span => Edit { span, text: "<{span.text_in(notes)}>" }))
}

test "a change reaches only the words that it's about" {
  (change, marked) = each(
    (Change.done(true), "We met. Dana will call today, if she can<>. I'll pay."),
    (Change.done(false), "Dana will call today< (done)>. I'll pay."),
    (Change.due(0), "Dana will send it <today> to Sam. I'll pay."),
    (Change.no_due, "Dana will call< (due Friday)>. Will Sam pay? Priya will pay."),
    (Change.no_due, "<By Friday, Dana> will call. <She><'ll> pay."),
    (Change.owner(1, :everyone), "I'll pay. Dana and <Sam> <need> to call."),
    (Change.owner(0, :everyone), "<Dana> <will> call and <><will> write."),
    (Change.owner(0, :everyone), "<Dana> <will> book it. Sam will pay after <Dana> books it."),
  )
  notes = marked.replace("<", "").replace(">", "")
  expect shown(notes, if change is :owner(1, _) { 1 } else { 0 }, change) == marked
}
