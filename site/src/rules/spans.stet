// Places in the notes, and changes to them.

// The bytes from `start` up to but not including `end`.
pub data Span { start: Size, end: Size }

pub fn Span.through(self, last: Span) -> Span { Span { start: @start, end: last.end } }

pub fn Span.just_before(self) -> Span { Span { start: @start, end: @start } }

pub fn Span.just_after(self) -> Span { Span { start: @end, end: @end } }

// An empty span points to no words, so nothing covers it.
pub fn Span.covers(self, inner: Span) -> Bool { @start <= inner.start < inner.end <= @end }

// The same, but an empty span counts.
pub fn Span.holds(self, inner: Span) -> Bool { @start <= inner.start <= inner.end <= @end }

pub fn Span.is_apart_from(self, other: Span) -> Bool { @end <= other.start or other.end <= @start }

pub fn Span.text_in(self, notes: Str) -> Text { notes[@start..@end] }

pub data Edit { span: Span, text: Text }

pub fn Edit.applied_to(self, notes: Str) -> Text {
  notes[..@span.start] + @text + notes[@span.end..]
}

// The edits mustn't overlap. They're made from the last to the first, so that none moves another.
pub fn apply(notes: Str, edits: [Edit]) -> Text {
  var edited: Text = notes
  for change in reverse edits.sorted_by(it => (it.span.start, it.span.end)) {
    edited = change.applied_to(edited)
  }

  edited
}

// The part of `after` that isn't the same as in `before`.
pub fn difference(before: Str, after: Str) -> Span {
  start = after.common_prefix(before).size
  Span { start, end: after.size - after[start..].common_suffix(before[start..]).size }
}

// Whether `after` is `before` with any words at all in these places, and no other change.
pub spec fn keeps_all_but(places: [Span], before: [u8], after: [u8]) -> Bool {
  last = places.last() else return after == before
  (head, tail) = (before[..min(last.start, before.size)], before[min(last.end, before.size)..])
  after.ends_with(tail) and any size in 0..=after.size - tail.size {
    keeps_all_but(places[..places.size - 1], head, after[..size])
  }
}

// Looks for each stretch between the places, from the last to the first.
pub fn differ_only_in(places: [Span], before: [u8], after: [u8]) -> Bool {
  claim if result { keeps_all_but(places, before, after) }

  var was = before, now = after
  for at in reverse 0..places.size {
    invariant if keeps_all_but(places[..at], was, now) { keeps_all_but(places, before, after) }

    rest = now.strip_suffix(was[min(places[at].end, was.size)..]) else return false
    was = was[..min(places[at].start, was.size)]
    kept = if at == 0 { was } else { was[min(places[at - 1].end, was.size)..] }
    start =
      (if at == 0 { rest.find_bytes(kept) } else { rest.find_last_bytes(kept) }) else return false
    now = rest[..start + kept.size]
  }

  now == was
}

// Whether what `before` has in this span is somewhere in `after`.
pub spec fn Span.survives(self, before: [u8], after: [u8]) -> Bool {
  if not (@start <= @end <= before.size) { return false }
  kept = before[@start..@end]
  any start in 0..=after.size - kept.size { is_at(kept, after, start) }
}

spec fn is_at(part: [u8], whole: [u8], start: Int) -> Bool {
  opaque
  0 <= start <= whole.size - part.size and whole[start..start + part.size] == part
}

pub proof fn the_rest_is_still_there(places: [Span], before: [u8], after: [u8], kept: Span) {
  require keeps_all_but(places, before, after) and kept.start <= kept.end <= before.size
  require every place in places { place.is_apart_from(kept) }
  claim kept.survives(before, after)

  if places.last() is some(last) and kept.end <= last.start {
    (others, head) = (places[..places.size - 1], before[..min(last.start, before.size)])
    prove every size in 0..=after.size {
      if keeps_all_but(others, head, after[..size]) { kept.survives(before, after) }
    } by {
      the_rest_is_still_there(others, head, after[..size], kept)
    }
  } else {
    prove is_at(before[kept.start..kept.end], after, after.size - before.size + kept.start)
  }
}

test "edits may come in any order" {
  edits = [
    Edit { span: Span { start: 7, end: 7 }, text: " home" },
    Edit { span: Span { start: 0, end: 4 }, text: "Zoë will" },
  ]
  expect apply("I'll go.", edits) == "Zoë will go home."
}

expect difference("by Monday.", "by Friday.") == Span { start: 3, end: 6 }
expect difference("aaa", "aa") == Span { start: 2, end: 2 }

test "only the given places may differ" {
  places = [Span { start: 4, end: 5 }, Span { start: 10, end: 10 }]
  expect differ_only_in(
    places,
    "Hi. I call. Hi.",
    each("Hi. I call. Hi.", "Hi. Al will call ✓. Hi."),
  )
  spoiled = each(
    "I call. Hi.",
    "Hi. I call.",
    "Hi. I pay. Hi.",
    "Oh. Hi. I call. Hi.",
    "Hi. I call. Hi.!",
    "",
  )
  expect not differ_only_in(places, "Hi. I call. Hi.", spoiled)
}

// The same words can't stand for both what's before a place and what's after it.
expect not differ_only_in([Span { start: 3, end: 4 }], "Hi. Hi.", "Hi.")
