// Places in the notes, and changes to them.

// The bytes from `start` up to but not including `end`.
pub data Span { start: Size, end: Size }

pub fn Span.through(self, last: Span) -> Span { Span { start: @start, end: last.end } }

pub fn Span.just_before(self) -> Span { Span { start: @start, end: @start } }

pub fn Span.just_after(self) -> Span { Span { start: @end, end: @end } }

// An empty span points to no words, so nothing covers it.
pub fn Span.covers(self, inner: Span) -> Bool { @start <= inner.start < inner.end <= @end }

pub spec fn Span.is_apart_from(self, other: Span) -> Bool {
  @end <= other.start or other.end <= @start
}

pub fn Span.text_in(self, notes: Str) -> Text { notes[@start..@end] }

pub data Edit { span: Span, text: Text }

pub fn Edit.applied_to(self, notes: Str) -> Text {
  notes[..@span.start] + @text + notes[@span.end..]
}

// The edits mustn't overlap. They're made from the last to the first, so that none moves another.
pub fn apply(notes: Str, edits: [Edit]) -> Text {
  var edited: Text = notes
  for change in reverse edits.sorted_by(it => (it.span.start, it.span.end)) {
    edited = change.applied_to(edited)
  }

  edited
}

// The part of `after` that isn't the same as in `before`.
pub fn difference(before: Str, after: Str) -> Span {
  start = after.common_prefix(before).size
  Span { start, end: after.size - after[start..].common_suffix(before[start..]).size }
}

// Whether `after` keeps all of `before` that's outside `span`.
pub fn differ_only_in(span: Span, before: [u8], after: [u8]) -> Bool {
  after.starts_with(before[..span.start]) and after.ends_with(before[span.end..])
}

test "edits may come in any order" {
  edits = [
    Edit { span: Span { start: 7, end: 7 }, text: " home" },
    Edit { span: Span { start: 0, end: 4 }, text: "Zoë will" },
  ]
  expect apply("I'll go.", edits) == "Zoë will go home."
}

expect difference("by Monday.", "by Friday.") == Span { start: 3, end: 6 }
expect difference("aaa", "aa") == Span { start: 2, end: 2 }
