import ./helpers { Line, meeting_with, notes_from }

test "the pieces are the whole of the notes, in order" (lines: [Line; 4]) {
  notes = notes_from(lines)
  expect of(minutes.read(meeting_with(notes))).map(mark => mark.span.text_in(notes)).join("")
    == notes
}
