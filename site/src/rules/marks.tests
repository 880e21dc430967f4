import ./helpers { Line, notes_from, with_will_and_sams }

test "the pieces are the whole of the notes, in order" (lines: [Line; 4]) {
  notes = notes_from(lines)
  expect of(minutes.read(with_will_and_sams(notes))).map(mark => mark.span.text_in(notes)).join("")
    == notes
}
