// The notes are an ordinary textarea, so typing is the browser's own. The underlines are drawn
// behind it, on an invisible copy of the text that wraps in the same places.
import browser
import ../notebook
import ../rules/spans
import ../spotlight
import ./guide { Guide }
import ./undo_controls
import ../rules/marks { Mark }
import ../rules/meeting { Meeting }

pub view Editor() {
  <div class="editor">
    <Underlines/>
    <textarea
      id="notes"
      aria-label="Notes"
      spellcheck="false"
      placeholder="Take your notes here, as in “Dana will send the budget by next Friday.”"
      value={notebook.current.notes}
      on.input={
        notebook.change(Meeting { ..notebook.current, notes: value }, burst: :notes)
        spotlight.move_caret(event.selection?.1)
      }
      on.keydown={hear_key(event)}
      on.keyup={spotlight.move_caret(event.selection?.1)}
      on.mouseup={spotlight.move_caret(caret_after(event))}
      on.blur={spotlight.move_caret(none)}
    ></textarea>
  </div>
  <Legend/>
}

view Legend() {
  var shows_guide = false

  <p class="legend" id="end-of-notes">
    <span class="as-owner">"who"</span>
    <span class="as-task">"does what"</span>
    <span class="as-deadline">"by when"</span>
    <span class="as-owner in-doubt">"needs a choice"</span>
    <button class="link" on.click={@shows_guide = true}>"What can I write?"</button>
  </p>
  if @shows_guide { <Guide on.close={@shows_guide = false}/> }
}

// After an undo, the caret goes to the words that came back.
fn hear_key(key: KeyEvent) {
  before = copy notebook.current.notes
  undo_controls.hear_key(key)
  after = notebook.current.notes
  if after != before {
    Window.place_caret("notes", after[..spans.difference(before, after).end])
  }
}

// The browser counts in UTF-16 units, and the notes' spans count in bytes.
fn caret_after(click: PointerEvent) -> Int? {
  field = try browser.event_of(click.handle)?.target?.as<HTMLTextAreaElement>()
  String.slice(field.value, 0, field.selection_end).size
}

view Underlines() {
  live pieces = marks.of(notebook.read)

  <div class="underlines" aria-hidden="true">
    for at, mark in @pieces key at {
      <Piece mark={mark} text={mark.span.text_in(notebook.read.notes)}/>
    }
  </div>
}

view Piece(mark: Mark, text: Str) {
  <span
    class="as-{mark.role.name}"
    class.in-doubt={mark.is_in_doubt}
    class.lit={mark.action is not none and mark.action == spotlight.lit}
  >
    <span class="words" id="words-{mark.span.end}">{text}</span>
    if not mark.note.is_empty() {
      <span class="note-rail"><span class="note">{mark.note}</span></span>
    }
  </span>
}
