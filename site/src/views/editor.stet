// The notes are an ordinary textarea, so typing is the browser's own. The underlines are drawn
// behind it, on an invisible copy of the text that wraps in the same places.
import ../notebook
import ../rules/marks { Mark }
import ../rules/meeting { Meeting }

pub view Editor() {
  <div class="editor">
    <Underlines/>
    <textarea
      id="notes"
      aria-label="Notes"
      spellcheck="false"
      placeholder="Dana will send the budget by next Friday, and I'll review it two days later."
      value={notebook.current.notes}
      on.input={notebook.change(Meeting { ..notebook.current, notes: value })}
    ></textarea>
  </div>
  <p class="legend" aria-hidden="true">
    <span class="as-owner">"who"</span>
    <span class="as-task">"does what"</span>
    <span class="as-deadline">"by when"</span>
    <span class="as-owner in-doubt">"needs a choice"</span>
  </p>
}

view Underlines() {
  live pieces = marks.of(notebook.read)

  <div class="underlines" aria-hidden="true">
    for at, mark in @pieces key at {
      <Piece mark={mark} text={mark.span.text_in(notebook.read.notes)}/>
    }
  </div>
}

view Piece(mark: Mark, text: Str) {
  <span class="as-{mark.role.name}" class.in-doubt={mark.is_in_doubt}>
    <span class="words">{text}</span>
    if not mark.note.is_empty() { <span class="note">{mark.note}</span> }
  </span>
}
