// The action that's lit up, both in the list and in the notes.
import ./notebook

var pointed_at: Size? = none
var caret: Int? = none

// It's the one under the pointer, or else the one whose words have the caret.
pub live lit: Size? = @pointed_at else @at_caret

live at_caret = action_at(@caret)

// On a narrow screen the list is under the notes, and scrolling to it would hide the caret.
task keep_row_in_view {
  restart on @at_caret

  if @at_caret is some(at) and Window.matches_media("(min-width: 993px)") {
    Window.scroll_into_view("action-{at}")
  }
}

fn action_at(place: Int?) -> Size? {
  at = try place
  notebook.read.actions.find_where(action => action.task.span.start <= at <= action.task.span.end)
}

pub fn point_at(action: Size?) { @pointed_at = action }

pub fn move_caret(place: Int?) {
  @caret = place

  // A pointer that was left on a row shouldn't outshine what's being typed.
  if place is not none { @pointed_at = none }
}

pub fn go_to_words(at: Size) {
  span = notebook.read.actions[at].task.span
  Window.focus("notes")
  Window.place_caret("notes", notebook.read.notes[..span.end])
  Window.scroll_into_view("words-{span.end}")
  @caret = span.end
}
