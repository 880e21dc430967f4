// Carries a change from the action list into the notes, and says what it did to them.
import widgets/toasts
import ./notebook
import ./rules/meeting { Meeting }
import ./rules/rewrite { Change }
import ./rules/wording

pub fn make(at: Size, change: Change) {
  notes = rewrite.rewrite(notebook.current, at, change) else {
    toasts.show(
      "That can't be reworded without changing something else. Please edit the sentence itself.",
      kind: :warning,
    )
    return
  }

  if notes == notebook.current.notes { return }
  loss = what_is_lost(at, change)
  before = notebook.read
  notebook.change(Meeting { ..notebook.current, notes })
  announce("{loss}Now reads “{wording.changed_passage(before, notebook.read, at)}”")
}

// The page may have taken more words for the deadline than were meant as one.
fn what_is_lost(at: Size, change: Change) -> Text {
  words = notebook.read.deadline_words(at) else return ""
  match change {
    :due(_) | :fixed_due(_) => "Replaced “{words}”. "
    :no_due => "Removed “{words}”. "
    :owner(_, _) | :done(_) => ""
  }
}

// The meeting as it was when the toast appeared.
var announced: Meeting? = none

action announce(message: Text) {
  restart if running

  @announced = notebook.current
  if await toasts.show_with_button(message, "Change back", duration: 6s) { notebook.step_back() }
}

// After any other change, the toast's button would undo the wrong thing.
task withdraw_toast {
  run while @announced != notebook.current

  announce.stop()
}
