// Carries a change from the action list into the notes, and says what it did to them.
import widgets/toasts
import ./notebook
import ./rules/meeting { Meeting }
import ./rules/rewrite { Change }

pub fn make(at: Size, change: Change) {
  notes = rewrite.rewrite(notebook.current, at, change) else {
    toasts.show(
      "That can't be reworded without changing something else. Please edit the sentence itself.",
      kind: :warning,
    )
    return
  }

  if notes == notebook.current.notes { return }
  notebook.change(Meeting { ..notebook.current, notes })
  announce(notebook.read.actions[at].task.span.text_in(notebook.read.notes))
}

// The meeting as it was when the toast appeared.
var announced: Meeting? = none

action announce(words: Text) {
  restart if running

  @announced = notebook.current
  if await toasts.show_with_button("Now reads “{words}”", "Change back", duration: 6s) {
    notebook.step_back()
  }
}

// After any other change, the toast's button would undo the wrong thing.
task withdraw_toast {
  run while @announced != notebook.current

  announce.stop()
}
