// A textarea forgets its own history when the page rewrites it, so the page has one of its own.
import icons { Icon }
import ../notebook

pub view UndoButtons() {
  <button
    class="ghost icon"
    aria-label="Undo"
    data-tip="Undo"
    disabled={not notebook.can_undo}
    on.click={notebook.step_back()}
  >
    <Icon name={icons.undo_2}/>
  </button>
  <button
    class="ghost icon"
    aria-label="Redo"
    data-tip="Redo"
    disabled={not notebook.can_redo}
    on.click={notebook.step_forward()}
  >
    <Icon name={icons.redo_2}/>
  </button>
}

pub fn hear_key(press: KeyEvent) {
  if not (press.ctrl or press.meta) or press.alt { return }
  match press.key.lower_ascii() {
    "z" if not press.shift => notebook.step_back()
    "z" | "y" => notebook.step_forward()
    else => return
  }

  press.prevent_default()
}
