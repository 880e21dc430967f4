// Asks for the next meeting's date, says what will be carried to it, and then opens it.
import widgets/dialog
import ../notebook
import ../rules/day_names
import ../rules/follow_up
import ../rules/meeting { Meeting }

pub view FollowUpDialog(on.close) {
  var date = follow_up.offered_date(notebook.read)
  live plan = if @date is some(day) { follow_up.of(notebook.current, day) } else { none }

  fn confirm() {
    next = copy (@plan?.meeting else return)
    on.close()
    begin(next)
  }

  <dialog.Dialog class="follow-up" aria-label="Follow up this meeting" on.close={on.close()}>
    <form on.submit={confirm()}>
      <h2>"Follow up this meeting"</h2>
      <label>
        "Date of the follow-up"
        <input
          type="date"
          value={edit @date}
          aria-invalid={@plan is none}
          aria-describedby="follow-up-outcome"
        />
      </label>
      <div id="follow-up-outcome" role="status">
        if @plan is some(plan) {
          <Outcome carried={plan.carried.size} left_behind={plan.left_behind}/>
        } else {
          <p class="danger">"Choose a date after {day_names.full(notebook.read.day)}."</p>
        }
      </div>
      <footer>
        <button type="button" on.click={on.close()}>"Cancel"</button>
        <button class="primary" disabled={@plan is none}>"Follow up"</button>
      </footer>
    </form>
  </dialog.Dialog>
}

view Outcome(carried: Size, left_behind: [Size]) {
  <p>"{carried.with_noun("action", "actions")} will be carried over."</p>
  if not left_behind.is_empty() {
    <p class="alert warning">
      "The page can't word the following, and will list them under “Not carried over:” for you to retype."
    </p>
    <ul>
      for at in left_behind { <li>{follow_up.describe(notebook.read, at)}</li> }
    </ul>
  }
}

action begin(next: Meeting) {
  restart if running

  notebook.add(next)

  // The dialog hands the focus back as it closes, and the new notes aren't drawn until then.
  await next_draw()
  Window.focus("notes")
  Window.place_caret("notes", next.notes)
  Window.scroll_into_view("end-of-notes")
}
