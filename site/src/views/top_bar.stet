import icons { Icon }
import widgets/dialog
import widgets/floating
import widgets/menus
import ../notebook
import ../rules/day_names
import ../rules/meeting { Meeting }
import ./follow_up_dialog { FollowUpDialog }
import ./undo_controls { UndoButtons }

pub view TopBar() {
  <header class="top-bar">
    <h1><Icon name={icons.signature}/>"Will Do"</h1>
    <UndoButtons/>
    <MeetingsMenu/>
    <button
      class="primary"
      aria-label="New meeting"
      on.click={begin(Meeting { date: notebook.today() })}
    >
      <Icon name={icons.plus}/><span class="wide-only">"New meeting"</span>
    </button>
  </header>
}

view MeetingsMenu() {
  // The question goes if its meeting does, as when another tab deletes it.
  var following_up: Text? = none

  <menus.Menu class="ghost" aria-label="Meetings" placement={floating.Placement { align: :end }}>
    view label() {
      <Icon name={icons.library}/><span class="wide-only">"Meetings"</span>
    }
    for listing in notebook.newest_first {
      <menus.RadioItem
        checked={listing.id == notebook.open_id}
        on.click={notebook.open(listing.id)}
      >
        <span class="listing">
          <span>{listing.name}</span>
          <small class="muted">{day_names.with_year(listing.date.day_number())}</small>
        </span>
      </menus.RadioItem>
    }
    <hr/>
    <menus.MenuItem on.click={@following_up = notebook.open_id}>
      <Icon name={icons.calendar_plus}/>"Follow up this meeting"
    </menus.MenuItem>
    <menus.MenuItem
      on.click={begin(Meeting { ..notebook.current, title: "", date: notebook.today(), notes: "" })}
    >
      <Icon name={icons.users}/>"New meeting with these people"
    </menus.MenuItem>
    <menus.MenuItem on.click={ask_to_delete(notebook.open_id)}>
      <Icon name={icons.trash}/>"Delete this meeting"
    </menus.MenuItem>
  </menus.Menu>
  if notebook.is_ready and @following_up == notebook.open_id {
    <FollowUpDialog on.close={@following_up = none}/>
  }
}

fn begin(held: Meeting) {
  // A second click shouldn't leave an empty meeting behind.
  if held != notebook.current { notebook.add(held) }
  Window.focus("title")
}

action ask_to_delete(id: Text) {
  skip if running

  question = "Delete “{notebook.current.name()}”?"
  if await dialog.confirm(
    question,
    detail: "Its notes and actions can't be brought back.",
    accept: "Delete",
    is_destructive: true,
  ) {
    notebook.delete(id)
  }
}
