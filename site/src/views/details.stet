// The title, the date and the people that the notes are read against.
import widgets/combobox
import widgets/toasts
import ../notebook
import ../rules/day_names
import ../rules/meeting { Meeting }
import ./undo_controls

pub view Details() {
  <div class="details">
    <input
      id="title"
      class="title"
      aria-label="Meeting title"
      placeholder="Untitled meeting"
      autocomplete="off"
      value={notebook.current.title}
      on.input={notebook.change(Meeting { ..notebook.current, title: value }, burst: :title)}
      on.keydown={undo_controls.hear_key(event)}
    />
    <label for="date">"Date"</label>
    <div class="row">
      <input
        id="date"
        type="date"
        value={notebook.current.date}
        on.change={notebook.change(Meeting { ..notebook.current, date: value })}
      />
      <small class="muted">"Deadlines count from {day_names.full(notebook.read.day)}."</small>
    </div>
    <label for="attendees">"Attendees"</label>
    <Attendees/>
    <label for="minute-taker">"Notes by"</label>
    <div class="row">
      <select
        id="minute-taker"
        value={notebook.current.minute_taker}
        on.change={notebook.change(Meeting { ..notebook.current, minute_taker: value })}
      >
        <option value="">"Nobody yet"</option>
        for name in notebook.current.attendees { <option value={name}>{name}</option> }
      </select>
      <small class="muted">"This is who “I” means."</small>
    </div>
  </div>
}

view Attendees() {
  live chosen = notebook.current.attendees.map(name => combobox.Option { value: name, label: name })

  <combobox.MultiSelect
    id="attendees"
    placeholder="Add a name…"
    allows_custom={true}
    options={[]}
    no_options=""
    chosen={@chosen}
    on.change={set_attendees(value.map(option => option.value))}
  />
}

pub fn set_attendees(names: [Text]) {
  var next = copy notebook.current
  next.set_attendees(names)
  if names.first_where(name => not next.attendees.has(name.trim())) is some(name) {
    toasts.show("“{name}” wasn't added. Each attendee needs a name of their own.")
  }

  notebook.change(next)
}
