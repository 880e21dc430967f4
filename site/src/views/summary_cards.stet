import icons { Icon }
import widgets/toasts
import ../notebook
import ../rules/people { Seat }
import ../rules/summaries
import ./owner_picker { Face }

pub view SummaryCards() {
  live unowned = notebook.read.actions.count(item => item.needs_owner())

  if @unowned > 0 {
    <p class="alert warning">
      "Choose an owner for {@unowned.with_noun("more action", "more actions")} before you send these."
    </p>
  }
  if notebook.current.attendees.is_empty() {
    <p class="empty">"Add the attendees, and each one gets a summary here."</p>
  }
  <div class="cards">
    for seat, name in notebook.current.attendees key name { <Card seat={seat} name={name}/> }
  </div>
}

view Card(seat: Seat, name: Str) {
  live entries = summaries.entries_for(seat, notebook.read)

  <article class="leaf" aria-label={name}>
    <header>
      <Face who={:attendee(seat)}/>
      <h2>{name}</h2>
      <button
        class="small"
        aria-label="Copy the summary for {name}"
        on.click={copy_text(
          summaries.text_for(seat, notebook.current, notebook.read),
          "the summary for {name}",
        )}
      >
        <Icon name={icons.clipboard}/>"Copy"
      </button>
    </header>
    if @entries.is_empty() { <p class="muted">"Nothing to do."</p> }
    <ul>
      for place, entry in @entries key place {
        <li>
          <strong class.done={entry.is_done}>{entry.title}</strong>
          <span class="when">{entry.status}</span>
          for detail in entry.details { <small class="muted">{detail}</small> }
        </li>
      }
    </ul>
  </article>
}

pub view CopyAll() {
  <button
    class="ghost small"
    on.click={copy_text(
      summaries.text_for_all(notebook.current, notebook.read),
      "everyone's summaries",
    )}
  >
    <Icon name={icons.clipboard_list}/>"Copy all"
  </button>
}

action copy_text(text: Text, what: Text) {
  queue if running

  if await Clipboard.write(text) {
    toasts.show("Copied {what}.", kind: :success)
  } else {
    toasts.show(
      "This browser wouldn't copy it. Select the summary, and copy it by hand.",
      kind: :error,
    )
  }
}
