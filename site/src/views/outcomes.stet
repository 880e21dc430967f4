// The side of the page that's worked out from the notes.
import icons { Icon }
import ../notebook
import ./action_list { ActionList }
import ./timeline { Timeline }

pub view Outcomes() {
  <section class="outcomes" aria-label="What was promised">
    if notebook.read.actions.is_empty() {
      <NoActions/>
    } else {
      <div class="leaf"><ActionList/></div>
      <Timeline/>
    }
  </section>
}

view NoActions() {
  <div class="empty">
    <Icon name={icons.list_checks}/>
    <h2>"No promises yet"</h2>
    <p>"Write who will do what, and by when. Each promise shows up here as you type."</p>
  </div>
}
