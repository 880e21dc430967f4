// The side of the page that's worked out from the notes.
import icons { Icon }
import widgets/tabs
import ../notebook
import ./action_list { ActionList }
import ./summary_cards { CopyAll, SummaryCards }
import ./timeline { Timeline }

type Tab = actions | summaries

pub view Outcomes() {
  var shown = Tab.actions
  live count = notebook.read.actions.size

  <section class="outcomes" aria-label="What was promised">
    <header>
      <tabs.Tabs
        id="outcomes"
        aria-label="Show"
        items={Tab.all}
        selected={@shown}
        on.select={@shown = value}
      >
        view label(tab) {
          match tab {
            :actions => "Actions ({@count})"
            :summaries => "Summaries"
          }
        }
      </tabs.Tabs>
      if @count > 0 { <CopyAll/> }
    </header>
    <tabs.Panel id="outcomes" class="panel">
      match @shown {
        :summaries => <SummaryCards/>
        :actions if @count == 0 => <NoActions/>
        :actions => {
          <div class="leaf"><ActionList/></div>
          <Timeline/>
        }
      }
    </tabs.Panel>
  </section>
}

view NoActions() {
  <div class="leaf empty">
    <Icon name={icons.list_checks}/>
    <h2>"No promises yet"</h2>
    <p>"Write who will do what, and by when. Each promise shows up here as you type."</p>
  </div>
}
