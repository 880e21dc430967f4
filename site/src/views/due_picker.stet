import icons { Icon }
import widgets/floating
import widgets/menus
import ../changes
import ../notebook
import ../rules/actions { Action }
import ../rules/rewrite { Change }
import ../rules/wording
import ./month_grid { MonthGrid }

pub view DuePicker(at: Size, item: Action) {
  <menus.Popover
    class="plain pick"
    class.in-doubt={item.due is none and item.task.deadline is not none}
    aria-label="Due date of action {at + 1}"
    aria-describedby="due-{at}"
    popup_label="Choose a due date"
    placement={floating.Placement { align: :end }}
  >
    view label() { <DueLabel at={at} item={item}/> }
    <Choices at={at} item={item}/>
  </menus.Popover>
}

view DueLabel(at: Size, item: Action) {
  <Icon name={if item.follows() is none { icons.calendar } else { icons.link }}/>
  <span class="lines" id="due-{at}">
    <span class="due" class.muted={item.task.deadline is none}>{notebook.read.due_text(at)}</span>
    if item.is_overdue(notebook.read.day) { <small class="overdue">"Overdue"</small> }
    if item.follows() is some(other) and wording.distance(notebook.read, item) is some(distance) {
      <small class="tie">"{distance} #{other + 1}"</small>
    }
  </span>
}

view Choices(at: Size, item: Action) {
  live base = notebook.read.base_day(item)

  fn choose(change: Change) {
    menus.close_popover()
    changes.make(at, change)
  }

  if notebook.read.deadline_words(at) is some(words) {
    <p class="replaces">"Picking a day will replace “{words}”, or you can remove it."</p>
  }
  <MonthGrid chosen={item.due} origin={@base else notebook.read.day} on.pick={choose(:due(value))}/>
  <div class="extras">
    if item.follows() is some(other) and @base is not none {
      <small>"The ring is when #{other + 1} is due. This will keep moving with it."</small>
    } else {
      if item.plan.base is :unknown(gap) { <small>{gap.advice}</small> }
      <small>"The ring is the day of the meeting."</small>
    }
    if item.follows() is some(other) and item.due is some(day) {
      <button class="small" on.click={choose(:fixed_due(day))}>"Untie from #{other + 1}"</button>
    }
    if item.task.deadline is not none {
      <button class="small" on.click={choose(:no_due)}>"Remove deadline"</button>
    }
  </div>
}
