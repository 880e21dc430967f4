// The deadlines on a line of days. Each is a slider, so it moves by pointer, by touch or by key.
import ../changes
import ../notebook
import ../rules/actions { Action }
import ../rules/calendar { Day }
import ../rules/day_names
import ../rules/scale { Scale }
import ../spotlight
import ./action_list { Position }

pub view Timeline() {
  // The scale ignores a drag until it's over, or it would slide away under the pointer.
  live days = Scale(notebook.settled.day, notebook.settled.actions.filter_map(item => item.due))
  live dated = List
    .filled_by(notebook.read.actions.size, at => at)
    .filter(at => notebook.read.actions[at].due is not none)

  if @dated.is_empty() { return }
  <section class="leaf timeline" aria-label="Timeline">
    <header>
      <h2>"Timeline"</h2><small class="muted">"Drag a dot, and watch its sentence."</small>
    </header>
    <div class="chart">
      <div class="ticks" aria-hidden="true">
        for day in @days.ticks() {
          <span class="tick" style.left="{@days.percent(day)}%">
            "{day_names.month(day)[..3]} {calendar.date_of(day).day}"
          </span>
        }
      </div>
      for lane, at in @dated key at {
        item = notebook.read.actions.get(at) else continue
        base_lane = @dated.find(item.follows() else at) else lane
        <Lane at={at} item={item} days={@days} lanes_to_base={base_lane - lane}/>
      }
    </div>
  </section>
}

// The bar runs from what the deadline counts from, and a dashed line leads to that action's dot.
view Lane(at: Size, item: Action, days: Scale, lanes_to_base: Int) {
  due = item.due else return
  is_overdue = item.is_overdue(notebook.read.day)
  (from, to) =
    (days.percent(notebook.read.base_day(item) else notebook.read.day), days.percent(due))

  <div
    class="lane"
    class.lit={spotlight.lit == at}
    class.finished={item.is_done()}
    class.late={is_overdue}
    on.pointerenter={spotlight.point_at(at)}
    on.pointerleave={spotlight.point_at(none)}
  >
    <span class="label">
      <Position at={at}/>
      <span class="name">{item.title}</span>
      if is_overdue { <small class="overdue">"Overdue"</small> }
    </span>
    <div class="track">
      <span class="bar" style.left="{min(from, to)}%" style.width="{(to - from).abs()}%"></span>
      if lanes_to_base != 0 {
        <span
          class="thread"
          style.left="{from}%"
          style.top="{min(lanes_to_base, 0) * 100 + 50}%"
          style.height="{lanes_to_base.abs() * 100}%"
        ></span>
      }
      <input
        type="range"
        aria-label="Move the deadline of action {at + 1}"
        aria-valuetext="{day_names.full(due)}{if is_overdue { ", overdue" } else { "" }}"
        min={days.first}
        max={days.last}
        value={Int(due)}
        on.input={if Day.of(value) is some(day) { notebook.try_out(at, day) }}
        on.change={drop()}
        on.pointerup={drop()}
        on.pointercancel={_ = notebook.end_trial()}
        on.keydown.escape={_ = notebook.end_trial()}
        on.blur={drop()}
      />
    </div>
  </div>
}

fn drop() {
  (at, day) = notebook.end_trial() else return
  changes.make(at, :due(day))
}
