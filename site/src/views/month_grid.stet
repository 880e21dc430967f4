// A month to pick a day from, by pointer or by the arrow keys.
import icons { Icon }
import ../rules/calendar { Day, Step, date_of }
import ../rules/day_names

const weekday_initials: [Str] = ["M", "T", "W", "T", "F", "S", "S"]

// `origin` is the day that the deadline counts from.
pub view MonthGrid(chosen: Day?, origin: Day, on.pick: Day) {
  var cursor = chosen else origin
  var has_moved = false
  live first = date_of(@cursor).with_day(1).day_number()
  live days =
    List.filled_by(42, place => calendar.monday_of(@first) + place).filter_map(day => Day.of(day))

  fn move_by(step: Step) {
    @cursor = calendar.walk(@cursor, [step]) else @cursor
    @has_moved = true
  }

  fn hear_key(press: KeyEvent) {
    move_by(step_for(press.key) else return)
    press.prevent_default()
    Window.focus("day-{@cursor}")
  }

  <div class="month">
    <button class="ghost icon small" aria-label="Previous month" on.click={move_by(:months(-1))}>
      <Icon name={icons.chevron_left}/>
    </button>
    <strong aria-live="polite">"{day_names.month(@cursor)} {date_of(@cursor).year}"</strong>
    <button class="ghost icon small" aria-label="Next month" on.click={move_by(:months(1))}>
      <Icon name={icons.chevron_right}/>
    </button>
    for place, initial in weekday_initials key place { <small aria-hidden="true">{initial}</small> }
    for day in @days {
      <button
        id="day-{day}"
        class="plain day"
        class.faint={calendar.is_weekend(day) or date_of(day).month != date_of(@cursor).month}
        class.origin={day == origin}
        aria-label={day_names.full(day)}
        aria-pressed={chosen == day}
        tabindex={if day == @cursor { 0 } else { -1 }}
        autofocus={day == @cursor and not @has_moved}
        on.keydown={hear_key(event)}
        on.click={on.pick(day)}
      >
        "{date_of(day).day}"
      </button>
    }
  </div>
}

table step_for(key_name: Str) -> Step? {
  "ArrowLeft"  => :days(-1)
  "ArrowRight" => :days(1)
  "ArrowUp"    => :days(-7)
  "ArrowDown"  => :days(7)
  "PageUp"     => :months(-1)
  "PageDown"   => :months(1)
  else         => none
}
