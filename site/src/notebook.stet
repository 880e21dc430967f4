// The saved meetings, the one that's open, and its history.
import locale
import page
import storage
import time
import extra/undo
import ./rules/calendar { Day }
import ./rules/meeting { Meeting }
import ./rules/minutes { Minutes }
import ./rules/rewrite
import ./rules/spans
import ./sample

live saved = storage.records<Meeting>("meetings", on.outside_change: hear_other_tab())

// Each tab has a meeting of its own open.
live chosen = storage.slot("open-meeting", Text(""), area: :session, shows_notice: false)

// Changes of one kind that come close together are undone together.
pub type Burst = title | notes

const pause_between_bursts = 1s

var history = undo.History<Meeting>.new(max_steps: 200)
var last_burst: (Burst, Moment)? = none
var last_written: Meeting? = none

// This stands in until the saved meetings have loaded.
const placeholder = Meeting { date: time.Date.from_day_number(0) }

pub live open_id = @chosen.value
pub live is_ready = @saved.all.has(@open_id)

// A deadline that's being dragged shows everywhere, but isn't saved until it's dropped.
var trial: (Size, Day)? = none

live stored: Meeting = @saved.all.get(@open_id) else placeholder
pub live settled = minutes.read(@stored)

pub live current: Meeting = if @trial is some((at, day))
    and rewrite.rewrite(@stored, at, :due(day)) is some(notes) {
  Meeting { ..@stored, notes }
} else {
  @stored
}

pub live read: Minutes = if @trial is none { @settled } else { minutes.read(@current) }
pub live can_undo = @history.can_undo()
pub live can_redo = @history.can_redo()

pub data Listing { key id: Text, name: Text, date: time.Date }

pub live newest_first = @saved.all
  .map((id, held) => Listing { id, name: held.name(), date: held.date })
  .sorted_by(listing => (-listing.date.day_number(), listing.id))

task keep_a_meeting_open {
  run while not @saved.is_loading and not @is_ready

  if @newest_first.first() is some(newest) { open(newest.id) } else { add(sample.held_on(today())) }
}

pub fn today() -> time.Date { locale.local_date(Clock.now()) else time.date(Clock.now()) }

pub fn open(id: Str) {
  if id != @open_id { forget_history() }
  @chosen.set(id)
}

pub fn add(take held: Meeting) {
  id: Text = page.uuid()
  @saved.set(id, held)
  open(id)
}

pub fn delete(id: Str) {
  @saved.remove(id)
  if @saved.all.is_empty() { add(Meeting { date: today() }) }
}

pub fn change(take next: Meeting, burst: Burst? = none) {
  if next == @stored { return }
  now = Clock.now()
  goes_on =
    @last_burst is some((kind, then)) and burst == kind and now - then < pause_between_bursts
  if not goes_on or wipes_out(@stored.notes, next.notes) or wipes_out(@stored.title, next.title) {
    @history.record(@stored)
  }

  @last_burst = burst.map(it => (it, now))
  write(next)
}

// Typing over a selection begins a new step, or undo couldn't bring back what had just been typed.
fn wipes_out(before: Str, after: Str) -> Bool {
  spans.difference(after, before).text_in(before).char_count() > 1
}

pub fn try_out(at: Size, day: Day) { @trial = (at, day) }

pub fn end_trial() -> (Size, Day)? { @trial.take() }

pub fn step_back() {
  var held = copy @stored
  if @history.undo(edit held) { restore(held) }
}

pub fn step_forward() {
  var held = copy @stored
  if @history.redo(edit held) { restore(held) }
}

fn restore(held: Meeting) {
  @last_burst = none
  write(held)
}

fn write(held: Meeting) {
  @trial = none
  @last_written = held
  @saved.set(@open_id, held)
}

// Undo mustn't erase what another tab has written to this meeting.
fn hear_other_tab() {
  if @last_written != @stored { forget_history() }
}

fn forget_history() {
  @trial = none
  @history.clear()
  @last_burst = none
}
