// The saved meetings, and the one that's open.
import locale
import page
import storage
import time
import ./rules/meeting { Meeting }
import ./rules/minutes
import ./sample

live saved = storage.records<Meeting>("meetings")

// Each tab has a meeting of its own open.
live chosen = storage.slot("open-meeting", Text(""), area: :session, shows_notice: false)

// This stands in until the saved meetings have loaded.
const placeholder = Meeting { date: time.Date.from_day_number(0) }

pub live open_id = @chosen.value
pub live is_ready = @saved.all.has(@open_id)
pub live current: Meeting = @saved.all.get(@open_id) else placeholder
pub live read = minutes.read(@current)

pub data Listing { key id: Text, name: Text, date: time.Date }

pub live newest_first = @saved.all
  .map((id, held) => Listing { id, name: held.name(), date: held.date })
  .sorted_by(listing => (-listing.date.day_number(), listing.id))

task keep_a_meeting_open {
  run while not @saved.is_loading and not @is_ready

  if @newest_first.first() is some(newest) { open(newest.id) } else { add(sample.held_on(today())) }
}

pub fn today() -> time.Date { locale.local_date(Clock.now()) else time.date(Clock.now()) }

pub fn open(id: Str) { @chosen.set(id) }

pub fn add(take held: Meeting) {
  id: Text = page.uuid()
  @saved.set(id, held)
  open(id)
}

pub fn delete(id: Str) {
  @saved.remove(id)
  if @saved.all.is_empty() { add(Meeting { date: today() }) }
}

pub fn change(take next: Meeting) { @saved.set(@open_id, next) }
