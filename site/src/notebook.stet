// The meeting that's open.
import locale
import time
import ./rules/meeting { Meeting }
import ./rules/minutes
import ./sample

pub var current = sample.held_on(today())
pub live read = minutes.read(@current)

pub fn today() -> time.Date { locale.local_date(Clock.now()) else time.date(Clock.now()) }

pub fn change(take next: Meeting) { @current = next }
