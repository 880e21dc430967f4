// All that's saved about a meeting. Its actions aren't, since they're read from the notes.
import json { Json }
import time
import ./people

pub data Meeting {
  title: Text = "",
  date: time.Date,
  attendees: List<Text> = [],
  minute_taker: Text = "",
  notes: Text = "",
}

pub Meeting is Json

pub fn Meeting.name(self) -> Text {
  if @title.is_blank() { "Untitled meeting" } else { @title.trim() }
}

// Leaves out any name that no wording could tell from an earlier one. If the minute taker is
// removed, nobody inherits their "I".
pub fn Meeting.set_attendees(edit self, names: [Text]) {
  @attendees = []
  for name in names {
    keys = people.keys_of(name)
    if not keys.is_empty() and not @attendees.any(other => people.keys_of(other) == keys) {
      @attendees.push(name.trim())
    }
  }

  if not @attendees.has(@minute_taker) { @minute_taker = "" }
}

test "attendees are distinct, and the minute taker is one of them" {
  var meeting = Meeting { date: time.Date.from_day_number(0), minute_taker: "Zoë" }
  meeting.set_attendees([" Zoë ", "zoe", "?", "Al"])
  expect meeting.attendees == ["Zoë", "Al"] and meeting.minute_taker == "Zoë"
  meeting.set_attendees(["Al"])
  expect meeting.minute_taker == ""
}
