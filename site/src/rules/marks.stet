// Cuts the notes into the pieces that are underlined, and the plain text between them.
import ./day_names
import ./minutes { Minutes }
import ./next_meeting { Announcement }
import ./owners { Owner }
import ./people { Roster }
import ./spans { Span }

pub type Role = plain | owner | task | deadline | done | left_out | next_meeting

// `action` is a position in the list, and `note` is written in small letters above the words.
pub data Mark {
  span: Span,
  role: Role = :plain,
  action: Size? = none,
  note: Text = "",
  is_in_doubt: Bool = false,
}

// The underlines are drawn on a copy of the notes, so a lost or repeated letter would shift them
// all.
pub fn of(read: Minutes) -> List<Mark> {
  var all = List<Mark>(), end: Size = 0
  for mark in underlines(read).sorted_by(it => it.span.start) {
    // Two actions may share an owner.
    if mark.span.start < end { continue }
    if mark.span.start > end {
      action = if all.last()?.action == mark.action { mark.action } else { none }
      all.push(Mark { span: Span { start: end, end: mark.span.start }, action })
    }

    end = mark.span.end
    all.push(mark)
  }

  if end < read.notes.size {
    all.push(Mark { span: Span { start: end, end: read.notes.size } })
  }

  all
}

fn underlines(read: Minutes) -> List<Mark> {
  var found =
    read.left_out.map(it => Mark { span: it.span, role: :left_out, note: it.objection.label })
  for at, action in read.actions {
    found += action.owners.map(owner => Mark {
      span: owner.span,
      role: :owner,
      action: at,
      note: note_on(owner, read.roster),
      is_in_doubt: not owner.who.is_assigned(),
    })

    found += action.task.pieces.map(span => Mark { span, role: :task, action: at })
    if action.task.done_mark is some(span) { found.push(Mark { span, role: :done, action: at }) }
    if action.task.deadline_span is some(span) {
      found.push(Mark {
        span,
        role: :deadline,
        action: at,
        note: read.due_text(at),
        is_in_doubt: action.due is none,
      })
    }
  }

  // In "Dana will say that the next meeting is on Friday", the date is already underlined.
  found
    + read.announcements
      .filter(it => found.all(mark => mark.span.is_apart_from(it.span)))
      .map(it => Mark {
        span: it.span,
        role: :next_meeting,
        note: note_on_date(it, read),
        is_in_doubt: read.next_meeting is none,
      })
}

fn note_on_date(announcement: Announcement, read: Minutes) -> Text {
  if read.next_meeting is some(day) { return day_names.short(day, read.day) }
  is_early = announcement.day is some(day) and day <= read.day
  if is_early { "Not after this meeting" } else { "Which date?" }
}

fn note_on(owner: Owner, roster: Roster) -> Text {
  match owner.who {
    :attendee(seat) if owner.is_pronoun => roster.short_name(seat)
    :attendee(_) | :everyone => ""
    :ambiguous(_) if not owner.is_pronoun => "Which?"
    else => "Who?"
  }
}
