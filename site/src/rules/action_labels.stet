// The labels that introduce actions, such as "Action 3:". They say nothing of who's speaking, and
// put nothing on a promise. README.md lists them.
import ./vocabulary { cancelling_words, is_figure }
import ./words { Word, after_any, key_at }

// These need no colon at the start of a line, where markers.stet sets them aside.
pub const bare: [Str] = ["action item", "action point", "actions", "action", "todo"]

// These may be ordinary words if they have no colon.
const with_colon: [Str] = [
  "action items", "action points", "to do", "to-do", "next steps", "next step", "follow up",
  "follow-up", "agreed",
]

// The first that fits is used, so "action items" has to come before "action".
const all: List<Str> = with_colon + bare

// Whether these words are such a label, or one that cancels its actions, with a number or without.
pub fn introduces_actions(label: [Word]) -> Bool {
  end = after_any(label, 0, all)
    else if cancelling_words.has(key_at(label, 0)) { 1 } else { return false }
  label[end..].all(word => word.is_mark or is_figure(word.key))
}
