import ./people { Roster }

pub const attendees: List<Text> = [
  "Alex Moreno", "Dana Whitfield", "Sam Okafor", "Sam Lindqvist", "Priya Raman", "Will Chen",
]

pub fn roster() -> Roster { Roster(attendees, "Alex Moreno") }
