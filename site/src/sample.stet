// The meeting that a first visit opens on. Between them, its sentences show what the page can read.
import time
import ./rules/meeting { Meeting }

pub fn held_on(date: time.Date) -> Meeting {
  Meeting {
    title: "Spring launch (a sample)",
    date,
    attendees: ["Alex Moreno", "Dana Whitfield", "Priya Raman", "Sam Okafor", "Sam Lindqvist"],
    minute_taker: "Alex Moreno",
    notes: """
      Dana will send the budget by next Friday, and I'll review it two days later.
      Priya showed three venues. She'll book the hall a week after Dana sends the budget. Sam will print the invitations in ten working days.
      Will Dana need to hire a band? Priya won't order the food yet.
      Sam Okafor to draft the guest list by tomorrow (done).
      Everyone will test the ticket site the day before Priya books the hall.
      """,
  }
}
