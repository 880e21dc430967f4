// What the page can read. The dates come from the real reader, so they can't drift from it.
import widgets/dialog
import ../notebook
import ../rules/day_names
import ../rules/meeting { Meeting }
import ../rules/minutes
import ../rules/subjects
import ../rules/unset_dates

const promises: [(Str, Str)] = [
  ("Dana will send it", "Dana"),
  ("Dana to send it", "Dana"),
  ("Dana to countersign it", "Dana, with any verb"),
  ("Dana to Berlin", "no action"),
  ("Dana will ask Al and Lee to send it", "Dana"),
  ("DW to send it", "Dana Whitfield"),
  ("I'm going to send it", "the minute taker"),
  ("Dana: I'll send it", "Dana"),
  ("Vendor: I'll send it", "you choose"),
  ("Dana and Lee agreed to send it", "both"),
  ("Dana or Lee will send it", "you choose"),
  ("Dana will send it?", "no action"),
  ("Dana won't send it", "no action"),
  ("Dana might send it", "no action"),
  ("Dana to send it (cancelled)", "no action"),
]

const days: [Str] = [
  "by tomorrow",
  "by Friday",
  "by Friday PM",
  "by next Friday",
  "next week",
  "in three working days",
  "within two weeks",
  "by the end of the month",
  "by the 20th",
  "on March 3",
]

const links: [Str] = [
  "two days later",
  "the following Monday",
  "a week after Dana sends the budget",
  "once the budget is sent",
  "within two days once the budget is sent",
]

const budget = "Dana will send the budget by next Friday."

const from_next_meeting: [Str] = [
  "by the next meeting",
  "at the next meeting",
  "two days before the next meeting",
  "at least a week before the next meeting",
  "a week after the next meeting",
]

const announcement = "Next meeting: in two weeks."

pub view Guide(on.close) {
  <dialog.Dialog class="guide" aria-label="What you can write" on.close={on.close()}>
    <header>
      <h2>"What you can write"</h2>
      <button class="ghost small" on.click={on.close()}>"Close"</button>
    </header>
    <div class="parts">
      <section>
        <h3>"Who"</h3>
        <dl class="who">
          for place, example in promises key place { <dt>{example.0}</dt><dd>{example.1}</dd> }
        </dl>
      </section>
      <section>
        <h3>"When, counting from {day_names.short(notebook.read.day, notebook.read.day)}"</h3>
        <Deadlines phrases={days}/>
        <p class="muted">
          "A deadline may come first, as in “By Friday, I need to call”. A day just before “that” wins, so “tell them tomorrow that it's due on March 3” is due tomorrow."
        </p>
      </section>
      <section class="whole-row">
        <h3>"Deadlines that move with another"</h3>
        <p class="muted">"After “{budget}”"</p>
        <Deadlines phrases={links}/>
      </section>
      <section class="whole-row">
        <h3>"The next meeting"</h3>
        <p class="muted">
          "Give its date anywhere, as in “Next meeting: March 3” or “The next meeting is on March 3”. It has to name a day, so “next week” or “the end of the month” leaves it open. After “{announcement}”"
        </p>
        <Deadlines phrases={from_next_meeting}/>
      </section>
      <section class="whole-row">
        <h3>"Initials"</h3>
        <p class="muted">
          "An attendee's initials work wherever their name does: “DW/TB to draft it”, “DW: I'll send it” or “two days after DW's budget”. Write the first letters of their first and last names as two capitals, with no dots or spaces, and no title. SO and AM are people, but “So” and “10 AM” aren't. If you choose a new owner in place of initials, the notes get theirs."
        </p>
      </section>
      <section class="whole-row">
        <h3>"Lists"</h3>
        <p class="muted">
          "A line may open with “1.”, “1.1”, “A.”, “ACTION” or a bullet, which changes nothing about it. A letter is only an initial before that attendee's last name, as in “D. Whitfield”."
        </p>
      </section>
      <section>
        <h3>"Summaries"</h3>
        <p class="muted">
          "A summary quotes the sentence if other words come before the owner, such as “In the event of rain,”, but not for “Also” or “We agreed that”. It does too if the deadline says more than its day, as “by 9am on Friday” and “once the bid is approved” do."
        </p>
      </section>
      <section>
        <h3>"Choosing an owner"</h3>
        <p class="muted">
          "That changes only who does the task, there and in “after Dana sends the budget”. It's refused if more would pass to them, as in “Dana, our treasurer, will…” or “once Dana approves the budget”. Edit the sentence instead."
        </p>
      </section>
      <section>
        <h3>"Following up"</h3>
        <p class="muted">
          "“Follow up this meeting”, under Meetings, opens the next one with each action that isn't done or cancelled. Dates are written with their year, so they stay put if you change the meeting's date. A deadline with no date becomes “{unset_dates.wording("…")}”, until you pick one."
        </p>
        <p class="muted">
          "An unassigned “he” becomes “{subjects.stand_in("he")}”, and likewise “she” or “I”, until you choose an owner. The old notes are where to find who was meant."
        </p>
      </section>
      <section>
        <h3>"Overdue"</h3>
        <p class="muted">
          "An action is overdue if it isn't done, and is due before the date of its meeting. Tick it, or pick a new day."
        </p>
      </section>
    </div>
  </dialog.Dialog>
}

view Deadlines(phrases: [Str]) {
  <dl>
    for phrase in phrases { <dt>{phrase}</dt><dd>{meaning_of(phrase)}</dd> }
  </dl>
}

fn meaning_of(phrase: Str) -> Text {
  notes = "{announcement}\n{budget} I'll review it {phrase}."
  minutes.read(Meeting { date: notebook.current.date, attendees: ["Dana"], notes }).due_text(1)
}
