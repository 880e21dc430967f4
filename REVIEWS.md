# Reviews

## January 8, 2027, at 47fde6f

**What I tried.** About 600 sentences written by hand went through an uncommitted caller of the rules. So did 30,000 generated notes, each with names and with initials, with about 28,000 changes from the list and 15,000 follow-ups. On the page I tried two tabs, closing at once, deleting, undo, a sorted list, pasted attendees, following up twice, and the years 1 and 9999. I found no panic, no lost meeting and no broken claim. The rules took time in proportion to the notes, up to 512 actions.

Each bug below was seen on the page. The meeting is on Wednesday, January 6, 2027. The attendees are Alex Moreno, who takes the notes, Dana Whitfield, Priya Raman, Sam Okafor, Sam Lindqvist and Tom Becker, and any that the bug adds. The page gives no warning unless that's said.

### Bugs, worst first

1. **An everyday word is taken for an attendee, and a change then spoils the notes.** Add Jo Hall and Bill Price.
   - "Jo will book the hall by Friday. Tom will pay two days after the hall is booked." Choose Dana for the first action. Only "Jo" should change, since a change leaves the rest of the notes alone. The notes now end "two days after **the Dana** is booked", and the message shows only the first sentence.
   - "Bill will call the band by March 3. Dana will send the bill by Friday. Tom will pay two days after the bill." Tom's is due January 10, after Dana's. The page ties it to calling the band, and gives March 5.
   - "The hall will close at 6pm on Friday. The price will rise in March." Neither is about an attendee. The page gives Jo "Close" and Bill "Rise".
   - List Tom as "Tom Becker (Acme)". "Dana will send the Acme contract by Friday. Tom will send the Beta contract by March 3. Priya will pay two days after the Acme contract." Priya's is due January 10. The page ties it to the Beta contract, and gives March 5. "Acme will send the quote" goes to Tom too.

2. **A summary drops the time or the condition in a deadline.** README.md's rule is that a summary has all that was promised. "Copy all" gives these entries, with no quotation:

   | The notes | The whole entry | What's lost |
   |-|-|-|
   | Dana will send the bid by 9am on Friday. | Send the bid (due Fri, Jan 8) | 9am |
   | Tom will pay the band once the bid is approved. | Pay the band (due Fri, Jan 8). The same day as “Send the bid” (Dana) | That it has to be approved first |
   | Priya will call the bank before Monday's standup. | Call the bank (due Mon, Jan 11) | The standup |

   A follow-up of the same notes keeps all three.

3. **Another date wins over the real deadline.**

   | The notes | Right | The page |
   |-|-|-|
   | Tomorrow Dana will chase the invoice that was due on December 15. | January 7 | "Chase the invoice that was", due December 15, 2027 |
   | Dana will chase the invoice that was due Monday by Friday. | January 8 | "Chase the invoice that was by Friday", due January 11 |
   | Dana will email the vendor today asking for a quote by next Friday. | January 6 | January 15 |
   | Dana will send the budget on Monday instead of by Friday. | January 11 | January 8, the day that was ruled out |
   | Dana will pay the invoice dated January 4. | No deadline | "Pay the invoice dated", due January 4, 2028. "Remove deadline" then erases the invoice's date. |

4. **Work goes to someone who isn't to do it.** Each of these should be unassigned or no action, as "everyone but Dana" is.
   - "Anyone but Tom will send the quote." and "Whoever replaces Tom will send the quote." are Tom's.
   - "The lawyer who called Dana will send the contract by Friday." is Dana's.

5. **A reported question becomes an action if it has a phrase in commas.** SPEC.md rules that out, and README.md says that a reported question needs no question mark. "Tom asked if, by Friday, Dana will send the budget." is Dana's, due January 8. "Tom asked whether, after the audit, Dana will send it." is hers too. So is the negated "We did not decide, in the end, that Dana will send it."

6. **"Tom to…" is missed before a common verb that the page doesn't know, and that spoils other actions.** The guide offers "Dana to send it", and names no limit on verbs.
   - "Dana to reconcile the accounts by Friday." should be Dana's. It gives no action and no mark. The rules also miss amend, obtain, consult, produce, ensure, liaise, resend and start.
   - "Dana to send the budget and Tom to amend the policy by Monday." is two actions. The page has one, Dana's, called "Send the budget and Tom to amend the policy".
   - Take the lines "Dana to send the budget by Friday.", "Tom to amend it two days later." and "Priya to sign it a day later." Priya's is due January 11. The page ties it to Dana's, and gives January 9.

7. **A deadline that counts from another task is counted from the meeting.** After "Dana will send the budget by March 3.", each of these should count from March 3, or ask. README.md says that a due date never comes from part of a date's wording.
   - "Tom will review it by 5pm that day." is "Review it that day", due January 6.
   - "Tom will review it the previous Friday." is "Review it the previous", due January 8.
   - "Tom will review it within two days once Dana sends the budget." is due January 8.

8. **One of two owners is dropped.** Each of these tasks should reach both summaries.
   - "Dana will send it by 22 January and Tom and Priya will review it." The review is Priya's alone, and Dana's task is "Send it and Tom". It's right with "January 22".
   - "Dana as well as Tom will send the quote." is Tom's alone.

9. **AM and PM are read as a time after an item's number.** Initials should stand wherever a name does, and change no task or due date. Add Paul Miller.
   - "4.2 PM: I'll book the room." is Paul's, with no deadline, as it is with "Paul:". The page gives it to Alex, due January 6.
   - "3.1 AM and DW will circulate the minutes." is Dana's alone, due January 6. With names it's Alex's and Dana's, with no deadline.
   - "4.4 AM will circulate the minutes." gives no action.

10. **A deadline counts from the wrong thing.**
    - "Sam Okafor will send the budget by Friday. Tom will pay a day after Sam Lindqvist's budget." It should ask, as it does for "SL's budget", since README.md says that "Tom's report" isn't Dana's. It's tied to Sam Okafor's, and due January 9.
    - "Dana will send the budget by Friday.", then the line "The audit is on 3/15. Tom will report a week later." It should ask, as it does for "on March 3". It's tied to the budget, and due January 15.

11. **A follow-up turns a fallback into a firm promise.** README.md says that conditions are carried. "Dana will send it by Friday, or else Tom will send it on Monday." is carried as "Dana will send it by January 8, 2027." and "Tom will send it on January 11, 2027." "Either Dana will send it or Tom will send it." becomes "Dana will send it or." and "Tom will send it."

12. **A new owner takes over the old one's refusal.** In "Dana will pay by Friday and won't sign the lease.", choose Tom. It's still Dana who won't sign. The notes now say "Tom will pay by Friday and won't sign the lease."

13. **No day can be picked after an abbreviation.** In "Dana will order chairs, tables, etc. by Friday.", pick January 20. It should end "etc. by January 20". The page says that it can't be reworded. The rules also refuse after "Acme Inc.", "the U.S." and "Sam O."

14. **An event of two words is cut in half.** "Dana will send the budget before Friday's board meeting." should be "Send the budget". It's "Send the budget meeting", and picking January 20 writes "Dana will send the budget by January 20 meeting."

### For the owner to decide

README.md names these gaps, or they follow from its choices. I tried each one, and each could hurt a user with no warning.

- **A speaker's label covers only its own line.** With "Dana:" on one line and "I'll send the budget by Friday." on the next, as in a pasted transcript, the work goes to Alex. So does "Noor said I'll call."
- **Cancelled or undecided work is sent out.** "Dana to send it." is an action under the heading "Cancelled:" or "Open questions:". So is "Dana will send it (cancelled by Tom)."
- **A question or a negation can still be an action,** which SPEC.md rules out: "Dana will send it to Acme Bros. Holdings by Friday?" and "Dana will send the board no reports."
- **An event's date becomes the deadline.** "Tomorrow, Priya will book the hall for the party on March 3." is due March 3. "Tomorrow" is in neither the summary nor the follow-up.
- **A date that has just gone by is next year's.** "Dana will send the budget by January 5." is due in 2028, and isn't overdue.
- **A loose link can give a day before the meeting.** "The board meeting is on March 3. Dana will book the board meeting room by Friday. Tom will send papers a week before the board meeting." has the papers due January 1.
- **An outsider's promise goes to an attendee.** "Priya called reception and he will send the lease." is Priya's, and her summary doesn't quote it. "Dana said the vendor is late and will send it." is Dana's.
- **Capitals that happen to be initials get work.** "Acme PR will send it." is Priya's, and "Tomorrow AM, Dana and Tom will call." is Alex's too. With Oli Kim there, "OK, DW to send it." is Oli's and Dana's.
- **A deadline is missed or misread.** "Dana will, by Friday, pay." and "Dana will pay by 22-Jan." have none. "Dana will get it signed by April." is due April 30, even if April is a person.
- **A next meeting that has moved keeps its first date.** "Next meeting: January 20 (moved to January 27)" gives January 20.
