# Reviews

A finding is taken out once it no longer happens, and the rest keep their numbers.

## January 8, 2027, at 47fde6f

**What I tried.** About 600 sentences written by hand went through an uncommitted caller of the rules. So did 30,000 generated notes, each with names and with initials, with about 28,000 changes from the list and 15,000 follow-ups. On the page I tried two tabs, closing at once, deleting, undo, a sorted list, pasted attendees, following up twice, and the years 1 and 9999. I found no panic, no lost meeting and no broken claim. The rules took time in proportion to the notes, up to 512 actions.

Each bug below was seen on the page. The meeting is on Wednesday, January 6, 2027. The attendees are Alex Moreno, who takes the notes, Dana Whitfield, Priya Raman, Sam Okafor, Sam Lindqvist and Tom Becker, and any that the bug adds. The page gives no warning unless that's said.

### Bugs, worst first

**1. An everyday word is taken for an attendee.** Add Jo Hall and Bill Price.
- "Jo will book the hall by Friday. Tom will pay two days after the hall is booked." Choose Dana for the first action. Only "Jo" should change. The page refuses, since the link only fits by taking the hall for Jo.
- "Bill will call the band by March 3. Dana will send the bill by Friday. Tom will pay two days after the bill." Tom's is due January 10, after Dana's. The page ties it to calling the band, and gives March 5.
- "The hall will close at 6pm on Friday. The price will rise in March." Neither is about an attendee. The page gives Jo "Close" and Bill "Rise".
- List Tom as "Tom Becker (Acme)". "Dana will send the Acme contract by Friday. Tom will send the Beta contract by March 3. Priya will pay two days after the Acme contract." Priya's is due January 10. The page ties it to the Beta contract, and gives March 5. "Acme will send the quote" goes to Tom too.

**3. Another date wins over the real deadline.**

| The notes | Right | The page |
|-|-|-|
| Tomorrow Dana will chase the invoice that was due on December 15. | January 7 | "Chase the invoice that was", due December 15, 2027 |
| Dana will chase the invoice that was due Monday by Friday. | January 8 | "Chase the invoice that was by Friday", due January 11 |
| Dana will email the vendor today asking for a quote by next Friday. | January 6 | January 15 |
| Dana will send the budget on Monday instead of by Friday. | January 11 | January 8, the day that was ruled out |
| Dana will pay the invoice dated January 4. | No deadline | "Pay the invoice dated", due January 4, 2028. "Remove deadline" then erases the invoice's date. |

**4. Work goes to someone who isn't to do it.** Each of these should be unassigned or no action, as "everyone but Dana" is.
- "Anyone but Tom will send the quote." and "Whoever replaces Tom will send the quote." are Tom's.
- "The lawyer who called Dana will send the contract by Friday." is Dana's.

**5. A reported question becomes an action if it has a phrase in commas.** SPEC.md rules that out, and README.md says that a reported question needs no question mark. "Tom asked if, by Friday, Dana will send the budget." is Dana's, due January 8. "Tom asked whether, after the audit, Dana will send it." is hers too. So is the negated "We did not decide, in the end, that Dana will send it."

**7. A deadline that counts from another task is counted from the meeting.** After "Dana will send the budget by March 3.", each of these should count from March 3, or ask. README.md says that a due date never comes from part of a date's wording.
- "Tom will review it by 5pm that day." is "Review it that day", due January 6.
- "Tom will review it the previous Friday." is "Review it the previous", due January 8.

**8. One of two owners is dropped.** Each of these tasks should reach both summaries.
- "Dana will send it by 22 January and Tom and Priya will review it." The review is Priya's alone, and Dana's task is "Send it and Tom". It's right with "January 22".
- "Dana as well as Tom will send the quote." is Tom's alone.

**10. A deadline counts from the wrong thing.**
- "Sam Okafor will send the budget by Friday. Tom will pay a day after Sam Lindqvist's budget." It should ask, as it does for "SL's budget", since README.md says that "Tom's report" isn't Dana's. It's tied to Sam Okafor's, and due January 9.
- "Dana will send the budget by Friday.", then the line "The audit is on 3/15. Tom will report a week later." It should ask, as it does for "on March 3". It's tied to the budget, and due January 15.

**11. A follow-up turns a fallback into a firm promise.** README.md says that conditions are carried. "Dana will send it by Friday, or else Tom will send it on Monday." is carried as "Dana will send it by January 8, 2027." and "Tom will send it on January 11, 2027." "Either Dana will send it or Tom will send it." becomes "Dana will send it or." and "Tom will send it."

**13. No day can be picked after an abbreviation.** In "Dana will order chairs, tables, etc. by Friday.", pick January 20. It should end "etc. by January 20". The page says that it can't be reworded. The rules also refuse after "Acme Inc.", "the U.S." and "Sam O."

**14. An event of two words is cut in half.** "Dana will send the budget before Friday's board meeting." should be "Send the budget". It's "Send the budget meeting", and picking January 20 writes "Dana will send the budget by January 20 meeting."

### For the owner to decide

README.md names these gaps, or they follow from its choices. I tried each one, and each could hurt a user with no warning.

- **A speaker's label covers only its own line.** With "Dana:" on one line and "I'll send the budget by Friday." on the next, as in a pasted transcript, the work goes to Alex. So does "Noor said I'll call."
- **Cancelled or undecided work is sent out.** "Dana to send it." is an action under the heading "Cancelled:" or "Open questions:". So is "Dana will send it (cancelled by Tom)."
- **A question or a negation can still be an action,** which SPEC.md rules out: "Dana will send it to Acme Bros. Holdings by Friday?" and "Dana will send the board no reports."
- **An event's date becomes the deadline.** "Tomorrow, Priya will book the hall for the party on March 3." is due March 3. "Tomorrow" isn't in the follow-up.
- **A date that has just gone by is next year's.** "Dana will send the budget by January 5." is due in 2028, and isn't overdue.
- **A loose link can give a day before the meeting.** "The board meeting is on March 3. Dana will book the board meeting room by Friday. Tom will send papers a week before the board meeting." has the papers due January 1.
- **An outsider's promise goes to an attendee.** "Priya called reception and he will send the lease." is Priya's. "Dana said the vendor is late and will send it." is Dana's.
- **Capitals that happen to be initials get work.** "Acme PR will send it." is Priya's, and "Tomorrow AM, Dana and Tom will call." is Alex's too. With Oli Kim there, "OK, DW to send it." is Oli's and Dana's.
- **A deadline is missed or misread.** "Dana will, by Friday, pay." and "Dana will pay by 22-Jan." have none. "Dana will get it signed by April." is due April 30, even if April is a person.
- **A next meeting that has moved keeps its first date.** "Next meeting: January 20 (moved to January 27)" gives January 20.

## January 8, 2027, at 4ac6fa9

**What I tried.** I looked where the review above didn't: numbered lists, bullets, times in the margin, addresses, typed ticks, conditions in front, attendees' names that are also words, and what the notes mean after a change. About 650 sentences went through an uncommitted caller of the rules. I also spliced the tests' sentences with markup and odd Unicode into 8,000 notes, and summarized, changed and followed up each, with no panic. In Chromium I typed dates a key at a time, moved dots by key, with a sorted list and on a timeline of a hundred years, and changed or deleted a meeting from a second tab. Only bugs 26 and 28 came of that.

Each bug below was seen on the page, in Chromium. The meeting and its attendees are as above, and the numbers go on from there. The code hasn't changed, so the bugs above still stand. The page gives no warning unless that's said.

### Bugs, worst first

**18. A sentence ends in the wrong place.** README.md only warns of abbreviations that aren't on its list.
- "Dana will send it to Tom.Becker@acme.com by Friday." is due January 8. The page has "Send it to Tom", with no deadline. Ticking it **writes into the address,** as "Tom (done).Becker@acme.com", and so does picking a day. A follow-up has only "Dana will send it to Tom."
- "Dana will call at 5 p.m. January 22." is due January 22, and "Dana will call at 9 a.m. EST on Friday." January 8. The page gives January 6 for both.
- "Dana will update the .NET app by Friday." is sent as "Update the (no deadline)".
- "Dana will book Hall B. Tom agreed to pay by Friday." is two actions. The page has one, Dana's, called "Book Hall B. Tom agreed to pay" and due January 8. Tom's summary has nothing.

**19. A due date comes from part of a date's wording,** which README.md rules out. Each should get the right day or ask. Bug 7 has those that count from another task.

| After "Dana will send it" | Right | The page |
|-|-|-|
| by the end of week 12 | Ask | "Send it 12", due January 8 |
| by end of quarter 3 | September 30 | "Send it 3", due March 31 |
| by Friday w/c 25 Jan | January 29 | January 8 |
| on Monday after Easter, or by Bank Holiday Monday | Ask | January 11 |
| by 5pm on Christmas Eve, or by noon on launch day | Ask | January 6 |
| between March 3 and March 10 | March 10 | "Send it between and March 10", due March 3 |
| within 30 days following the audit | Ask | February 5 |

"Next meeting: Wednesday 7-9pm January 20." and "Next meeting: Wednesday, Room 4, January 20." both give January 13, so whatever is due "by the next meeting" is a week early.

**20. A task is tied to whichever action came before it.**
- "Tom will book the hall by Friday.", then the line "Priya will pay the invoice a week after it arrives." No task is the invoice's arrival, so it should ask. Priya is sent "due Fri, Jan 15" and "A week after “Book the hall” (Tom)".
- "Dana will send the budget by March 3. Tom will book the hall by Friday. Priya will review the budget two days after it arrives." Priya's is due March 5. It's tied to the hall, and due January 10.
- "Dana will send the budget by Friday. Tom will move the launch two weeks earlier." Tom's has no deadline. He's sent "Move the launch (overdue, was due Fri, Dec 25, 2026)".

**21. A promise that was turned down becomes an action.** SPEC.md says that negated promises never do. "Tom rejected the idea that Dana will send the budget." puts "Send the budget (no deadline)" in Dana's summary, though that quotes the sentence. "The motion that Dana will chair the committee was defeated." gives her "Chair the committee was defeated".

**22. A typed tick is missed, so a follow-up brings back finished work.** After "Dana to send the budget by Friday", the page takes " (done)" or " ✔" as finished. Each of these leaves it open, and it's carried over:
- " ✔️", which is the same tick as an emoji keyboard writes it, with U+FE0F.
- " (done) - sent to Tom." The carried line has "(done)" in it, and is open too.
- ". (done)", though README.md says that "(cancelled)" works there. The carried line loses the mark.

**23. Work goes to people who didn't promise it.**
- "Three vendors were approached and all will send quotes by Friday." is no attendee's. All six are sent "Send quotes", though with the sentence.
- "We thanked Dana and Tom will call the bank." is Tom's alone. The page gives it to both.
- Add Emily Ng. "Dana told Tom Emily will send it." is Emily's. The page gives it to Tom alone.
- "Phase I will start on March 3." is no promise. Alex gets "Start".

**24. An attendee's name is taken for another word, or another word for them.**
- Add Will Chen. "Will Chen: I'll send the budget." and "Will Chen said he will send the budget." are his, and "Will Chen reported on sales and Dana will send the budget." is Dana's. Each is marked "a question", and gives no action.
- Add June Park. "By 3 June, Dana and Tom will send it." is Dana's and Tom's, due June 3. The page makes June a third owner, and has no deadline.

**25. Words that set no deadline become one.** Those in the first two points should have none.
- "10:05 - Dana will send the budget.", as in minutes with a time on each line, is due January 6. A follow-up fixes that as "by January 6, 2027", and picking a day erases the "10:05".
- "Dana will print the plan at 1:50 scale." is "Print the plan scale", and "Dana will automate EOD reports." is "Automate reports". Both are due January 6.
- "Dana will pay three times a year from March 3." isn't due in 2028. It's "Pay three times", due March 3, 2028.

**26. Moving a day and moving it back turns "before" into "after".** In "Dana will send the budget by Friday. Tom will check the figures before Dana sends the budget.", press Left and then Right on Tom's dot. The check should still come first. The notes now say "right after Dana sends the budget". The message shows the new words.

**27. A title is used as the person's name.** Add Professor Jo Lee. "Jo will send it." is listed as "Professor", and carried as "Professor will send it." With Miss Jo Lee, choosing her writes "Miss will send it." Each should say "Jo".

**28. An open day picker changes another action.** Open the picker for "Dana will send the budget by Friday." In a second tab, put "Alex will pay by Thursday." on a line above it. Back in the first, pick January 20. Dana's should move, or the picker should have closed. Alex's moves instead.

### For the owner to decide

- **An attendee called Hope gets no work.** "Dana and Hope will send it." is marked "only a maybe", so Dana loses it too, and choosing Hope Ng in the list is refused. README.md only mentions her under following up.
- **An attendee's name can beat the real deadline.** With Thu Nguyen there, "Dana will email Thu Nguyen on Monday." is "Email Nguyen on Monday", due Thursday. README.md warns of names that look like dates.
- **Other marks of finished work are ignored.** "DONE: Dana to send the budget by Friday" is sent as due, and "- [x] Dana to send…" is carried over without its mark. Neither README.md nor the guide says which marks count.
- **A risk is sent as an order.** "There is a risk that Tom will cancel the order." sends Tom "Cancel the order", though with the sentence. README.md says that a prediction can be taken for a promise.
- **"The meeting" is always this one.** In "Dana will meet Acme on March 3 and send notes a day after the meeting.", the notes are due January 7.
- **A shortened second promise is misread.** "Dana will send the budget by Friday and Tom will too." sends Tom "Too (no deadline)". With "and Tom the slides by Monday", he gets nothing.
- **Bold type gets into a task.** `Dana will send the budget by **Friday**.` is called `Send the budget by **`, and picking a day writes `by **by January 20**`.
