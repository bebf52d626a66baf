# Notes

## Open questions
None.

## Rules that must always hold
Nobody can join by themselves. A supervisor invites each person, in one of two roles.

| | Visitor | Intake worker | Supervisor |
|-|-|-|-|
| See households, the lists, the book and the weather | no | yes | yes |
| Open, update, close and reopen cases, and record calls and notes | no | yes | yes |
| Book, move, trade and cancel interviews | no | yes | yes |
| Release an emergency slot, or give one to a household | no | no | yes |
| Rename a household that's booked in an emergency slot that isn't over | no | no | yes |
| Open, hold and remove slots | no | no | yes |
| Set the weather, the delivery time, whether dealers work weekdays only, and the time zone | no | no | yes |
| Invite and disable people, give roles, and see their email addresses | no | no | yes |

1. Colder weather never makes a household's last useful date later.
2. Every open case appears exactly once, either booked or on the ranked list.
3. Two workers can never give away the same slot. Only a trade passes one straight to another household.
4. Only a supervisor can release a slot that's held for emergencies, or give one to a household.
5. A household that's interviewed by its last useful date has fuel until the day of its delivery.
6. Nobody is ranked behind a household whose fuel will last longer.
7. A household has at most one booking, and a closed case has none.
8. While a household has a slot, it's never removed or moved to another time.
9. No two slots at one desk overlap, and nobody is booked into a slot that's over.
10. The weather of a day that has passed never changes, so fuel that was burned stays burned.
11. A case is never deleted, and its history is never rewritten. It keeps the details that an edit replaces.
12. Every change to a case, its household or its slot adds to that case's history.
13. Booking one household never ends another's booking, except that a trade moves its helper.
14. Only a booked interview that has begun is marked as attended or missed, and it then stays so. A slot that's over is never set free.
15. An invitation works only while its sender is an enabled supervisor, unless it's from before senders were saved.
16. Whenever a reading is saved, that household is then booked or on the ranked list.
17. A trade changes nothing, or leaves both households booked, the helper with two days to spare, and everyone else's booking as it was.
18. No helper or slot is in two offered trades at once.
19. No trade gives anyone an emergency slot, even when a supervisor confirms it.
20. A case is moved as a trade's helper once at most, even if it's closed and reopened.
21. With "Dealers work weekdays only" off, the last useful date is the days for delivery before the fuel runs out, in calendar days.
22. Turning "Dealers work weekdays only" on never makes a last useful date later.
23. "New reading" and "Reopen" never work out an amount from a tank size that wasn't saved for that case or typed there.
24. A phone's link dials a number that's written in it, or there's no link.
25. Every move that's offered to a booked household brings its fuel on an earlier day.

## Other rules
These add to what SPEC.md and README.md give.

### Dates and weather
- A change of time zone may turn the office's clock back, so that a wrong zone can be corrected. Rules 9, 10 and 14 go by the zone that's set at the time.
- The day of a reading counts as a whole day's burn.
- One delivery time serves all fuels. Fuel that arrives on the day that it runs out is in time, so a supervisor who wants a day to spare adds one.
- The weather is set for a range of days, up to 180 days ahead, from 0% to 200% extra. The latest setting for a day wins, and a day with none burns the usual amount.
- "Dealers work weekdays only" takes effect at once, and counts holidays as weekdays. While it's on, intake and a case's screen say "2 weekdays for delivery", no move is offered among a Saturday, a Sunday and the Monday after, and fuel that runs out on a weekend needs an interview by Friday even with 0 days for delivery. Days late, days to spare and the week that suggestions go by are calendar days either way.

### Households
- A household needs a name, but no phone or address.
- In the check for a second case, capitals and extra spaces don't count, and a blank matches nothing. Opening, editing and reopening all make that check, and a refusal gives the other case's number.
- If two open cases for one household are already saved, each can be booked and closed. An edit to either is refused until it makes them differ, or one is closed.
- A worker may rename a case until the moment that it's booked in an emergency slot, and the booking isn't refused for that. From then until the slot is over, a worker's edit that changes the name at all is refused whole.
- A search of all cases is up to 500 characters, and a word in it may be a case's number. The waiting list's search doesn't go by those numbers.

### Readings
- Every reading is from today or the 60 days before.
- An amount that came from the gauge follows the tank's size until it's typed over, and the case keeps that size whatever its fuel is later. Intake starts at 275 gallons. "New reading" and "Reopen" start with the kept size or, with none, with a blank, and the marks then wait for a size.
- Choosing a fuel that has another unit clears both amounts, and puts the size back to what the form started with.
- A new reading on a closed case is refused, saying to reopen it.

### Slots and bookings
- Slots are opened up to 180 days ahead and 2,000 at a time. Times that are over, or that overlap a slot at the same desk, are skipped. The last new slots of each day are the held ones.
- A worker may cancel or move a booking in an emergency slot, which is then still held.
- A booking lapses when its day ends with the case still open, and the household goes back on the waiting list.

### Suggestions
- Slots are suggested in order of rank across both lists, so a household that's already too late goes first, even if that costs another its last slot in time. Neither a suggestion nor an offered trade reserves anything.
- A household gets the soonest slot that's at least 30 minutes ahead, unless its last useful date is a week or more away. It then leaves today and the next two days free, if a later slot is in time.
- If no open slot is in time, the soonest is still suggested. So is an emergency slot, if one brings fuel sooner and the last useful date is less than a week away.
- Rule 25 only limits what's offered, and not what a worker may book or which trade may be confirmed.

### Calls about coming sooner
- A household that says "Can't come sooner" stays on the phone list, with no suggestion and no trade. That answer ends when it's phoned again about anything, when its case changes or when its booking lapses. It doesn't count if it was saved without the last useful date of the time.
- Recording a call on the phone list is refused if the booking or the last useful date has changed since the worker saw it. They can then try again.

### Trades
- A listed household whose fallback is too late is offered a trade if there's a helper for it. That includes one that's booked in an emergency slot, if it has an ordinary suggestion. Trades don't affect the ranking or the suggestions.
- A helper's "Can't come later" stands until its booking changes. "No answer" and "Left a message" rule it out for that day, whether the call was about a trade or about coming sooner.
- Households choose helpers in order of rank, across both lists. Each prefers the helpers whose slot is in time for it or, with none, those on the earliest day. Of those, it takes the one whose fuel lasts longest, and then the highest case number.
- A household's row and its case's screen show whether its trade is in time, and list the trade first if it starts together with a suggestion. An open trade has both names and phones, both old and new times, and the helper's days to spare. It stays as it was opened, even if the list changes or the household leaves it.
- A trade can be confirmed even if the list would by now offer another, or none. A booking that has gone back to what the worker saw counts as unchanged. A refusal says why.
- Confirming adds a line to each history with the old and new times and the other's case number. A slot that the household had, and the helper doesn't take, is given up as in any move, so an emergency one stays held.
- A call to a helper is recorded from the open trade, and goes in the helper's history. It's refused if the helper's booking has changed since the worker saw it. It never counts as "Can't come sooner", and isn't shown on the phone list.

### Closing and reopening
- Closing a case frees its slot, unless that's over or the interview took place in it.
- The form for reopening starts with the old fuel and daily use, today's date and no amount left. The reopening and its reading are saved together or not at all, and the history gives the reading.
- A reopened case keeps its number, and so its place in a tie.
- A worker whose closing or reopening is refused because the history has grown can try again.

### Shared computers
- No screen's title names a household, since the browser's history would keep it.
- A reload loses a form that hasn't been saved, without asking.
- Back and Forward return to intake as it was last left in that tab, until its case is opened, the page is reloaded or the worker signs out. "New case" always starts an empty form, which then takes its place.

### Invitations
- An invitation belongs to whoever sent it last, even if the invitee has since asked for a new link. Restoring a supervisor brings back none that were withdrawn.
