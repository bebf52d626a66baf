# Notes

## Open questions
None.

## Rules that must always hold
Nobody can join by themselves. A supervisor invites each person, in one of two roles.

| | Visitor | Intake worker | Supervisor |
|-|-|-|-|
| See households, the lists, the book and the weather | no | yes | yes |
| Open, update, close and reopen cases, and record calls and notes | no | yes | yes |
| Book, move, trade and cancel interviews | no | yes | yes |
| Release an emergency slot, or give one to a household | no | no | yes |
| Rename a household that's booked in an emergency slot that isn't over | no | no | yes |
| Open, hold and remove slots | no | no | yes |
| Set the weather, the delivery time, whether dealers work weekdays only, and the time zone | no | no | yes |
| Invite and disable people, give roles, and see their email addresses | no | no | yes |

1. Colder weather never makes a household's last useful date later.
2. Every open case appears exactly once, either booked or on the ranked list.
3. Two workers can never give away the same slot. Only a trade passes one straight to another household.
4. Only a supervisor can release a slot that's held for emergencies, or give one to a household.
5. A household that's interviewed by its last useful date has fuel until the day of its delivery.
6. Nobody is ranked behind a household whose fuel will last longer.
7. A household has at most one booking, and a closed case has none.
8. While a household has a slot, it's never removed or moved to another time.
9. No two slots at one desk overlap, and nobody is booked into a slot that's over.
10. The weather of a day that has passed never changes, so fuel that was burned stays burned.
11. A case is never deleted, and its history is never rewritten. It keeps the details that an edit replaces.
12. Every change to a case, its household or its slot adds to that case's history.
13. Booking one household never ends another's booking, except that a trade moves its helper.
14. Only a booked interview that has begun is marked as attended or missed, and it then stays so. A slot that's over is never set free.
15. An invitation works only while its sender is an enabled supervisor, unless it's from before senders were saved.
16. Whenever a reading is saved, that household is then booked or on the ranked list.
17. A trade changes nothing, or leaves both households booked, the helper with two days to spare, and everyone else's booking as it was.
18. No helper or slot is in two offered trades at once.
19. No trade gives anyone an emergency slot, even when a supervisor confirms it.
20. A case is moved as a trade's helper once at most, even if it's closed and reopened.
21. With "Dealers work weekdays only" off, the last useful date is the days for delivery before the fuel runs out, in calendar days.
22. Turning "Dealers work weekdays only" on never makes a last useful date later.
23. "New reading" and "Reopen" never work out an amount from a tank size that wasn't saved for that case or typed there.
24. A phone's link dials a number that's written in it, or there's no link.
25. Every move that's offered to a booked household brings its fuel on an earlier day.

## Other rules
- Dates and times are the office's. A new office is in America/New_York, and allows 2 days for delivery. "Dealers work weekdays only" is off until a supervisor turns it on.
- A change of time zone may turn the office's clock back, so that a wrong zone can be corrected. Rules 9, 10 and 14 go by the zone that's set at the time, so a move west can make yesterday today again.
- One delivery time serves all fuels.
- When dealers work weekdays only, the days for delivery count Monday to Friday, holidays included, and an interview on a weekend counts as one on the Monday after. The last useful date is the last day on which an interview brings fuel in time, so it's never on a weekend. Even with 0 days for delivery, fuel that runs out on a weekend needs an interview by Friday.
- Changing that checkbox changes every last useful date at once, and moves no booking. Intake and a case's screen say "2 weekdays for delivery" while it's on. Days late, days to spare and the week that suggestions go by are calendar days either way.
- Fuel that arrives on the day that it runs out is in time. A supervisor who wants a day to spare adds one to the delivery time.
- The day of a reading counts as a whole day's burn. Fuel that would last over 365 days is treated as running out then.
- The weather is set for a range of days, up to 180 days ahead, from 0% to 200% extra. The latest setting for a day wins, and a day with none burns the usual amount.
- A reading is from today or the 60 days before. A household needs a name, but no phone or address.
- An amount that came from the gauge follows the tank's size until it's typed over. Choosing a fuel that has another unit clears both amounts, and puts the size back to what the form started with.
- When a saved amount came from the gauge, the case keeps that tank size, whatever its fuel is later. A typed amount leaves the kept size alone. "New reading" and "Reopen" start with it or, with none, with a blank, and the marks then wait for a size. Intake starts at 275 gallons.
- Two open cases can't have the same name along with the same phone number or the same address. Capitals and extra spaces don't count, and a blank matches nothing. Opening, editing and reopening refuse it, giving the other case's number.
- A phone that follows the rule in README.md is the same, there and in a search, whatever its punctuation or extension, and with or without its area code. If it lists two numbers, either matches.
- Two open cases that were saved before they counted as one household can be booked and closed. An edit to either is refused until it makes them differ, or one is closed.
- A search of all cases is up to 500 characters.
- Slots are opened up to 180 days ahead and 2,000 at a time. Times that are over, or that overlap a slot at the same desk, are skipped. The last new slots of each day are the held ones.
- A slot can be booked until it ends, for someone who walks in. An interview can be marked as missed once it has begun.
- A worker may cancel or move a booking in an emergency slot, which is then still held.
- While a case is booked in an emergency slot that isn't over, a worker's edit that changes its name at all is refused whole. They may still change its phone, address and risk.
- A worker may rename a case until the moment that it's booked in an emergency slot, and the booking isn't refused for that. The history shows both changes.
- If two households run out on the same day, one with someone elderly, very young or ill ranks first, and then the one that called first.
- A household that's already too late goes first, even if that costs another its last slot in time.
- If an interview's day ends and its case is still open, the household goes back on the waiting list.
- Slots are suggested in order of rank, each to one household, and at least 30 minutes ahead. A suggestion reserves nothing.
- A household gets the soonest slot, unless its last useful date is a week or more away. It then leaves today and the next two days free, if a later slot is in time.
- A move is only offered if it brings the delivery forward: a suggestion against the household's booking, an emergency slot against its ordinary suggestion or else its booking, and a helper's slot against the fallback. So when dealers work weekdays only, Saturday, Sunday and the Monday after are no sooner than each other. This doesn't limit what a worker may book, or which trade may be confirmed.
- If no open slot is in time, the soonest is still suggested, along with an emergency slot if there's one that brings fuel sooner and the last useful date is less than a week away.
- The phone list has each household that's booked for after its last useful date, unless it's coming today. It shares the suggestions with the waiting list, by the same ranking.
- A household that can't come sooner stays on the phone list, but gets no suggestion until it's phoned again or its case changes. That answer is also set aside while the weather, the delivery time or "Dealers work weekdays only" makes its last useful date earlier than it was at the call, or if the call was saved without that date.
- Recording a call on the phone list is refused if the booking or the last useful date has changed since the worker saw it. They can then try again.
- A listed household's *fallback* is its ordinary suggestion or, with none, its booking on the phone list, unless that's an emergency slot. If the fallback is after its last useful date, it's offered a trade: it takes a *helper's* slot, and the helper moves to the fallback. Trades don't affect the ranking or the suggestions, and an offer reserves nothing.
- A household that's booked late in an emergency slot is offered a trade if it has an ordinary suggestion that's late too. The helper gets that suggestion, and the emergency slot is freed and stays held.
- A household on the phone list that can't come sooner is offered no trade. As with suggestions, that answer stops counting if its booking lapses.
- A helper is booked in an ordinary slot that's at least 30 minutes ahead, on an earlier day than the fallback, and its last useful date is at least two days after the fallback. It has a phone, isn't at risk, and hasn't helped before. It hasn't said "Can't come later" since its booking last changed, and has no "No answer" or "Left a message" from today, whether that call was about a trade or about coming sooner.
- Households choose helpers in order of rank, across both lists. Each prefers the helpers whose slot is in time for it or, with none, those on the earliest day. Of those, it takes the one whose fuel lasts longest, and then the highest case number.
- A household's row and its case's screen show its trade, and whether that's in time. They list its suggestions and its trade soonest first, and the trade comes first if two start together. An open trade has both names and phones, both old and new times, and the helper's days to spare. It stays as it was when it was opened, even if the list changes or the household leaves it.
- Confirming a trade moves both households, and adds a line to each history with the old and new times and the other's case number. A slot that the household had, and the helper doesn't take, is given up as in any move.
- Confirming is refused whole, saying why, if either case is closed, either booking has changed since the worker saw it, the fallback has been taken, held or removed, or the helper may no longer help. Otherwise it's saved, even if the list would by now offer another trade, or none. A booking that has gone back to what the worker saw counts as unchanged.
- A call to a helper is recorded from the open trade, and goes in the helper's history. It's refused if the helper's booking has changed since the worker saw it. It never counts as "Can't come sooner", and isn't shown on the phone list. Like any call, it ends an earlier "Can't come sooner".
- Closing a case frees its slot, unless that's over or the interview took place in it. A reopened case keeps its number, and so its place in a tie.
- Closed cases are kept, with no time limit.
- A new reading on a closed case is refused, saying to reopen it. If a colleague closes the case while the form is open, what was typed stays on the screen.
- Reopening always takes a reading, under the usual limits. The two are saved together or not at all, and the history gives the reading. Its form starts with the old fuel and daily use, today's date and no amount left.
- Closing or reopening a case is refused if anything was added to its history since the worker saw it. They can then try again.
- No screen's title or address names a household, since a shared computer's history would keep it.
- What's typed about a household isn't kept on the device, within the limits in README.md. So a reload loses a form that hasn't been saved, without asking.
- Back and Forward return to intake as it was last left in that tab, until its case is opened, the page is reloaded or the worker signs out. "New case" always starts an empty form, which then takes its place.
- An invitation belongs to whoever sent it last, even if the invitee has since asked for a new link. Disabling a supervisor, or making them a worker, withdraws all of theirs that haven't been accepted, and restoring the person brings none back.
