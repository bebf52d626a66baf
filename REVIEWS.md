# Reviews

## 2027-01-08, at 9cc252c
Three bugs, all in what's only tested. No proved rule was seen to fail.

### What was tried
- **The built server:** visitors, a worker on the supervisor's routes, a disabled supervisor, invitations that were resent or disabled, two supervisors demoting each other at once, and a repeated request. Eight callers raced for slots while it was killed, and every booking that it had confirmed was there afterward. It refuses to start on a data file that's cut short, and a second server waits for the first one's folder.
- **Input:** every time zone, dates at the calendar's ends, amounts such as `1,200` and `1/4`, and many spellings of phones and names.
- **Size:** with 5,000 cases and 64,800 slots, the lists took 0.5 s. The slowest call was opening all of those slots again, which took 10 s to refuse.
- **The page, in scenes:** screens left open overnight, colleagues' changes under an open dialog, double presses, lost and late requests, a session that ends, and Back. Intake was also driven in Chromium.

### Bugs
**1. Some phones with two numbers, or an extension, give a household a second open case and dial a wrong number.**
- *Input:* open a case for Ames with the phone `207-555-0101 & 207-555-0199` and no address. Then open another for Ames with `207-555-0101`.
- *Right answer:* intake warns of the phone, and refuses the second case. The first case's link dials 2075550101. NOTES.md says that a phone is the same "whatever its punctuation or extension", and "If it lists two numbers, either matches, and its link dials the first."
- *What it did:* there was no warning, and case 2 was opened, so Ames is on the waiting list twice. The first case's link is `tel:20755501012075550199`.
- The same happens with a space, ` - ` or ` | ` between the numbers, and with `207-555-0101 *12`, which dials 207555010112. `555-0101 x12, 555-0199` doesn't match `207-555-0199` either, at intake or in a search.

**2. Once the gauge has been used, a look at another case empties the intake form.**
- *Input:* Ames has an open case with the phone 555-0100. At intake, type Bell, 555-0100, 4 Elm St and a daily use of 5, tick "elderly, very young or ill", and press the gauge's ¼. Follow the link in "Ames already has an open case with this phone number", and go Back.
- *Right answer:* the form is as it was. It is when 68.75 is typed in place of pressing ¼, and src/cases.tests expects that ("intake is as it was after a look at a neighbor's case"). NOTES.md only allows for losing a form on a reload.
- *What it did:* all that was entered is gone, with the caller still on the phone. A notice quotes the typed text, "Bell 555-0100 4 Elm St 5", without the fuel left or the risk. This was seen in a scene and in Chromium.
- Typing a daily use and then choosing Coal, before following the link, empties it too.

**3. A search doesn't find a phone that's typed with an extension.**
- *Input:* Ames's phone is `207-555-0101 ext. 12`. Search for `207-555-0101 x12`, on the waiting list or under Cases.
- *Right answer:* Ames. NOTES.md says that a phone is the same "in a search, whatever its punctuation or extension", and intake does take these two as the same.
- *What it did:* both screens found nobody. With the phone saved as `207-555-0101`, Cases also finds nobody for `207-555-0101 x12`, `207-555-0101 #12` or `207-555-0101,`.

### For the owner to decide
README.md or NOTES.md allows each of these, and each could hurt someone. All were tried. Households burn 5 gallons a day from Monday, March 1.
- **A cold spell can't be entered once it has passed.** If nobody set the weekend's cold in advance, it's refused on Monday. Every household with an earlier reading then seems to have more fuel than it does, until it gives a new one.
- **A household that's already too late can take another's last slot in time.** The only slot is on March 2, and is in time for Ames, who has 15 gallons. When Cole calls with 5, it's suggested to him, 2 days late, and Ames's row says "No slot is free".
- **A household that misses its interview is on neither list until midnight,** unless someone presses "Didn't come". Ames has 10 gallons, so March 1 is her last useful date, and she misses 9 AM. At 1 PM nothing asks anyone to phone her, though 3 PM is free.
- **With weekdays only, a weekend slot can be spent for nothing.** This is the open question in NOTES.md. Gray has 35 gallons and is booked on Monday, March 8. She's suggested an emergency slot on Saturday, March 6, or a trade that uses up a helper, and her fuel comes on Wednesday either way.
- **With weekdays only, a helper's "2 days to spare" can be none.** Ames has 45 gallons, so her last useful date is Monday, March 8. A trade moves her to Saturday, March 6, which counts as that Monday. One day at 10% extra then puts her on the phone list.
- **A worker can redirect an emergency slot just before it's given.** While the supervisor's "Book Ames…?" is open, a worker changes that case's name and phone to Zed's. Zed gets the slot, and the supervisor is told "Ames is booked".
- **A small difference in spelling gets a household a second case.** With the same phone, O'Brien and O’Brien, or José Núñez and Jose Nunez, are two households, though a search takes each pair as the same. With no phone, so are "12 Elm St." and "12 Elm St".
- **A change of time zone reopens yesterday.** At 1 AM, a supervisor chose Honolulu, cleared yesterday's cold and went back to New York. A last useful date moved from March 6 to March 7.
- **A reload empties an unsaved intake form,** without asking.
