# Reviews

## 2027-01-08, at 9cc252c
Three bugs, all in what's only tested. No proved rule was seen to fail.

### What was tried
- **The built server:** visitors, a worker on the supervisor's routes, a disabled supervisor, invitations that were resent or disabled, two supervisors demoting each other at once, and a repeated request. Eight callers raced for slots while it was killed, and every booking that it had confirmed was there afterward. It refuses to start on a data file that's cut short, and a second server waits for the first one's folder.
- **Input:** every time zone, dates at the calendar's ends, amounts such as `1,200` and `1/4`, and many spellings of phones and names.
- **Size:** with 5,000 cases and 64,800 slots, the lists took 0.5 s. The slowest call was opening all of those slots again, which took 10 s to refuse.
- **The page, in scenes:** screens left open overnight, colleagues' changes under an open dialog, double presses, lost and late requests, a session that ends, and Back. Intake was also driven in Chromium.

### Bugs
**1. Some phones with two numbers, or an extension, give a household a second open case and dial a wrong number.**
- *Input:* open a case for Ames with the phone `207-555-0101 & 207-555-0199` and no address. Then open another for Ames with `207-555-0101`.
- *Right answer:* intake warns of the phone, and refuses the second case. The first case's link dials 2075550101. NOTES.md says that a phone is the same "whatever its punctuation or extension", and "If it lists two numbers, either matches, and its link dials the first."
- *What it did:* there was no warning, and case 2 was opened, so Ames is on the waiting list twice. The first case's link is `tel:20755501012075550199`.
- The same happens with a space, ` - ` or ` | ` between the numbers, and with `207-555-0101 *12`, which dials 207555010112. `555-0101 x12, 555-0199` doesn't match `207-555-0199` either, at intake or in a search.

**2. Once the gauge has been used, a look at another case empties the intake form.**
- *Input:* Ames has an open case with the phone 555-0100. At intake, type Bell, 555-0100, 4 Elm St and a daily use of 5, tick "elderly, very young or ill", and press the gauge's ¼. Follow the link in "Ames already has an open case with this phone number", and go Back.
- *Right answer:* the form is as it was. It is when 68.75 is typed in place of pressing ¼, and src/cases.tests expects that ("intake is as it was after a look at a neighbor's case"). NOTES.md only allows for losing a form on a reload.
- *What it did:* all that was entered is gone, with the caller still on the phone. A notice quotes the typed text, "Bell 555-0100 4 Elm St 5", without the fuel left or the risk. This was seen in a scene and in Chromium.
- Typing a daily use and then choosing Coal, before following the link, empties it too.

**3. A search doesn't find a phone that's typed with an extension.**
- *Input:* Ames's phone is `207-555-0101 ext. 12`. Search for `207-555-0101 x12`, on the waiting list or under Cases.
- *Right answer:* Ames. NOTES.md says that a phone is the same "in a search, whatever its punctuation or extension", and intake does take these two as the same.
- *What it did:* both screens found nobody. With the phone saved as `207-555-0101`, Cases also finds nobody for `207-555-0101 x12`, `207-555-0101 #12` or `207-555-0101,`.

### For the owner to decide
README.md or NOTES.md allows each of these, and each could hurt someone. All were tried. Households burn 5 gallons a day from Monday, March 1.
- **A cold spell can't be entered once it has passed.** If nobody set the weekend's cold in advance, it's refused on Monday. Every household with an earlier reading then seems to have more fuel than it does, until it gives a new one.
- **A household that's already too late can take another's last slot in time.** The only slot is on March 2, and is in time for Ames, who has 15 gallons. When Cole calls with 5, it's suggested to him, 2 days late, and Ames's row says "No slot is free".
- **A household that misses its interview is on neither list until midnight,** unless someone presses "Didn't come". Ames has 10 gallons, so March 1 is her last useful date, and she misses 9 AM. At 1 PM nothing asks anyone to phone her, though 3 PM is free.
- **With weekdays only, a weekend slot can be spent for nothing.** This is the open question in NOTES.md. Gray has 35 gallons and is booked on Monday, March 8. She's suggested an emergency slot on Saturday, March 6, or a trade that uses up a helper, and her fuel comes on Wednesday either way.
- **With weekdays only, a helper's "2 days to spare" can be none.** Ames has 45 gallons, so her last useful date is Monday, March 8. A trade moves her to Saturday, March 6, which counts as that Monday. One day at 10% extra then puts her on the phone list.
- **A worker can redirect an emergency slot just before it's given.** While the supervisor's "Book Ames…?" is open, a worker changes that case's name and phone to Zed's. Zed gets the slot, and the supervisor is told "Ames is booked".
- **A small difference in spelling gets a household a second case.** With the same phone, O'Brien and O’Brien, or José Núñez and Jose Nunez, are two households, though a search takes each pair as the same. With no phone, so are "12 Elm St." and "12 Elm St".
- **A change of time zone reopens yesterday.** At 1 AM, a supervisor chose Honolulu, cleared yesterday's cold and went back to New York. A last useful date moved from March 6 to March 7.
- **A reload empties an unsaved intake form,** without asking.

## 2027-01-08, at c9c467c
A second look at the same code, where the review above didn't look. Two more bugs, both in what's only tested. No proved rule was seen to fail.

### What was tried
- **The built program in Chromium:** printing a day of 216 slots, a phone's width, searching from a later page, ten tabs at once, browsers in four other languages and zones, a 50-second outage during intake, Back after a sign-out, and a session that ends under an open trade. Then the browser's own files were searched for what had been typed.
- **Upgrades:** data from 570f934 and 7bc723c, with their pages still open. Cases, bookings, histories and invitations were kept. An old Settings form couldn't turn weekdays off, and the old servers refused the new data.
- **Accounts:** inviting an address that's in use, withdrawing an accepted invitation, and restarting with ADMIN_EMAIL set to a disabled, an invited, a worker's and a new address.
- **Size:** 2,000 trades offered at once, with 32,000 slots and 3,000 notes on one case. The lists took 0.4 s, and 3 s for twenty callers at once.
- **Time, in scenes:** screens left open as a slot begins, and cases a year later.
- **Not tried:** out/backup and a restore, since `stet deploy docker` needs a tool that isn't installed here.

### Bugs
**1. A search under Cases, and a note, stay on a shared computer after signing out.**
- *Input:* in Chromium 156 with a new profile, sign in and type `Zorblatt 207-555-0101` in the search under Cases. Sign out, and quit the browser. In another run, type `Son is on oxygen` as a case's note and wait six seconds. Then go to Waiting, sign out and quit.
- *Right answer:* neither text is in the profile. NOTES.md says "What's typed isn't kept on the device", and README.md says that typing in a screen "leaves no household's details in the browser".
- *What it did:* the name and phone were saved, unencrypted, in the `autofill` table of the profile's `Default/Web Data`, and in `Default/Sessions/`. The note was in `Default/Sessions/`, whether or not "Add note" had been pressed. Reading them takes the computer's files, but no account in the app. They weren't seen to come back on a screen.
- Intake, "Edit details" and the waiting list's search left no name, phone or address. The test in src/access.tests passes, since it sees only the page's title, address and storage.

**2. A digit before a phone number becomes part of it, so the link dials a wrong number and the household can get a second case.** This is close to the first bug of the review above, but needs no second number or extension.
- *Input:* open a case with the phone `Apt 2: 555-0101` and no address. Then open another with the same name and `207-555-0101`.
- *Right answer:* the link dials 5550101, and the second case is refused, as it is for a plain `555-0101`. NOTES.md says that a phone is the same "with or without its area code". Refusing that phone at intake would also do.
- *What it did:* the link is `tel:25550101`, and the second case was opened. `(9-5) 555-0101` does the same, with `tel:955550101`. `after 5, 207-555-0101` is matched, but dials 52075550101.
- The link also drops a leading +, so `+52 55 1234 5678` is `tel:525512345678`, which isn't an international call.

### For the owner to decide
Nothing in README.md or NOTES.md rules these out, and each could hurt someone. All were tried. Households burn 5 gallons a day.
- **A new reading forgets the tank's size.** At intake, a 100-gallon tank at ½ gives 50 gallons. In "New reading" the size is back at 275, though the fuel and daily use are remembered, so the same ½ saves 137.5. The last useful date moved 17 days later. The old size is shown nowhere.
- **An older reading replaces a newer one, with no warning.** A household has 10 gallons today, and needs an interview today. Entering 200 gallons for two weeks ago moves its last useful date 24 days later.
- **Closing a case asks nothing, though canceling an interview does.** A slip to "Withdrew" in the menu frees the household's slot, which is at once suggested to the next. "Interviewed" in the book also takes one press, beside "Didn't come". Either takes the household off every list, and reopening needs a new reading.
- **Quitting the browser doesn't sign anyone out.** Whoever opened it next was still the supervisor. A session lasts 30 days, even if it's idle.
- **A click beside "New fuel reading" discards what was typed,** without asking. The old reading stays.
- **Dates have no year,** though closed cases are kept for good. On March 1, 2028, a case from the winter before reads "50 gal on Mar 1", and its history says "Mon, Mar 1". Only a badge on the last useful date shows how old it is.
