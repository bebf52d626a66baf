# Heating Aid Appointments

This is an appointment book for a winter assistance office, which interviews a household before it orders fuel for them. Some callers have only two days of fuel left, so the office can't see them in the order that they called.

Intake workers enter each caller's fuel and daily use, which opens a *case*. The supervisor opens interview slots, holds some for emergencies, and says how much extra fuel each cold day will burn. From those, the app works out the day that each household's fuel runs out, and its *last useful date*. That's the last day on which an interview leaves time for fuel to be delivered by then. A slot on or before that date is *in time*.

The *waiting list* ranks the households that have no interview, and suggests a slot for each. The *phone list* has those that are booked too late, so that a worker can ask them to come sooner. When no free slot is in time, the app offers a *trade* with a booked household that has fuel to spare, and moves both at once. NOTES.md has the rest of the rules.

## Book a first household
You need Stet, and Node 22.15 or later. Start the server from this folder:

    ADMIN_EMAIL=you@example.com ADMIN_PASSWORD=choose-a-long-one stet run --watch

A new office keeps New York's time, and allows 2 calendar days for delivery. The dates in parentheses are those that you'd see on Monday, March 1, 2027.

1. Open http://127.0.0.1:8081, and sign in with that email address and password. You're the supervisor.
2. Under Interviews, press "Open slots". Set both "First day" and "Last day" to tomorrow, tick "Include weekends", and press "Open them". That opens 6 slots from 9:00 AM, and holds the last one for emergencies.
3. Under Waiting, press "New case". Enter the name `Ames`, the phone `555-0100`, `20` gallons left and a daily use of `5`. The form shows that her fuel runs out in four days (Fri, Mar 5), and that her last useful date is in two (Wed, Mar 3).
4. Press "Open the case". Her screen suggests tomorrow at 9:00 AM (Tue, Mar 2), and says that it's in time.
5. Press "Book" and then "Book it". She's now in tomorrow's page under Interviews, and nobody is waiting.

To see what the cold does, go to Weather and set `100`% extra from today through tomorrow. Her fuel now runs out in two days (Wed, Mar 3), her last useful date is today (Mon, Mar 1), and she appears under "To phone".

## Setting up an office
Under Settings, check the time zone, the days for delivery and whether dealers work weekdays only. Then invite workers under People. `stet run` prints the invitations that it would mail. Disabling a supervisor, or making them a worker, withdraws their invitations that haven't been accepted.

A household can't have two open cases, and is known by its name along with its phone or its address. Without a matching phone, a household whose address is blank or spelled differently isn't recognized.

## Writing a phone
A phone is a number, which may have an extension, and then any further numbers written the same way. Intake and "Edit details" refuse anything else, such as `Apt 2: 555-0101` or `555-0101 cell`. Put such words in the address or a note.

| Part | How it's written |
|-|-|
| A number | `555-0101`, `207-555-0101`, `1-207-555-0101` or `+1 207 555 0101`. Spaces, dashes, periods, slashes and parentheses may go between those groups of digits, but not inside one. |
| A number abroad | A `+` and 8 to 15 digits, as in `+52 55 1234 5678`, with any spaces, dashes and periods. The country's code or the area's may be in parentheses, but a `(0)` is refused. |
| An extension | `x`, `ext.`, `extension` or `#`, and then its digits. |
| Another number | After `or`, a comma, a semicolon or a slash. |

The link dials the first number, with its `+` and without its extension. The check for a second case and both searches go by the same numbers. The rule has these limits:
- A phone is up to 40 characters, or blank.
- It can't tell whether a number is real, and any three digits in an area code's place are taken for one. Numbers abroad have no one length, so an extension that has only a space or a dash before it is dialed as part of one.
- Two numbers match if one is the end of the other, so `555-0101` matches it in any area code.

## Shared computers
The page stores nothing that's typed about a household, and marks every such field so that the browser doesn't save it, whether for autofill or to restore a session. Chromium honors that mark. These are beyond the app's control:
- Another browser, or an extension such as a password manager, may ignore the mark.
- The browser or the computer may keep what's copied, printed, added to the spelling dictionary or dialed by a phone's link. Memory can also end up in a swap file or a crash report.
- The browser's history has the addresses that were visited, which include case numbers but no names.

## What's proved and what's tested
A *proof* covers every input, and a test only covers those that it tries. The promises in SPEC.md are all proved:
- **Colder weather never makes a last useful date later.** That holds for any weather that's at least as cold on every day.
- **Every open case appears exactly once.** It's either booked for today or later, or has one row on the waiting list, and nothing else is on that list.
- **Two workers can never give away the same slot.** A booking is only accepted for a free slot, and only a trade passes one straight to another household. That the worker who loses a race is told is only tested.
- **Only a supervisor releases an emergency slot,** or gives one to a household. Signing in and giving out roles are only tested.

The proofs are about the server's answers and what it saves. Those above and below all share these limits:
- Nothing about the page is proved, including how it reads a form and shows an answer.
- Working out the office's date and time is only tested. "Today", "past", "begun" and "over" all go by the time zone that's set at the time, so a supervisor who moves it west can make yesterday today again.
- That a case is shown with the right household's name, phone and risk is only tested.
- So is reading a phone, whether for its link, the check for a second case or a search.
- So is recording phone calls, and finding which of them still count, such as "Can't come sooner".
- The proofs take Stet's store on trust, and say nothing of a request that panics.

### Dates
It's proved that the dates at intake, on a case and on both lists follow from the reading, the saved weather and the delivery time. The run-out date is the first day that the fuel can't last through, up to 365 days from the reading. A household that's interviewed by its last useful date has fuel until the day of its delivery, if the reading, the weather and the delivery time are right.

It's also proved that the days for delivery are calendar days while "Dealers work weekdays only" is off. While it's on, only Monday to Friday count, a weekend interview counts as Monday's, and no last useful date or delivery falls on a weekend. Turning it on never changes a run-out date, or makes a last useful date later.

Only tests show that this setting is off in a new office, and that changing it moves no booking.

### The lists
It's proved that the phone list has one row for each open case that's booked for after both today and its last useful date, and no others. Both lists are ranked by the day that fuel runs out, then by risk, and then by who called first. A household is *at risk* if someone there is elderly, very young or ill. The menu's counts of both are right. "Can't come sooner" is set aside while the last useful date is earlier than it was at that call.

The appointment book's pages and both searches are only tested.

### Suggestions and offered trades
An *ordinary* slot is one that isn't held for emergencies. A household's *fallback* is its ordinary suggestion or, with none, the ordinary slot that it's booked in. In a trade it takes the slot of a *helper*, who moves to that fallback. These are proved:
- Each slot that the lists suggest is free, and is suggested to one household. An ordinary suggestion is never a held slot, and an emergency one always is.
- If a free ordinary slot is in time for a listed household, and at least 30 minutes ahead, that household is suggested one in time, unless all such slots go to more urgent households. This leaves out a booked household that can't come sooner.
- Each slot that the lists offer a booked household, whether suggested or in a trade, brings its fuel on an earlier day than its booking does. An emergency slot also brings fuel sooner than the ordinary suggestion beside it, and a trade brings it sooner than its fallback.
- A trade is only offered to a household whose fallback is too late. Its helper has an ordinary slot on an earlier day and at least 30 minutes ahead, would have two calendar days to spare, and hasn't helped before. No helper or slot is in two offered trades.

It's only tested which of several slots or helpers is picked, who gets an emergency suggestion, and what's suggested if no slot is in time. Only tests show that a late slot is still offered whenever it brings fuel sooner, and that a trade is offered whenever it should be and never to a household that can't come sooner. The same goes for leaving out a helper who has no phone, is at risk, has declined or didn't answer today. It's also only tested that a case's screen has the same suggestions and trade as its row, and that they're listed soonest first.

### Bookings and trades
Here and below, "no change" covers every route, even one that's added later. These are proved:
- A booking is accepted exactly when the case is open, its booking is still as the worker saw it, and the slot is free and isn't over. A held slot also takes a supervisor. The household then has that slot and no other.
- Canceling is accepted exactly when the case is open and has the booking that the worker saw. So is marking an interview as missed, once it has begun.
- Booking, canceling, marking as missed and closing leave every other household's slots alone.
- A trade is accepted exactly when both cases are open and booked as the worker saw them, the fallback is an ordinary slot that's free or the household's own, and the helper may still help. It changes nothing, or gives the household the helper's slot, and the helper the fallback with two days to spare.
- No change saves a trade that uses an emergency slot or moves a third household. None alters or removes a saved trade, so a case helps once at most.
- No change removes a slot that a household has, or alters its time. Apart from a trade, none books one while ending another's booking. None books or frees a slot that's over.
- No change marks an interview as attended or missed unless it was booked and has begun, and none alters it afterward.

What a refusal says is only tested, and so is that a trade stays as it was while a worker has it open.

### Cases, readings and settings
These are proved:
- Closing is accepted exactly when the case is open and nothing was added to its history since the worker saw it. It leaves the reading and the tank size alone. No change leaves a closed case booked.
- Reopening is refused if anything was added to the history since the worker saw it. It takes a reading from today or the 60 days before, which the case then has. No change alters a case's reading and leaves it closed, so that household is then booked or on the waiting list.
- Readings and weather are saved just as the server receives them, and no change alters a past day's weather.
- Opening, a new reading and reopening keep the tank size that's sent with the reading or, with none, the one that the case had. A case is shown with that size.
- No change deletes a case or its household, or alters or removes a line of its history. Each change to a case, its household or its slot adds a line.
- Only a supervisor opens, holds or removes a slot, changes the weather or any setting, or renames a household while it's booked in an emergency slot that isn't over.

Only tests show whether closing marks the slot as attended or missed, or frees it, and what the history's lines say, such as the details that an edit replaced. It's only tested that other valid changes are accepted, including reopening and a worker's edit to the other details of a household in an emergency slot, and that households, slots and settings are saved as they were entered. The same goes for refusing a household's second open case, or a phone that doesn't follow the rule. In the page, tests show that a refused form keeps what was typed, that a tank size is sent just when the amount came from the gauge, and that the next form starts with it.

### The rest
Four rules are checked on every change, and aren't proved of every route: slots at one desk don't overlap, a case has at most one booking, only a supervisor sets someone else's name, and an open invitation's saved sender is an enabled supervisor. That the sender is saved, and that a withdrawn link stops working, are only tested.

That visitors and former workers learn nothing of the cases is tested, and so is that workers can't learn each other's email addresses, and that looking at a screen or typing in it leaves no household's details in the page's storage or in Chromium's files. No other browser is tested. The compiler checks that households and histories are only opened by one function that takes a signed-in user, and by the store's rules, which show nobody anything.

src/any_week.tests compares the server with a plain model of the rules, through generated weeks of bookings, trades, readings, edits, calls, weather, settings and restarts. None of those weeks crosses a change to or from daylight saving time, though one scene in src/office.tests crosses the one in March.

    stet prove --thorough
    stet test --thorough --scripts   # also runs the built server, with 1,500 open cases and in Chromium

## The code
- src/ is the server. Start with state.stet for the data and its rules, and then outlook.stet and ranking.stet for the dates and the lists. delivery_time.stet counts the days for delivery, with or without weekends.
- board.stet puts the lists together, and offers.stet plans what each household is offered. matching.stet shares out the slots for that, and trade_offers.stet finds the helpers. trades.stet confirms a trade.
- saved_dates.stet, board_rules.stet and trade_rules.stet define what the dates, the lists and the trades have to be, and board_lemmas.stet has the steps that prove the last two. Only claims use these files.
- site/ is the page, and share/ has what both sides use, such as the rule for phones in phones.stet and the search in search.stet.
- Each .tests file in src/ is named for its subject, and helpers.tests has what they share.
- Run `stet accept` after changing a saved type, and commit saved/.

The page uses Stet's look, data tables, icons, dialogs, toasts, tabs, menus, tooltips and combobox. It leaves out extra/sortable because fuel decides the order and nobody should drag it, extra/panes because no screen needs resizing, and shortcuts because every screen is one click away. The waiting list has its own search box, since the table's only finds a phone as it was punctuated. The weather's calendar and the strip of fuel days are drawn by hand, since there's no part for charts.

## Putting it online
Stet's pages are experimental, and have been tried mostly in Chromium.

For a hosting service, run `stet release --verify --target x86_64-linux-gnu` and then `stet deploy docker`, which adds a Dockerfile and out/backup. Ship everything in out/, and give it these settings:
- HOST=0.0.0.0 serves other machines, and PORT is 8080 by default. HOSTS lists the names that people call it by, separated by commas, such as notes.example.com or a router's nas.lan or nas.fritz.box. The server refuses any other, apart from an address or a local name such as localhost.
- STET_BEHIND_PROXY=https says that a proxy in front of it handles TLS. With no proxy, as on a local network, set it to `none`. Passwords and cookies then travel unencrypted.
- DATA is the folder that it saves in, which has to be on a disk that lasts. It holds the households' details unencrypted. After the first start, set DATA_THERE=1, so that it won't start empty if that disk is missing. Back it up with `out/backup --from FOLDER --to NEW_FOLDER`, and never with cp.
- ADMIN_EMAIL and ADMIN_PASSWORD add the first supervisor. Use an address that's yours, since its mail can reset the password. Supervisors can demote or disable each other. If none can sign in, a new address adds another.
- SMTP is the mail relay's HOST:PORT, and SMTP_LOGIN is user:password@HOST if it needs a login. MAIL_FROM is the sender's address, and SITE_URL is where a mail's links lead.

## Upgrading from an earlier release
**Take a backup before you upgrade,** with `out/backup` as above. A new release opens older data, but an older release refuses newer data once that holds anything that it doesn't know, such as a tank size. To go back you'd then need the backup, and would lose what was saved after it.

An earlier release may have left these behind:
- An invitation that was saved without its sender isn't withdrawn when that supervisor is disabled or made a worker. Withdraw it by hand, under People.
- A phone that doesn't follow the rule is shown with no link, and doesn't count in the check for a second case. A search finds it only as it was written. Its case can be changed as usual, and the rule applies once that phone is edited.
- What a browser saved about households stays there. Clear its history and its autofill data once, on each shared computer.
