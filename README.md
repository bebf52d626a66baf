# Heating Aid Appointments

An appointment book for a winter assistance office. Intake workers enter each caller's fuel, and the supervisor opens interview slots and says how much extra each cold day will burn. The app works out each household's last useful interview date, ranks those who are waiting, suggests a slot for each, and lists the booked households to phone about coming sooner. When no free slot is in time, it offers a trade with a household that has fuel to spare, and moves both at once. NOTES.md has the rules.

    ADMIN_EMAIL=you@example.com ADMIN_PASSWORD=choose-a-long-one stet run --watch

Open http://127.0.0.1:8081 and sign in as that supervisor. Under Settings, check the time zone, the delivery time and whether dealers work weekdays only. Then open slots under Interviews, and invite workers under People. `stet run` prints the invitations that it would mail. It and `stet test` need Node 22.15 or later.

A household can't have two open cases, and is known by its name along with its phone or its address. Without a matching phone, a household whose address is blank or spelled differently isn't recognized.

Disabling a supervisor, or making them a worker, withdraws their invitations that haven't been accepted. Invitations from an earlier release, which didn't save who sent them, stay. Withdraw those by hand, under People.

## What's proved and what's tested
These are about what the server's queries return, whatever is saved.

| Proved | Only tested |
|-|-|
| The dates on a case, on both lists and at intake follow from the reading and the saved weather and delivery time. The run-out date is the first day that the fuel can't last through, up to 365 days from the reading, and the last useful date is the last day on which an interview brings fuel by then. | That a case is shown with the right household's name, phone and risk. |
| With "Dealers work weekdays only" off, the last useful date is the days for delivery before the run-out date. With it on, only Monday to Friday count, a weekend interview counts as Monday's, and neither the last useful date nor a delivery falls on a weekend. Turning it on leaves the run-out date alone, and never makes the last useful date later. | That it's off in a new office, and that changing it moves no booking. |
| Either way, saved weather that's at least as cold on every day never gives a later last useful date, and a household that's interviewed by that date has fuel until the day of its delivery, if the forecast is right. | |
| An open case is counted as booked just when it has a slot in the book today or later. Every other open case has one row on the waiting list, and nothing else does. | Working out the office's date and time. The book's pages, and the search of all cases. |
| The phone list has one row for each open case whose slot is after both today and its last useful date, and no others. The menu counts both lists rightly. A row only says "Can't come sooner" if its last useful date is no earlier than its call's. | Recording a call with the date that the worker saw, and finding the last one. |
| Both lists are numbered from 1, by the day that fuel runs out, then by risk, and then by who called first. | |
| Each suggestion on the lists is free in the book, and goes to one household. The ordinary one is never held, and the emergency one always is. | Who gets an emergency suggestion, and that a case's screen has the same suggestions as its row. |
| Every free slot from today on that isn't over is found, and no ordinary one that's in time for a listed household, and 30 minutes ahead, is left spare or suggested to someone less urgent while that household is left late. This leaves out a booked household that can't come sooner. | Which of several slots is picked, and what's suggested if none is in time. That a household's suggestions and trade are listed soonest first. |
| No helper or slot is in two of the lists' trades. Each trade's fallback is too late for its household, and is that household's ordinary suggestion or, with none, its own ordinary slot. The helper has an ordinary slot on an earlier day, at least 30 minutes ahead, would have two days to spare, and has no saved trade as a helper. | That a trade is offered whenever it should be, and which helper is picked. That nobody is asked who has no phone, is at risk, has declined or didn't answer today, and that a household that can't come sooner gets no trade. That a case's screen has the same trade as its row. |

These are about changes. "No change" covers every route, even one that's added later.

| Proved | Only tested |
|-|-|
| A booking is accepted just when the case is open, the worker has seen its present booking, and the slot is free, isn't over, and isn't held unless a supervisor gives it. The household then has that slot and no other. | That a worker who loses a race is told. |
| Canceling is accepted just when the case is open and has the booking that the worker saw, and so is marking it as missed, once it has begun. Closing is accepted just when the case is open and the worker's screen had counted all of its history. It doesn't alter the reading. Reopening needs that count too, and a reading from today or the 60 days before, which the case then has. | That other valid changes are accepted, including reopening, and that a household's second open case is refused. |
| A trade is accepted just when its two cases are open and have the bookings that the worker saw, the fallback is an ordinary slot that's free or the household's own, and the helper may help. It changes nothing, or leaves the household with just the helper's slot, the helper with just the fallback and two days to spare, and every other household's slots alone. | Finding a helper's "Can't come later" and today's unanswered calls in its history, and recording them. What a refusal says, and that an open trade stays as it was. |
| No change saves a trade unless it books both households in ordinary slots and moves nobody else. None alters or removes a saved trade, so a case helps once at most. | |
| No change moves or removes a household's slot. Apart from a trade, none passes it straight to another, or books one household while ending another's booking. Booking, canceling, marking as missed and closing leave every other household's slots alone. | |
| No change marks an interview as attended or missed unless it was booked and has begun, alters it afterward, or books or frees a slot that's over. | Whether closing a case marks its slot as attended or missed, or frees it. |
| Only a supervisor opens, holds, releases or removes a slot, gives an emergency one to a case, renames that case's household while it's booked there and the slot isn't over, or changes the weather or the settings, including whether dealers work weekdays only. | That a worker can still change that household's other details. Signing in, and giving out roles. |
| A reading and a spell of weather are saved as they were entered, and no change alters a past day's weather. | That households, slots and settings are saved as they were entered. |
| No change deletes a case or its household, or alters or removes a line of its history. Each change to a case, its household or its slot adds a line. | What the lines say, such as the details that an edit replaced. |
| No change gives a closed case a booking, or closes one and leaves it booked. | |
| No change alters a case's reading and leaves it closed, so that household is then booked or on the waiting list. | That a refused form keeps what was typed. |

The proofs take Stet's store on trust, and say nothing of a request that panics. They stop at each query's result, so nothing about the page is proved.

Four rules are checked on every change, and aren't proved of every route: slots at one desk don't overlap, a case has at most one booking, only a supervisor sets someone else's name, and an open invitation's saved sender is an enabled supervisor. That the sender is saved, and that a withdrawn link stops working, are only tested.

That visitors and former workers learn nothing of the cases is tested, and so is that workers can't learn each other's email addresses, and that looking at a screen or typing in it leaves no household's details in the browser. The compiler checks that households and histories are only opened by one function that takes a signed-in user, and by the store's rules, which show nobody anything.

src/any_week.tests compares the server with a plain model of NOTES.md, through generated weeks of bookings, trades, readings, edits, calls, weather, settings and restarts. None of those weeks crosses a change to or from daylight saving time, though one scene in src/office.tests crosses the one in March.

    stet prove --thorough
    stet test --thorough --scripts   # also runs the built server with 1,500 open cases

## The code
- src/ is the server. Start with state.stet for the data and its rules, and then outlook.stet, ranking.stet and matching.stet for the dates, the lists and the suggestions.
- delivery_time.stet counts the days for delivery, with or without weekends.
- trade_offers.stet finds the helpers, and trades.stet confirms a trade.
- saved_dates.stet, board_rules.stet and trade_rules.stet define what the dates, the lists and the trades have to be. Only claims use them.
- site/ is the page, and share/ has what both sides use.
- Run `stet accept` after changing a saved type, and commit saved/.

The page uses Stet's look, data tables, icons, dialogs, toasts, tabs, menus, tooltips and combobox. It leaves out extra/sortable because fuel decides the order and nobody should drag it, extra/panes because no screen needs resizing, and shortcuts because every screen is one click away. The waiting list has its own search box, since the table's only finds a phone as it was punctuated. The weather's calendar and the strip of fuel days are drawn by hand, since there's no part for charts.

## Putting it online
Stet's pages are experimental, and `stet doc KNOWN.pages` lists their known bugs.

For a hosting service, run `stet release --verify --target x86_64-linux-gnu` and then `stet deploy docker`, which adds a Dockerfile and out/backup. Ship everything in out/, and give it these settings. `stet doc DEPLOY BACKUPS` has the rest.
- HOST=0.0.0.0 serves other machines, and PORT is 8080 by default. HOSTS lists the names that people call it by, separated by commas, such as notes.example.com or a router's nas.lan or nas.fritz.box. The server refuses any other, apart from an address or a local name such as localhost.
- STET_BEHIND_PROXY=https says that a proxy in front of it handles TLS. With no proxy, as on a local network, set it to `none`. Passwords and cookies then travel unencrypted.
- DATA is the folder that it saves in, which has to be on a disk that lasts. It holds the households' details unencrypted. After the first start, set DATA_THERE=1, so that it won't start empty if that disk is missing. Back it up with `out/backup --from FOLDER --to NEW_FOLDER`, and never with cp.
- ADMIN_EMAIL and ADMIN_PASSWORD add the first supervisor. Use an address that's yours, since its mail can reset the password. Supervisors can demote or disable each other. If none can sign in, a new address adds another.
- SMTP is the mail relay's HOST:PORT, and SMTP_LOGIN is user:password@HOST if it needs a login. MAIL_FROM is the sender's address, and SITE_URL is where a mail's links lead.
