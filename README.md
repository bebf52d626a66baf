# Heating Aid Appointments

An appointment book for a winter assistance office. Intake workers enter each caller's fuel, and the supervisor opens interview slots and says how much extra each cold day will burn. The app works out each household's last useful interview date, ranks those who are waiting, suggests a slot for each, and lists the booked households to phone about coming sooner. When no free slot is in time, it offers a trade with a household that has fuel to spare, and moves both at once. NOTES.md has the rules.

    ADMIN_EMAIL=you@example.com ADMIN_PASSWORD=choose-a-long-one stet run --watch

Open http://127.0.0.1:8081 and sign in as that supervisor. Under Settings, check the time zone, the delivery time and whether dealers work weekdays only. Then open slots under Interviews, and invite workers under People. `stet run` prints the invitations that it would mail. It and `stet test` need Node 22.15 or later.

A household can't have two open cases, and is known by its name along with its phone or its address. Without a matching phone, a household whose address is blank or spelled differently isn't recognized.

Disabling a supervisor, or making them a worker, withdraws their invitations that haven't been accepted. Invitations from an earlier release, which didn't save who sent them, stay. Withdraw those by hand, under People.

## Writing a phone
A phone is a number, which may have an extension, and then any further numbers written the same way. Intake and "Edit details" refuse anything else, such as `Apt 2: 555-0101` or `555-0101 cell`. Put such words in the address or a note.

| Part | How it's written |
|-|-|
| A number | `555-0101`, `207-555-0101`, `1-207-555-0101` or `+1 207 555 0101`. Spaces, dashes, periods, slashes and parentheses may go between those groups of digits, but not inside one. |
| A number abroad | A `+` and 8 to 15 digits, as in `+52 55 1234 5678`, with any spaces, dashes and periods. The country's code or the area's may be in parentheses, but a `(0)` is refused. |
| An extension | `x`, `ext.`, `extension` or `#`, and then its digits. |
| Another number | After `or`, a comma, a semicolon or a slash. |

The link dials the first number, with its `+` and without its extension. The check for a second case and both searches go by the same numbers. The rule has these limits:
- A phone is up to 40 characters, or blank.
- It can't tell whether a number is real, and any three digits in an area code's place are taken for one. Numbers abroad have no one length, so an extension that has only a space or a dash before it is dialed as part of one.
- Two numbers match if one is the end of the other, so `555-0101` matches it in any area code.
- A phone from an earlier release that doesn't follow the rule is shown with no link, and doesn't count in the check for a second case. A search finds it only as it was written. Its case can be changed as usual, and the rule applies once that phone is edited.

## Shared computers
The page stores nothing that's typed about a household, and marks every such field so that the browser doesn't save it, whether for autofill or to restore a session. Chromium honors that mark. These are beyond the app's control:
- Another browser, or an extension such as a password manager, may ignore the mark.
- The browser or the computer may keep what's copied, printed, added to the spelling dictionary or dialed by a phone's link. Memory can also end up in a swap file or a crash report.
- The browser's history has the addresses that were visited, which include case numbers but no names.
- What a browser saved under an earlier release stays there. Clear its history and its autofill data once, on each shared computer.

## What's proved and what's tested
The proofs are about the server's answers and what it saves. They share these limits:
- Nothing about the page is proved, including how it reads a form and shows an answer.
- Working out the office's date and time is only tested. "Today", "past", "begun" and "over" all go by the time zone that's set at the time, so a supervisor who moves it west can make yesterday today again.
- That a case is shown with the right household's name, phone and risk is only tested.
- So is reading a phone, whether for its link, the check for a second case or a search.
- So is recording phone calls, and finding which of them still count, such as "Can't come sooner".
- The proofs take Stet's store on trust, and say nothing of a request that panics.

### Dates
| Proved | Only tested |
|-|-|
| The dates at intake, on a case and on both lists follow from the reading, the saved weather and the delivery time. | |
| The run-out date is the first day that the fuel can't last through, up to 365 days from the reading. The last useful date is the last day on which an interview brings fuel by then. | |
| Weather that's at least as cold on every day never gives a later last useful date. | |
| A household that's interviewed by its last useful date has fuel until the day of its delivery, if the reading, the weather and the delivery time are right. | |
| With "Dealers work weekdays only" off, the days for delivery are calendar days. With it on, only Monday to Friday count, a weekend interview counts as Monday's, and no last useful date or delivery falls on a weekend. | That it's off in a new office, and that changing it moves no booking. |
| Turning it on never changes a run-out date, or makes a last useful date later. | |

### Lists, suggestions and offered trades
| Proved | Only tested |
|-|-|
| Each open case is either booked for today or later, or has one row on the waiting list. Nothing else is on that list. | The appointment book's pages, and both searches. |
| The phone list has one row for each open case that's booked for after both today and its last useful date, and no others. The menu's counts of both lists are right. | |
| Both lists are ranked by the day that fuel runs out, then by risk, and then by who called first. | |
| "Can't come sooner" is set aside while the last useful date is earlier than it was at that call. | |
| Each slot that the lists suggest is free, and is suggested to one household. An ordinary suggestion is never a held slot, and an emergency one always is. | Who gets an emergency suggestion. That a case's screen has the same suggestions and trade as its row, and that they're listed soonest first. |
| If a free ordinary slot is in time for a listed household, and at least 30 minutes ahead, that household is suggested one in time, unless all such slots go to more urgent households. This leaves out a booked household that can't come sooner. | Which of several slots is picked, and what's suggested if none is in time. |
| Each slot that the lists offer a booked household, whether suggested or in a trade, brings its fuel on an earlier day than its booking does. So does an emergency slot than the ordinary suggestion beside it, and a trade than its fallback. | That a late slot is still offered whenever it does bring fuel sooner. |
| A trade is only offered to a household whose *fallback* is too late. That's its ordinary suggestion or, with none, the ordinary slot that it's booked in. | That a trade is offered whenever it should be, and never to a household that can't come sooner. |
| The *helper*, who would move to the fallback, has an ordinary slot on an earlier day and at least 30 minutes ahead. It would have two calendar days to spare, and hasn't helped before. No helper or slot is in two offered trades. | Which helper is picked. That none is offered who has no phone, is at risk, has declined or didn't answer today. |

### Changes
"No change" covers every route, even one that's added later.

| Proved | Only tested |
|-|-|
| A booking is accepted exactly when the case is open, its booking is still as the worker saw it, and the slot is free and isn't over. A held slot also takes a supervisor. The household then has that slot and no other. | That a worker who loses a race is told. |
| Canceling is accepted exactly when the case is open and has the booking that the worker saw. So is marking an interview as missed, once it has begun. | |
| Closing is accepted exactly when the case is open and nothing was added to its history since the worker saw it. It leaves the reading alone. | Whether closing marks the slot as attended or missed, or frees it. |
| Reopening is refused if anything was added to the history since the worker saw it. It takes a reading from today or the 60 days before, which the case then has. | That other valid changes are accepted, including reopening. That a household's second open case is refused, and so is a phone that doesn't follow the rule. |
| A trade is accepted exactly when both cases are open and booked as the worker saw them, the fallback is an ordinary slot that's free or the household's own, and the helper may still help. | What a refusal says, and that an open trade stays as it was. |
| A trade changes nothing, or gives the household the helper's slot, and the helper the fallback with two days to spare. | |
| No change saves a trade that uses an emergency slot or moves a third household. None alters or removes a saved trade, so a case helps once at most. | |
| No change removes a slot that a household has, or alters its time. Apart from a trade, none passes a slot straight to another household, or books one while ending another's booking. | |
| Booking, canceling, marking as missed and closing leave every other household's slots alone. | |
| No change marks an interview as attended or missed unless it was booked and has begun, and none alters it afterward. None books or frees a slot that's over. | |
| Only a supervisor opens, holds, releases or removes a slot, gives an emergency slot to a case, or changes the weather or any setting. | Signing in, and giving out roles. |
| Only a supervisor renames a household while it's booked in an emergency slot that isn't over. | That a worker can still change its other details. |
| Readings and weather are saved just as the server receives them, and no change alters a past day's weather. | That households, slots and settings are saved as they were entered. |
| Opening, a new reading and reopening keep the tank size that's sent with the reading or, with none, the one that the case had. Closing leaves it alone, and a case is shown with it. | That the page sends a size just when the amount came from the gauge, and starts the next form with it. |
| No change deletes a case or its household, or alters or removes a line of its history. Each change to a case, its household or its slot adds a line. | What the lines say, such as the details that an edit replaced. |
| No change leaves a closed case booked. | |
| No change alters a case's reading and leaves it closed, so that household is then booked or on the waiting list. | That a refused form keeps what was typed. |

### The rest
Four rules are checked on every change, and aren't proved of every route: slots at one desk don't overlap, a case has at most one booking, only a supervisor sets someone else's name, and an open invitation's saved sender is an enabled supervisor. That the sender is saved, and that a withdrawn link stops working, are only tested.

That visitors and former workers learn nothing of the cases is tested, and so is that workers can't learn each other's email addresses, and that looking at a screen or typing in it leaves no household's details in the page's storage or in Chromium's files. No other browser is tested. The compiler checks that households and histories are only opened by one function that takes a signed-in user, and by the store's rules, which show nobody anything.

src/any_week.tests compares the server with a plain model of NOTES.md, through generated weeks of bookings, trades, readings, edits, calls, weather, settings and restarts. None of those weeks crosses a change to or from daylight saving time, though one scene in src/office.tests crosses the one in March.

    stet prove --thorough
    stet test --thorough --scripts   # also runs the built server, with 1,500 open cases and in Chromium

## The code
- src/ is the server. Start with state.stet for the data and its rules, and then outlook.stet, ranking.stet and matching.stet for the dates, the lists and the suggestions.
- delivery_time.stet counts the days for delivery, with or without weekends.
- trade_offers.stet finds the helpers, and trades.stet confirms a trade.
- saved_dates.stet, board_rules.stet and trade_rules.stet define what the dates, the lists and the trades have to be. Only claims use them.
- site/ is the page, and share/ has what both sides use, such as the rule for phones in phones.stet.
- Run `stet accept` after changing a saved type, and commit saved/.

The page uses Stet's look, data tables, icons, dialogs, toasts, tabs, menus, tooltips and combobox. It leaves out extra/sortable because fuel decides the order and nobody should drag it, extra/panes because no screen needs resizing, and shortcuts because every screen is one click away. The waiting list has its own search box, since the table's only finds a phone as it was punctuated. The weather's calendar and the strip of fuel days are drawn by hand, since there's no part for charts.

## Putting it online
Stet's pages are experimental, and `stet doc KNOWN.pages` lists their known bugs.

For a hosting service, run `stet release --verify --target x86_64-linux-gnu` and then `stet deploy docker`, which adds a Dockerfile and out/backup. Ship everything in out/, and give it these settings. `stet doc DEPLOY BACKUPS` has the rest.
- HOST=0.0.0.0 serves other machines, and PORT is 8080 by default. HOSTS lists the names that people call it by, separated by commas, such as notes.example.com or a router's nas.lan or nas.fritz.box. The server refuses any other, apart from an address or a local name such as localhost.
- STET_BEHIND_PROXY=https says that a proxy in front of it handles TLS. With no proxy, as on a local network, set it to `none`. Passwords and cookies then travel unencrypted.
- DATA is the folder that it saves in, which has to be on a disk that lasts. It holds the households' details unencrypted. After the first start, set DATA_THERE=1, so that it won't start empty if that disk is missing. Back it up with `out/backup --from FOLDER --to NEW_FOLDER`, and never with cp.
- ADMIN_EMAIL and ADMIN_PASSWORD add the first supervisor. Use an address that's yours, since its mail can reset the password. Supervisors can demote or disable each other. If none can sign in, a new address adds another.
- SMTP is the mail relay's HOST:PORT, and SMTP_LOGIN is user:password@HOST if it needs a login. MAIL_FROM is the sender's address, and SITE_URL is where a mail's links lead.
