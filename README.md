# Heating Aid Appointments

An appointment book for a winter assistance office. Intake workers enter each caller's fuel, and the supervisor opens interview slots and says how much extra each cold day will burn. The app works out each household's last useful interview date, ranks those who are waiting, suggests a slot for each, and lists the booked households to phone about coming sooner. NOTES.md has the rules.

    ADMIN_EMAIL=you@example.com ADMIN_PASSWORD=choose-a-long-one stet run --watch

Open http://127.0.0.1:8081 and sign in as that supervisor. Check the time zone and the delivery time under Settings, open slots under Interviews, and invite workers under People. `stet run` prints the invitations that it would mail. It and `stet test` need Node 22.15 or later.

## What's proved and what's tested
| Proved | Only tested |
|-|-|
| Weather that's at least as cold on every day never gives a later last useful date. | Passing the saved weather and delivery time to that calculation. |
| The run-out date is the first day that the fuel can't last through, up to 365 days from the reading. The last useful date is the delivery time before it. | The same. |
| The waiting and booked lists together hold each saved open case exactly once. Nobody waits behind a household whose fuel lasts longer. | Finding each case's booking, breaking ties, and drawing the lists and the book. |
| A booked household is on the phone list just when its interview is after both today and its last useful date. | Recording calls, and what they change. |
| Sharing out a set of slots never gives one to two households, or leaves a household late while a slot that would do is spare or goes to someone further down. | Which slots and households go in, their order, and which of several slots is picked. |
| No change passes a household's slot straight to another, moves it or removes it. | That booking works at all, and that a worker who loses a race is told. |
| Only a supervisor opens, holds, releases or removes a slot, gives away an emergency one, or changes the weather or the settings. | Signing in, and giving out roles. |
| No change books a slot that's over, or alters a past day's weather. | Working out the office's time, and when a slot ends. |
| No case is deleted, and no line of its history is changed or removed. | That actions are written to the history. |

The proofs about saved data take Stet's store on trust. Three rules are checked on every change instead: slots at one desk don't overlap, a case has at most one booking, and a closed case has none. That visitors and former workers see no cases is tested, and the compiler checks that households and histories are only opened by one function, which takes a signed-in user. Nothing about the page is proved.

    stet prove --thorough
    stet test --thorough --scripts   # also runs the built server with 1,500 open cases

## The code
- src/ is the server. Start with state.stet for the data and its rules, and then outlook.stet, ranking.stet and matching.stet for the dates, the lists and the suggestions.
- site/ is the page, and share/ has what both sides use.
- Run `stet accept` after changing a saved type, and commit saved/.

The page uses Stet's look, data tables, icons, dialogs, toasts, tabs, menus, tooltips and combobox. It leaves out extra/sortable because fuel decides the order and nobody should drag it, extra/panes because no screen needs resizing, and shortcuts because every screen is one click away. The weather's calendar and the strip of fuel days are drawn by hand, since there's no part for charts.

## Putting it online
Stet's pages are experimental, and `stet doc KNOWN.pages` lists their known bugs.

For a hosting service, run `stet release --verify --target x86_64-linux-gnu` and then `stet deploy docker`, which adds a Dockerfile and out/backup. Ship everything in out/, and give it these settings. `stet doc DEPLOY BACKUPS` has the rest.
- HOST=0.0.0.0 serves other machines, and PORT is 8080 by default. HOSTS lists the names that people call it by, separated by commas, such as notes.example.com or a router's nas.lan or nas.fritz.box. The server refuses any other, apart from an address or a local name such as localhost.
- STET_BEHIND_PROXY=https says that a proxy in front of it handles TLS. With no proxy, as on a local network, set it to `none`. Passwords and cookies then travel unencrypted.
- DATA is the folder that it saves in, which has to be on a disk that lasts. It holds the households' details unencrypted. After the first start, set DATA_THERE=1, so that it won't start empty if that disk is missing. Back it up with `out/backup --from FOLDER --to NEW_FOLDER`, and never with cp.
- ADMIN_EMAIL and ADMIN_PASSWORD add the first supervisor. Use an address that's yours, since its mail can reset the password. Supervisors can demote or disable each other. If none can sign in, a new address adds another.
- SMTP is the mail relay's HOST:PORT, and SMTP_LOGIN is user:password@HOST if it needs a login. MAIL_FROM is the sender's address, and SITE_URL is where a mail's links lead.
