# May I Go Ahead

The order queue of a model shop, where a rush job moves up only with the consent of the colleagues it would make late.

Designers order test parts from the shop's list, and see when each will be ready. Someone in a hurry picks the job to go ahead of, sees exactly whose parts that would make late, and asks them. The job moves when the last of them agrees, and anyone whose delay grows meanwhile is asked again. The shop lead keeps the parts and the shop's hours, starts jobs and marks them done. NOTES.md has the rules.

## Starting it

    ADMIN_EMAIL=you@example.com ADMIN_PASSWORD=a-long-password stet run --watch

Open http://127.0.0.1:8081 and sign in with those. The first screen then leads you through setting the shop's hours and time zone, listing parts and inviting designers. `stet run` prints mail in place of sending it, so the invitations' links are in its output. The server also starts with no settings, but nobody can sign in until there's an admin.

`stet test --scripts` runs the tests, and `stet prove` the proofs. The tests and `--watch` need Node 22.15 or later, and test/full_queue.py needs Python 3.

## What's proved and what's tested

**Proved of the functions that decide,** in src/forecast.stet and src/moves.stet, for any queue and calendar:
- A job's finishing day is the first by which the shop has had the hours for it and for the jobs ahead.
- A move's list of setbacks has exactly the jobs that it would make late or later.
- A move is allowed exactly when it passes no started job, and each colleague's setback is covered by a consent.
- A consent covers the setback that was agreed to, and none for another job or with a greater delay.

That the server gives those functions the right queue, hours left and date, and acts on their answers, is only tested.

**Proved for every change that the server can make** (src/state.stet):
- Nobody orders or asks in someone else's name, or adds a consent for someone else.
- Only a lead changes parts, hours or capacity, or starts or finishes a job. Only its owner changes a job's date or note.
- A job keeps its part and quantity, and never goes back a stage. Nothing in its history is rewritten, and a request that has ended never changes.

**Checked on every change,** which isn't saved if the check fails:
- Nothing jumps ahead of a started job, and a job only moves up by a request.
- A move makes no colleague's part late or later, beyond a day that they agreed to.

**Privacy.** It's proved that what people write in a request can only be opened for the asker, a lead or someone on the request's list of those asked. Who gets on that list, and that the rest of a request is hidden from others, are only tested.

**Only tested:** everything else, including the screens, the mail, counting down a started job's hours, and that a lapsed consent stays lapsed. The tests have several people act at once, lose replies and crash the server, and compare generated weeks in the shop with a plain model.

## Finding your way
- src/records.stet and src/state.stet have the saved data and its rules, and src/access.stet says who may see and do what.
- src/moves.stet decides on a move, and src/review.stet applies that to the open requests after every change. Most other files in src/ export what a screen calls.
- site/src/ is the page, with a file for each screen. share/ is what both sides use.

The page uses Stet's look, data tables, dialogs, toasts and combobox. It doesn't use extra/sortable, since a drop there moves a row at once, and here every place has to show its cost first. The timeline and the month are drawn by hand, as Stet has no part for either.

## Putting it online
Stet's pages are experimental, and `stet doc KNOWN.pages` lists their known bugs.

For a hosting service, run `stet release --verify --target x86_64-linux-gnu` and then `stet deploy docker`, which adds a Dockerfile and out/backup. Ship everything in out/, and give it these settings. `stet doc DEPLOY BACKUPS` has the rest.
- HOST=0.0.0.0 serves other machines, and PORT is 8080 by default. HOSTS lists the names that people call it by, separated by commas, such as notes.example.com or a router's nas.lan or nas.fritz.box. The server refuses any other, apart from an address or a local name such as localhost.
- STET_BEHIND_PROXY=https says that a proxy in front of it handles TLS. With no proxy, as on a local network, set it to `none`. Passwords and cookies then travel unencrypted.
- DATA is the folder that it saves in, which has to be on a disk that lasts. After the first start, set DATA_THERE=1, so that it won't start empty if that disk is missing. Back it up with `out/backup --from FOLDER --to NEW_FOLDER`, and never with cp.
- ADMIN_EMAIL and ADMIN_PASSWORD add an admin. Use an address that's yours, since its mail can reset the password. If no admin can sign in, a new address adds another.
- Admins can demote or disable each other, and a lead can invite and disable designers. To let anyone join without an invitation, change share/joining.stet.
- SMTP is the mail relay's HOST:PORT, and SMTP_LOGIN is user:password@HOST if it needs a login. MAIL_FROM is the sender's address, and SITE_URL is where a mail's links lead. Without mail, nobody can be invited.
