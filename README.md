# May I Go Ahead

The order queue of a model shop, where a rush job moves up only with the consent of the colleagues it would make late.

Designers order test parts from the shop's list, and see when each will be ready. Someone in a hurry picks the job to go ahead of, sees exactly whose parts that would make late, and asks them. The job moves when the last of them agrees, and anyone whose delay grows meanwhile is asked again. Until then, a yes can be taken back. The shop lead keeps the parts and the shop's hours, starts jobs and marks them done. NOTES.md has the rules.

When material or a drawing hasn't come, the lead *blocks* the job until an earliest day. It keeps its place, and the jobs behind it fill the wait if they fit. A move can then hurt a job that it doesn't pass, and that job's owner is asked like anyone else.

When a move makes another job finish on a later day, late or not, that job's history says who went ahead, with which job, and its finishing day before and after. It gives the asker's reason only to those who may see the request: the asker, the leads and whoever was asked. Nobody is mailed about that line.

A cancellation or an estimate can also make someone late. Even a smaller estimate can, by letting a bigger job into the wait that theirs was filling. Nobody is asked or mailed about that, and only the queue's dates show it.

A slip in the hours doesn't move a job. If the lead's change to the shop's hours, an estimate, a block or the time zone leaves a request with nobody to ask, it's *held* until its asker says yes. That has a limit: whoever asks or says yes while a figure or a block is wrong acts on it, and a lead is trusted with their own jobs' hours and blocks. A request that something else clears meanwhile, such as a cancellation, goes through on that figure too. A move is never undone.

There are three more limits:
- Blocks and cancellations can be used to get around a no. A lead can block the job of someone who refused, start another and lift the block. While a job is blocked, a designer can move a small job up, follow it with the one that was refused, and cancel the small one.
- Changing one's date can get one asked, and so let one read a request, even after changing it back.
- A run of overtime opens a holiday within it, so close that day again afterward.

## Starting it

    ADMIN_EMAIL=you@example.com ADMIN_PASSWORD=a-long-password stet run --watch

Open http://127.0.0.1:8081 and sign in with those. The first screen then leads you through setting the shop's hours and time zone, listing parts and inviting designers. `stet run` prints mail in place of sending it, so the invitations' links are in its output. The server also starts with no settings, but nobody can sign in until there's an admin.

`stet test --scripts` runs the tests, and `stet prove` the proofs. The tests and `--watch` need Node 22.15 or later, and test/full_queue.py needs Python 3.

## What's proved and what's tested

The proofs are about calls that return, and a change that panics saves nothing. They take Stet's word for its store and for who is signed in. They cover what's worked out and saved, and not what a screen or a mail shows of it.

A *setback* is a part that a move would make late or later, with its finishing day before and after. A *consent* is a setback that its owner has agreed to.

**Proved of the dates,** for any queue and calendar (src/forecast.stet, src/forecast_claims.stet, src/moves.stet and src/basis.stet):
- A forecast is made from the saved jobs, in the queue's order, with each started job's hours counted down by those that the shop has had since its progress was last saved. A new time zone never takes it back to before the day of that save.
- Each job gets the earliest unbroken stretch of hours that's long enough, that no job ahead has taken, and that doesn't begin before its earliest day. It finishes on the day of its last hour.
- No hour goes to two jobs, and a blocked job's work neither begins nor ends before its earliest day.
- With nothing blocked, a job finishes once the shop has had the hours for it and for the jobs ahead.
- The next job to start is the waiting one whose stretch comes first. Putting it just behind the started ones changes no job's stretch. This assumes that a waiting job has more than 0 hours, which is only tested.
- A move's list of setbacks has exactly the jobs that it would make late or later, wherever they are in the queue.
- A move is allowed exactly when its job isn't blocked, it passes no started job, and each setback is covered by a consent, including any to the asker's own parts.
- A consent covers a setback exactly when it's for the same job and owner, and the finishing day, the days late and the days lost are no greater.
- A job that's marked done takes from another none of the hours that are on record from when it was started (src/progress.stet).

Which day it is in the shop's time zone, saving that progress, keeping that record until the lead gives new hours, and which hours a finished job does use, are only tested. The proofs take the lead's hours, capacity and blocks as they were entered, right or wrong.

**Proved of the queue, for every change that the server can make** (src/state.stet, src/queue_claims.stet and src/history_claims.stet):
- It has each waiting or started job once, and the started ones come first. A new order joins the back.
- Only a start or a granted request reorders it. A job that's started goes just behind those that already were, and needs nobody's consent for that. A granted request makes one move, which takes the asker's own job to just ahead of the first waiting job that they asked to pass.
- Each granted move is allowed, as above, on the dates that stood just before it. So it moves no blocked job, passes no started one, and makes nobody late or later by more than their saved consent allows.
- Each granted move adds exactly one line to the history of each job that it makes finish on a later day. The line has the asker, their job and request, and the finishing days just before and after that move. Nothing else adds such a line. The lines' order, and that the reason beside one is the asker's, are only tested.
- A change to the time zone, to the hours of a day that's still to come, to the hours of a job in the queue, or to a waiting job's block doesn't itself let a request move a job (src/figures.stet). A later yes or cancellation can, on those same figures.

**Proved of requests, for every change** (src/request_claims.stet, src/request_rules.stet and src/answers.stet):
- After each change, an open request is for a job that isn't blocked, and has the setbacks that its move would now cause. It has been put to every colleague who has one, and nobody is added to that list without one.
- Nobody adds a consent for someone else, and once a request is made, a consent can only be for a setback that it showed. Asking and saying yes save consent to just the caller's own dates, as their page sent them. Nothing else adds a consent to a request, so a no never counts as one.
- While a request is open, anyone whose delay has grown loses all their consent to it. No consent is dropped otherwise, unless its owner takes it back, and none comes back by itself.
- A colleague who can see an open request, and has a consent saved in it, is never refused a no, even if it's held. That ends the request if it shows a setback of theirs. Otherwise it stays open, with all their consents dropped and nobody else's. The asker can always withdraw.
- A request is granted only when no consent is missing. It stays open only while one is, or else while it's held.
- Only a change to the shop's figures holds a request. That nothing else is mistaken for one, such as Start, is only tested.
- While a request is held, only its asker's own yes gets it granted. The hold ends without that yes if anyone's consent is needed again.
- Only the asker withdraws a request, and only someone it would hurt ends it with a no.
- A request only ends by itself if it's granted, has no move left to make, or is for a job that's blocked. Its asker, its job and the jobs that it asked to pass never change. One that has ended doesn't change at all, and nothing said in it is rewritten.

Dates also move as days pass, with no change. That the server then makes one each midnight, in the shop's zone, is only tested.

**Proved of the rest, for every change** (src/rules.stet):
- Nobody orders or asks from someone else's account. Names are free, so a request's screen and the mail that asks a colleague also give the asker's sign-in address, which is only tested.
- Only a lead changes parts, hours, capacity or blocks, or starts or finishes a job. Only its owner changes a job's date or note.
- No job is started before its earliest day, and none is given one once it's started.
- A job keeps its part and quantity, and never goes back a stage. No saved line of its history is rewritten. But people and parts are shown by their present names, so a new name changes how old lines read.

**Only checked on every change,** which isn't saved if the check fails:
- Only a lead sets someone else's name.
- A job that's started is the waiting one whose stretch comes first, and starting it changes no finishing day. A request that the start lets through may then change some.
- If one change grants several requests, each move is that of the oldest of them that has its consents. Together they make no part late or later beyond a day that its owner agreed to.

The proved rules about the queue's order and about consent are checked then too, apart from the dates on an open request and what each kind of answer does.

**Privacy.** A request is for the asker, the leads and those it has been put to. It's proved that only they can open what's written in it, even as the reason in a job's history, find it in the lists of requests, or get a link to it from the queue. Anyone else who tries to open, answer or withdraw it gets the same refusal as for one that doesn't exist. That no other reply gives away whether it exists, what it says, who has answered or how it ended is only tested, by playing a scene twice. That only they are given the asker's address, and that designers get no other, is only tested too. Everyone can see that a job has moved up and which jobs it put back, and nothing tests the timing of replies.

**Only tested:** everything else, including the screens, the mail, the limits on orders and blocks, the dates on the order form, and that valid calls are accepted. src/model_comparison.tests plays generated weeks on the server and on a plain model, which have to agree on what's refused, on the queue and its dates, on every request, on the lines about jobs that were put back and who reads their reasons, and on who is mailed for an answer or about a block. src/search.tests looks for a call that breaks a rule, and gets every route to save a change but joining and setting a password. src/widths.tests measures the screens with the longest names, at several widths from 360 to 1,280 pixels. Other tests have several people act at once, lose replies and crash the server.

## Finding your way
- src/records.stet and src/state.stet have the saved data and its rules, and src/access.stet says who may see and do what.
- src/forecast.stet works out the dates, from the hours that src/stretches.stet hands out. src/turns.stet says which job is next to start.
- src/moves.stet decides on a move, and src/review.stet applies that to the open requests after every change. src/put_back.stet writes each move in the histories. Most other files in src/ export what a screen calls.
- src/queue_claims.stet, src/request_claims.stet, src/history_claims.stet, src/forecast_claims.stet and src/basis.stet say what's proved of the dates and that review, and src/review_proof.stet has the proof's steps. None of them runs.
- site/src/ is the page, with a file for each screen. share/ is what both sides use.

The page uses Stet's look, data tables, dialogs, toasts and combobox. It doesn't use extra/sortable, since a drop there moves a row at once, and here every place has to show its cost first. The timeline and the month are drawn by hand, as Stet has no part for either.

## Putting it online
Stet's pages are experimental, and `stet doc KNOWN.pages` lists their known bugs.

For a hosting service, run `stet release --verify --target x86_64-linux-gnu` and then `stet deploy docker`, which adds a Dockerfile and out/backup. Ship everything in out/, and give it these settings. `stet doc DEPLOY BACKUPS` has the rest.
- HOST=0.0.0.0 serves other machines, and PORT is 8080 by default. HOSTS lists the names that people call it by, separated by commas, such as notes.example.com or a router's nas.lan or nas.fritz.box. The server refuses any other, apart from an address or a local name such as localhost.
- STET_BEHIND_PROXY=https says that a proxy in front of it handles TLS. With no proxy, as on a local network, set it to `none`. Passwords and cookies then travel unencrypted.
- DATA is the folder that it saves in, which has to be on a disk that lasts. After the first start, set DATA_THERE=1, so that it won't start empty if that disk is missing. Back it up with `out/backup --from FOLDER --to NEW_FOLDER`, and never with cp.
- ADMIN_EMAIL and ADMIN_PASSWORD add an admin. Use an address that's yours, since its mail can reset the password. If no admin can sign in, a new address adds another.
- Admins can demote or disable each other, and a lead can invite and disable designers. To let anyone join without an invitation, change share/joining.stet.
- SMTP is the mail relay's HOST:PORT, and SMTP_LOGIN is user:password@HOST if it needs a login. MAIL_FROM is the sender's address, and SITE_URL is where a mail's links lead. Without mail, nobody can be invited.
