# May I Go Ahead

This is a web app for the order queue of a model shop, where a rush job moves up only with the consent of the colleagues it would make late.

Designers order test parts from the shop's list, and see when each will be ready. Someone in a hurry picks the job to go ahead of, sees exactly whose parts that would make late, and asks them. The job moves when the last of them agrees, and each job that it puts back gets a line in its history that says who went ahead.

The shop lead keeps the list of parts and the shop's hours, starts jobs and marks them done. When material or a drawing hasn't come, the lead *blocks* the job until a later day. It keeps its place, and the jobs behind it fill the wait if they fit. NOTES.md has the rules in full.

## Trying it

Start the server from this folder. It saves its data in data/, and prints mail in place of sending it.

    ADMIN_EMAIL=you@example.com ADMIN_PASSWORD=a-long-password stet run

A new shop works 8 hours a day, Monday to Friday, in UTC. A lead can change that under **Hours**, but leave it as it is for this example, which works on any day.

1. **Sign in.** Open http://127.0.0.1:8080, and sign in as `you@example.com` with `a-long-password`. You're the admin, who is also a shop lead.
2. **List a part.** Choose **Parts**, and then **Add a part**. Name it `Grille`, give it `8` hours, and press **Save**.
3. **Invite two designers.** Choose **People**, and invite `Ann` at `ann@example.com` and then `Bo` at `bo@example.com`. The server prints a link for each, which begins with `http://127.0.0.1:8080/reset#`.
4. **Order as Ann.** Open her link, set her password to `a-long-password`, press **Sign in with it**, and sign in as `ann@example.com`. Press **Order a part**, and order one Grille that's needed today. Use the day that the queue's screen calls today, which is the day in UTC.
5. **Order as Bo.** Do the same with his link and `bo@example.com`. The queue now has Ann's job 1, which finishes today, or on Monday if it's the weekend. Bo's job 2 finishes one working day after hers.
6. **Ask to go ahead.** Press **Move up** beside Bo's job. The screen shows what that would cost, and says "This needs consent from Ann." Give a reason, and press **Ask to go ahead**. Nothing moves yet.
7. **Agree as Ann.** Press **Sign out**, and sign in as Ann. The queue says "Bo asks to go ahead with Grille." Press **See what it costs you**, and then **Yes, go ahead**.
8. **See the dates change.** Choose **Queue**. Bo's job is now first, and the two jobs have swapped finishing days.

Press Ctrl-C to stop the server, and delete data/ to begin again.

## Limits

- Only a move needs consent. A cancellation or a new estimate can also make someone late, and nobody is asked or mailed about that. Even a smaller estimate can, by letting a bigger job into the wait that theirs was filling.
- A move is never undone, even if it was made on a wrong figure. A slip in the lead's hours, blocks or time zone doesn't move a job by itself, since a request that it leaves with nobody to ask is *held* until its asker says yes. But whoever asks or says yes while the figure is wrong acts on it, and so does a request that something else clears meanwhile, such as a cancellation. A lead is trusted with their own jobs' hours and blocks.
- Blocks and cancellations can be used to get around a no. A lead can block the job of someone who refused, start another and lift the block. While a job is blocked, a designer can move a small job up, follow it with the one that was refused, and cancel the small one.
- Someone can change their date so as to be asked, and can then read that request even after changing it back.
- A history shows people and parts by their present names, so a new name changes how old lines read.
- A run of overtime opens a holiday within it, so close that day again afterward.
- With three jobs started and done out of turn, a job's hours left can read too low until the lead corrects them.
- An older release can't open data that a newer one has saved, so back up before upgrading.
- Stet's support for pages is experimental.

## What's proved and what's tested

**The brief's three rules are proved,** for every change that the server can save:
1. **Consent is needed from exactly those whose parts would become late or later.** A request is put to each of those colleagues and to no other. It's granted only when no consent is missing, and stays open only while one is, or while it's held.
2. **Nothing jumps ahead of a job that has been started.**
3. **If someone's delay grows, their earlier consent no longer counts.** Delays also grow as days pass, and that the server looks again each midnight is only tested.

**These are proved too:**
- Each job gets the earliest unbroken stretch of hours that's long enough, that no job ahead has taken, and that isn't before its earliest day. Which day it is in the shop's zone, and saving how far the started jobs have got, are only tested.
- Only a start or a granted request reorders the queue, and a blocked job doesn't move up. A change to the shop's hours or zone, or to a job's hours or block, doesn't itself move a job, and a request isn't granted while it's held.
- Nobody orders, asks, agrees, refuses or withdraws for someone else. A colleague who can see an open request can always take back their yes.
- Only a lead changes parts, hours or blocks, or starts or finishes a job. No job is started before its earliest day, or goes back a stage.
- Marking a job done takes from another none of the hours that are on record from its start, or from the lead's last figure. Keeping that record, and reading an older release's, are only tested.
- Each move adds exactly one line, with the true days, to the history of each job that it puts back. No saved line is rewritten, and nor is a request that has ended.
- Only the asker, the leads and those who were asked can open a request, find it in a list or read what's written in it. That no other reply gives it away is only tested, and the timing of replies isn't tested at all.

The proofs take Stet's word for its store and for who is signed in, and take the lead's hours and blocks as they were entered. They cover what's worked out and saved by a call that returns, and a change that panics saves nothing.

**These are only checked,** on every change, which isn't saved if a check fails:
- Only a lead sets someone else's name.
- Starting a job doesn't in itself change a finishing day.
- If one change grants several requests, the oldest that has its consents goes first, and together they make nobody later than they agreed to.

**Take everything else as only tested,** including the screens, the mail, who is shown an address, the limits on orders, and that valid calls are accepted. The tests play scenes such as the example above, and compare generated weeks with a plain model of the shop. They also search for calls that break a rule, have several people act at once, and crash the server.

## Working on it

`stet test --scripts` runs the tests, and `stet prove` runs the proofs. `stet run --watch` serves the app at http://127.0.0.1:8081, and follows your edits. The tests and `--watch` need Node 22.15 or later, and test/full_queue.py needs Python 3. AGENTS.md says what to watch for when you change the code.

- src/records.stet and src/state.stet have the saved data and its rules. src/access.stet says who may see and do what, and where each person stands with a request.
- src/forecast.stet works out the dates, from the hours that src/stretches.stet hands out and those that src/progress.stet has counted. src/turns.stet says which job is next to start.
- src/moves.stet says whom a move would hurt. In the code, a *setback* is what it would do to one job, and a *consent* is a setback that its owner has agreed to.
- src/review.stet goes through the open requests after every change. It saves what src/decisions.stet decides, src/put_back.stet writes each move in the histories, and src/request_mail.stet words the mail. Most other files in src/ export what a screen calls.
- src/basis.stet and the files that end in _claims.stet say what's proved of the dates and that review, and src/review_proof.stet has the proof's steps. None of them runs.
- src/shop.tests has the helpers for scenes, and src/model_comparison.tests compares the server with the model in src/plain_shop.tests.
- site/src/ is the page, with a file for each screen, and share/ has what both sides use.

The page uses Stet's look, data tables, dialogs, toasts and combobox. It doesn't use extra/sortable, since a drop there moves a row at once, and here every place has to show its cost first. The timeline and the month are drawn by hand, as Stet has no part for either.

## Putting it online

For a hosting service, run `stet release --verify --target x86_64-linux-gnu` and then `stet deploy docker`, which adds a Dockerfile and out/backup. Ship everything in out/, and give it these settings.
- HOST=0.0.0.0 serves other machines, and PORT is 8080 by default. HOSTS lists the names that people call it by, separated by commas, such as notes.example.com or a router's nas.lan or nas.fritz.box. The server refuses any other, apart from an address or a local name such as localhost.
- STET_BEHIND_PROXY=https says that a proxy in front of it handles TLS. With no proxy, as on a local network, set it to `none`. Passwords and cookies then travel unencrypted.
- DATA is the folder that it saves in, which has to be on a disk that lasts. After the first start, set DATA_THERE=1, so that it won't start empty if that disk is missing. Back it up with `out/backup --from FOLDER --to NEW_FOLDER`, and never with cp.
- ADMIN_EMAIL and ADMIN_PASSWORD add an admin. Use an address that's yours, since its mail can reset the password. If no admin can sign in, a new address adds another.
- Admins can demote or disable each other, and a lead can invite and disable designers. To let anyone join without an invitation, change share/joining.stet.
- SMTP is the mail relay's HOST:PORT, and SMTP_LOGIN is user:password@HOST if it needs a login. MAIL_FROM is the sender's address, and SITE_URL is where a mail's links lead. Without mail, nobody can be invited.
