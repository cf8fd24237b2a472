# Reviews

## 9 January 2027, of 32fbac9

**Tried on the built server:** about 6,000 random calls, with the queue's dates and each open request's setbacks checked against a separate model, and the histories checked after some 700 changes that moved a job. Also a visitor, a repeat after `kill -9`, yeses racing with Start, a mail that's deferred across a restart, odd names, dates, zones and page numbers, and a full queue in which one change grants 99 requests while 100 others wait (0.7 s). None of that gave a wrong date, a move without consent, or a panic.

**Tried on the page:** lost replies, screens that go out of date, typing that's left and put back, odd numbers, and widths from 390 to 1,280 pixels.

Each case begins on Monday 1 March 2027 with 8 hours a day, so a Grille takes a day and a Housing two.

### Bugs

1. **A reason that the asker abandoned, and can no longer see, is saved for good and shown to the lead.**
   - Input: three Grilles are waiting: Ann's job 1, needed on the 1st, Bo's job 2, on the 31st, and Cy's job 3, on the 1st. At /jobs/3/move Cy types "I broke the first one." under "Why can't it wait?", and then decides not to ask Ann. Cy chooses to go ahead of job 2, where the reason and its field vanish, and presses "Move up now".
   - Right: job 2's line has no reason. It's to have "the reason that the asker gave", and the form that Cy sent showed none.
   - Seen: the lead reads "cy went ahead with job 3 (Grille), putting this one back from Tue, Mar 2 to Wed, Mar 3: “I broke the first one.”" The words are on the request too, and Cy can't take them back. The same happens if Cy types them, leaves without sending, and comes back an hour later, once Ann has changed her date to the 31st. The page says that some typing was put back, but shows none.

2. **A reason that's too long stops a move that needs none, and there's no field to shorten it in.**
   - Input: Ann's Grille, job 1, and Cy's, job 2, are both needed on the 1st. At /jobs/2/move Cy types a reason of 501 characters. Ann changes her date to the 31st, and Cy presses "Move up now".
   - Right: the job moves, since "a move that makes no colleague late happens at once", or else Cy can shorten the text.
   - Seen: "Keep it to 500 characters.", on a form with no field, and the job stays put. It's the same after a reload, and after going to the queue and back.

3. **At a tablet's width, a blocked job's row loses its day.** The last closing note mentions this too.
   - Input: block a job until the 15th, and open the queue in a window 820 pixels wide.
   - Right: "Blocked until Mon, Mar 15", as at 865. NOTES.md says "Everyone sees the day in its row".
   - Seen: "Blocked until Mon, Mar". It's cut off at 800 too.

### For the owner to decide
README.md or NOTES.md allows each of these, or leaves it open. All were seen.

- **A slip in the hours can still make someone late unasked.** Ann's and Bo's Grilles are needed on the 1st and the 2nd, and Cy has asked to pass both with a third. The lead types 12 hours a day for 8, which drops Bo from the request. Ann agrees, and the job moves. Once the 8 is back, Bo is a day late. Should a slip that drops only some of those asked hold the request too?
- **A hold can end without its asker's yes.** In that shop, the lead types 80, which holds the request, and then 12. Ann is asked again, and her yes alone moves the job.
- **A lead can get around a refusal.** Ann says no to Cy's Grille passing hers, which is needed on the 1st. The lead blocks hers until the 2nd, starts Cy's, and lifts the block. She's a day late, and her history has the block but not who went ahead. A lead can also estimate their own Housing at 1 hour, go ahead at once, and put it back to 16.
- **A blocked job can be passed for nothing.** Ann's Grille is needed on the 1st, and blocked for five days. Cy's Housing passes it at once. The block is lifted that same day, and she's two days late where she would have been on time. Her history has no line about Cy, since her day didn't change at the move.
- **A history shows people's present names.** Cy goes ahead, and then takes the name "bo". Ann's history now says that "bo went ahead", with no address beside it. Should a line keep the name that it was written with?
- **A new time zone changes how a finished job did.** One that's needed on the 1st, and done at 16:00 UTC that day, is listed as "On time". With the zone changed to Tokyo, it's "1 day late".
- **A slip in the time zone can't be undone that day.** At 16:00 UTC the lead picks Tokyo, and at once picks UTC again. Two Grilles that finished on the 1st and the 2nd now finish on the 2nd and the 3rd.
- **Asking has no limit.** Asking and withdrawing 30 times in a few seconds sent Ann 30 mails.
- **A move that needs no consent has no field for a reason,** so its lines only ever get one through bug 1. Should it have one?

## 9 January 2027, of 9cc87d4

This is the same code as above, so those three bugs stand. This review looked elsewhere.

**Tried on the built server:** data and unsent mail that the first release (aca0381) saved, a real mail relay with control characters in names and one full mailbox, inviting again, demoting and disabling, and 20,000 finished jobs. None of that went wrong.

**Tried in scenes:** taking back a yes, ways around a no, jobs that are done early, runs of special days, forms left open overnight, Start and Done while the queue changes, midnights when the clocks change, a browser in another language and zone, the searches, scrolling 300 rows, and long names on each screen of the shop.

The cases begin as above.

### Bugs

1. **Someone who has agreed can be kept from changing their mind, and their old yes then makes them late.**
   - Input: Ann's and Bo's Grilles are needed on the 1st and the 2nd, and Cy has asked to pass both with a third. Bo agrees. The lead types 12 hours a day for 8, and Bo then comes back to say no. The lead puts the 8 back, and Ann agrees.
   - Right: Bo's no ends the request, or at least his yes no longer counts. NOTES.md says "Someone who agreed can still refuse until the job has moved", and his screen told him "You can change your mind until the job has moved."
   - Seen: while it's 12, Bo's screen has no "No, I can't wait", and the server refuses a no, saying that it doesn't need his answer. Once the 8 is back his yes counts again, and he gets no mail. The job moves on Ann's yes, and Bo's part is a day late and marked "Agreed". He also can't say no after changing his own date to the 31st.

2. **"Use the usual hours" ignores the last day that's typed above it.**
   - Input: Ann's ten Grilles, one job, finish on the 12th. At /hours the lead closes the shop from the 8th to the 19th by mistake. They open the 8th again, set "Last day" to the 19th, and press "Use the usual hours".
   - Right: the 8th to the 19th have their usual hours, and the job finishes on the 12th. The dialog is headed "Hours from Mon, Mar 8", and its Save does cover the run. Failing that, it should say that it resets one day.
   - Seen: the dialog closes with no message. Only the 8th is open, and the job finishes on the 25th. Each of the other days takes a dialog of its own.

3. **A part's name with no spaces, such as a drawing's, is cut off.**
   - Input: order a part named `AC2207_OUTDOOR_FAN_HOUSING_LH_REV3_PA6GF30_SLS`, which is 46 of the 80 characters allowed.
   - Right: the name wraps, as it does on the request's screen.
   - Seen: in the queue it ends at `…_PA6` in a window 1,280 pixels wide, and at `…_HOUSING_` in one of 1,024, with no sign that there's more. So a left-hand part would read the same as a right-hand one. On a phone of 360, the move screen cuts it off too, the job's screen is twice the phone's width, and the queue's banner runs off the edge.

### For the owner to decide
README.md or NOTES.md allows each of these, or leaves it open. All were seen.

- **A designer can get around a refusal alone, while a job is blocked.** The queue is Bo's Grille, blocked until the 3rd, Ann's Grille, needed on the 2nd, and Cy's Housing. Cy asks to pass Ann's, and she says no. Cy orders a Bracket and moves it ahead of hers, and then moves the Housing ahead of hers too. Neither move needs consent, since the Housing no longer fits the wait. Cy cancels the Bracket. That's just the queue that Ann refused, and she finishes on the 4th. She gets no mail, and her history only says that the Bracket put her back to the 2nd. Should cancelling a job that has moved up be able to do that?
- **A job that's done early takes hours from before it was started.** Ann's four Grilles, one job needed on the 5th, are started on the 1st, and on the 4th have 8 hours left. That morning the lead starts Bo's job of two Housings, and four hours later marks it done. Ann's job goes back to all 32 hours left, and from on time to 5 days late, with no line in its history. Should only the hours since Bo's was started be put back?
- **Anyone whom a request would put back can let themselves in on it.** Cy asks to pass Ann's Grille and Bo's, which is second and needed on the 31st, so Bo isn't asked. Bo changes his date to the 2nd, and at once changes it back. He can now read Cy's reason, address and answers for good, though the form told Cy "Seen only by those asked and the shop lead."
- **A run of overtime opens a holiday.** The 10th is closed, for "Public holiday". The lead gives the 8th to the 19th 10 hours a day. The 10th now has 10 hours and has lost its note, with no warning. Should a run skip closed days, as it does weekends?
- **Nobody is told that a request waits for a disabled account.** With Ann disabled, Cy and the lead both read just "Waiting for ann and bo." And with Cy disabled instead, Cy's request stays open, and moves the job once those two agree.
- **"Recently ended" goes by when a request was made.** One that has just been refused isn't in the lead's list if 50 later ones have ended.
- **The zone's field doesn't know a zone's usual spelling.** Typing `America/New_York` finds nothing, though "new york" does.
