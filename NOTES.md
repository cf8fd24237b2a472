# Notes

## Open questions
None.

## Rules that must always hold

### Who may see and do what
- A visitor sees nothing but the sign-in form. Joining is by invitation, since the queue names parts
  of unreleased products.
- A **designer** sees the queue, the finished jobs, the parts and the shop's hours. They order parts,
  and can change, cancel or ask to move up their own orders, and nobody else's.
- A **shop lead** can do all that too. Only a lead keeps the list of parts, sets hours and capacity,
  blocks jobs, starts them and marks them done. A lead can cancel any job, and invite designers.
- An **admin** is a lead who also gives out roles.
- A request, and what's written in it, is seen only by the person asking, the people it has been put
  to, and the leads. Nobody else can tell that it exists, until its job moves. Someone who has been
  asked can go on reading it, even once it would no longer hurt them. Only they see its reason in a
  job's history, and nobody else can tell there whether it had one.
- Anyone may take any name, even a colleague's. So the asker's sign-in address is beside their name on
  the request's screen, and in the body of each mail that asks a colleague for an answer. Designers
  see no other addresses.
- Someone whose account is disabled gets no mail, since mail names the parts of unreleased products.

### The queue
- A new order joins the back of the queue.
- Taken in the queue's order, each job gets the earliest unbroken stretch of the shop's hours that's
  long enough, that no job ahead has taken, and that doesn't begin before its earliest day. Nights and
  closed days don't break a stretch. It finishes on the day of its last hour, and is late if that's
  after the day it's needed.
- No job is scheduled or started before its earliest day, and no hour goes to two jobs.
- Only the waiting job whose stretch comes first can be started, and not while it's blocked. It then
  goes just behind the jobs already started, and the rest keep their order.
- Starting a job never in itself changes anybody's finishing day.
- Nothing jumps ahead of a job that has been started.
- Marking a job done never takes back hours that were worked before it was started.
- A job that's done or cancelled stays that way, and nobody rewrites what happened to it.

### Moving up
- Unless it's being started, a job moves up only because its owner asked, and to just ahead of the
  first waiting job that they asked to pass.
- A blocked job never moves up, and has no open request. Anyone may ask to pass one.
- Consent is needed from exactly the people whose parts would become late, or later than they
  already are, wherever those are in the queue. Someone whose part would finish later but still on
  time isn't asked. Asking is the asker's consent for their own parts.
- Nobody's part is made late or later by a move that they haven't agreed to.
- Nobody can agree, refuse or withdraw for someone else, not even an admin. A lead can't overrule a
  refusal.
- Until the job has moved, anyone who agreed can stop their own yes from counting, and nobody else's.
- A no, or a yes that was taken back, never counts as consent.
- Silence is never consent. If the person to ask is away, the request waits.
- People agree to the dates that they were shown. If someone's delay grows, their earlier consent no
  longer counts, and they're asked again. That goes for the asker's own delay too.
- Delay is any of three figures: the day a part would finish, how many days late that is, and how
  many days the move costs it. It may grow from any cause, even the mere passing of days.
- Changing the shop's week, special days or time zone, a part's or a job's hours, or a job's block,
  never changes the queue's order. A request that this leaves with nobody to ask is *held*: it stays
  open, and waits for its asker alone.
- A held request moves only on its asker's own yes, and only if nobody's consent is missing then. No
  night and no other change moves it.
- Any other request moves as soon as everyone whose consent is needed has given it.
- A request that has ended stays ended.
- Each move that puts a job's finishing day back leaves exactly one line in that job's history, with
  the true days from just before that move and just after it.

## Other rules that a user would notice

### Dates
- The jobs share one daily capacity. The shop begins with 8 hours a day, Monday to Friday, in UTC.
  Today counts as a whole day, less the hours of jobs marked done today. Those never use more than
  the day had at the time, so overtime that's added afterward is all free.
- The shop is "booked through" the latest finishing day, whichever job has it.
- If a new time zone puts the shop back into yesterday, that day has no hours left.
- A started job's hours count down each night by the day's capacity. If they run out before it's
  marked done, it's shown as past its estimate, and as finishing on the next day with hours left.
  The hours go to the first started job, and then the next. If a later one is marked done with more
  left than today has, the rest is put back on those ahead of it, nearest first. Each goes back at
  most to the hours that it had left when that job was started, or to those that the lead has last
  given it since. One that already has more than that stays as it is.
- A job that was started before those hours were recorded can put others back to whatever the lead
  last gave them.
- A waiting job follows its part's hours, unless the lead has given it different ones of its own.
- A run of special days that begins on a working day skips the usual days off, unless it closes the
  shop.
- "Use the usual hours" gives every day up to the last day its usual hours, days off too, and drops
  their notes. It refuses the same last days as Save, and pays no heed to the form's other fields.
- Lateness is counted in calendar days. No date can be set in the past or over two years ahead. Two
  years always means 104 weeks.

### Orders
- An order is for 1 to 99 of one part. Its owner can change its date and note, but not its part or
  quantity. Everyone can see a changed date in the job's history.
- Its owner can cancel a job until it's started. After that only a lead can. A lead who cancels
  someone else's job has to say why.
- Several jobs can be started at once, and be done in any order. Start and Done can't be undone.
- The queue holds at most 300 jobs, and two years of the shop's usual hours. Blocked jobs count, but
  hours that go unused don't.
- A part is retired and never deleted. Orders that were placed for it stand.

### Blocks
- A lead can give a waiting job an earliest day, from tomorrow to two years ahead, with a reason of up
  to 500 characters. It's *blocked* until that day begins in the shop's zone, and meanwhile a lead can
  change the day or the reason, or lift the block. Saving a block unchanged does nothing.
- A new time zone that puts the shop back before a waiting job's earliest day blocks it again.
- A blocked job keeps its place, and can still be changed, estimated and cancelled.
- Everyone sees the day in its row, and the day and reason on its screen. Its history has each block,
  change and lift, but nothing for a block that runs out.
- If the next job to start is blocked, the queue's screen says which it is, and until when.
- When a block is set, changed or lifted, the job's owner is mailed its finishing day, and any
  earliest day and reason. Anyone whose other parts that makes late or later is given those parts and
  their new days. That's one mail each, even for the owner, and none for the lead who did it.

### Requests
- A move that makes no colleague late happens at once. If a request waits, and comes to cost the
  asker's other parts more than they were shown, they have to say yes again or withdraw it.
- A job has one open request at a time, which needs a reason if anyone has to be asked. If nobody
  does, the move screen sends none, but keeps what was typed in case another place is chosen.
- The asker sees how many parts each place would hurt, and for the place that they choose, whose they
  are and their dates. The next job to start can ask too, if a waiting job is ahead of it.
- Blocking a job ends its open request, and the asker is told why. Lifting the block doesn't bring it
  back. A request also ends if its own job is started.
- One refusal ends a request. The asker may ask again, and starts with no colleague's consent.
- Someone who agreed can take that back while the request is open, even if it's held. If the move
  would hurt them when that arrives, it's a refusal. Otherwise the request stays open, its screen says
  that they took back their yes, and nobody is mailed. That yes is gone for good, and if the move
  comes to hurt them again, they're asked as if for the first time.
- The asker takes back their own yes by withdrawing the request.
- There's no limit on asking, even after a refusal. Each request mails those it would hurt, and is
  kept for good.
- Who is asked follows the queue. A request that isn't held goes through by itself once nobody is
  left to ask, and if several can, the oldest goes first. Start and Done never hold a request.
- When a request is held, its asker is mailed once, and their screens say that the shop's figures
  have changed and that nobody is left to ask. They can withdraw it, and it can end like any other.
- If a held request needs anyone's consent again, they're asked, and it's an ordinary request again.
  A yes from the asker that arrives after that is refused, as is one for dates of their own other
  parts that have since changed. A hold makes no difference to which consents stand.
- Open requests are reviewed at midnight in the shop's own zone, as well as after each change.
- If a job that was to be passed is started or cancelled, the request is for passing the rest. It ends
  when there are none. If a job has come to be in between meanwhile, because it moved up or one that
  was to be passed did, it's passed too, and its owner is asked if that would hurt them.
- If any one of a person's parts is delayed more, or another is drawn in, all their consent to that
  request ends. It doesn't come back if the delay shrinks again.
- People are mailed whenever their answer is needed. They're also mailed when their request ends, and
  when their job is done or cancelled, unless it was their own doing.
- Someone whose account is disabled can't answer, so their jobs hold up requests until a lead cancels
  them.

### Jobs that are put back
- A move *puts back* every other job that then finishes on a later day, late or not, wherever it is
  in the queue, and even if it's the asker's own. No other job gets a line, and nothing but a move
  writes one.
- The line says who went ahead, links to their job, and gives the two days and any reason. It stays
  once either job is done or cancelled, and nobody is mailed about it.
- Someone whose job is put back, but who wasn't asked, sees who went ahead and not why.
- Moves that go through together each have their own lines, in the order of the moves. A history is
  shown newest first, so the later move's line is the higher one.
- Moves that were made before these lines were kept have none.

### Screens
- From 360 to 1,280 pixels wide, names and days are whole on every screen, and wrap if need be. A
  timeline label that doesn't fit is left out.
- The order form's list of parts can't wrap, so a long name that's chosen is repeated below it.
