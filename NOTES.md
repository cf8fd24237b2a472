# Notes

## Open questions
None.

## Rules that must always hold

### Who may see and do what
- A visitor sees nothing but the sign-in form. Joining is by invitation, and someone whose account is
  disabled gets no mail, since the queue and the mail name parts of unreleased products.
- A **designer** sees the queue, the finished jobs, the parts and the shop's hours. They order parts,
  and can change, cancel or ask to move up their own orders, and nobody else's.
- A **shop lead** can do all that too. Only a lead keeps the list of parts, sets hours and capacity,
  blocks jobs, starts them and marks them done. A lead can cancel any job, and invite designers.
- An **admin** is a lead who also gives out roles.
- A request and what's written in it, even its reason in a job's history, are seen only by the asker,
  the leads and anyone it has ever been put to. Nobody else can tell that it exists until its job
  moves, and they then see who went ahead, but not why or whether there was a reason.
- Anyone may take any name, even a colleague's. So the asker's sign-in address is beside their name on
  the request's screen, and in the body of each mail that asks a colleague for an answer. Designers
  see no other addresses.

### The queue
- A new order joins the back of the queue.
- Taken in the queue's order, each job gets the earliest unbroken stretch of the shop's hours that's
  long enough, that no job ahead has taken, and that doesn't begin before its earliest day. Nights and
  closed days don't break a stretch. It finishes on the day of its last hour, and is late if that's
  after the day it's needed.
- Only the waiting job whose stretch comes first can be started, and not before its earliest day. It
  goes just behind the jobs already started, and the rest keep their order. That in itself changes
  nobody's finishing day.
- Nothing jumps ahead of a job that has been started.
- Marking a job done never takes back hours that were worked before it was started. The one exception
  is under Dates, for a job that an older release started.
- A job that's done or cancelled stays that way, and nobody rewrites what happened to it.

### Moving up
- Unless it's being started, a job moves up only because its owner asked, and to just ahead of the
  first waiting job that they asked to pass.
- A blocked job never moves up, and has no open request.
- A move needs the consent of exactly the people whose parts it would make late, or later than they
  already are, wherever those are in the queue. Asking is the asker's consent for their own parts.
  Silence never is, so if the person to ask is away, the request waits.
- Nobody can agree, refuse or withdraw for someone else, not even an admin. A lead can't overrule a
  refusal.
- People agree to the dates that they were shown. If any one of a person's parts is delayed more, or
  another is drawn in, all their consent to that request ends for good, and they're asked again. That
  goes for the asker too.
- Delay is any of three figures: the day a part would finish, how many days late that is, and how
  many days the move costs it. It may grow from any cause, even the mere passing of days.
- Until the job has moved, anyone who agreed can take back their yes, and it never counts again. The
  asker does that by withdrawing the request. For a colleague, it's a refusal if the move would hurt
  them when it arrives. Otherwise the request stays open, its screen says that they took back their
  yes, nobody is mailed, and if the move comes to hurt them, they're asked as if for the first time.
- Changing the shop's week, special days or time zone, a part's or a job's hours, or a job's block,
  never changes the queue's order. A request that this leaves with nobody to ask is *held*, and its
  asker is told so on their screens and in one mail. It then moves only on the asker's own yes, which
  is refused if the dates of their other parts have since changed. If anyone's consent is needed
  again first, they're asked, and it's an ordinary request again.
- A request that isn't held moves as soon as no consent is missing. If several can, the oldest goes
  first.
- A request that has ended stays ended.
- A move *puts back* every other job that then finishes on a later day, late or not, and even if it's
  the asker's own. Each of those gets exactly one line in its history, with the true days from just
  before that move and just after it. Nothing else writes such a line.

## Other rules that a user would notice

### Dates
- The jobs share one daily capacity. Today counts as a whole day, less the hours of jobs marked done
  today. Those never use more than the day had at the time, so overtime that's added afterward is all
  free.
- The shop is "booked through" the latest finishing day, whichever job has it.
- If a new time zone puts the shop back into yesterday, that day has no hours left.
- A started job's hours count down each night by the day's capacity, which goes to the first started
  job, and then the next. If they run out before it's marked done, it's shown as past its estimate,
  and as finishing on the next day with hours left.
- If a started job is marked done with more left than today has, the rest is put back on those ahead
  of it, nearest first. Each goes back at most to the hours that it had left when that job was
  started, or to those that the lead has last given it since. One that already has more stays as it
  is. An older release didn't record those hours at a start, so a job that it started can put others
  back to whatever the lead last gave them.
- A waiting job follows its part's hours, unless the lead has given it different ones of its own.
- A run of special days that begins on a working day skips the usual days off, unless it closes the
  shop.
- "Use the usual hours" gives every day up to the last day its usual hours, days off too, and drops
  their notes. It refuses the same last days as Save, and pays no heed to the form's other fields.
- Lateness is counted in calendar days. No date can be set in the past or over two years ahead. Two
  years always means 104 weeks.

### Orders
- An order is for 1 to 99 of one part. Its owner can change its date and note, but not its part or
  quantity. Everyone can see a changed date in the job's history.
- Its owner can cancel a job until it's started. After that only a lead can. A lead who cancels
  someone else's job has to say why.
- Several jobs can be started at once, and be done in any order.
- The queue holds at most 300 jobs, and two years of the shop's usual hours. Blocked jobs count, but
  hours that go unused don't.
- A part is retired and never deleted. Orders that were placed for it stand.

### Blocks
- A lead can give a waiting job an earliest day, from tomorrow to two years ahead, with a reason of up
  to 500 characters. It's *blocked* until that day begins in the shop's zone, and meanwhile a lead can
  change the day or the reason, or lift the block. Saving a block unchanged does nothing.
- A new time zone that puts the shop back before a waiting job's earliest day blocks it again.
- Everyone sees the day in its row, and the day and reason on its screen. Its history has each block,
  change and lift, but nothing for a block that runs out.
- If the next job to start is blocked, the queue's screen says which it is, and until when.
- When a block is set, changed or lifted, the job's owner is mailed its finishing day, and any
  earliest day and reason. Anyone whose other parts that makes late or later is given those parts and
  their new days. That's one mail each, even for the owner, and none for the lead who did it.

### Requests
- A job has one open request at a time, which needs a reason if anyone has to be asked. If nobody
  does, the move screen sends none, but keeps what was typed in case another place is chosen.
- The asker sees how many parts each place would hurt, and for the place that they choose, whose they
  are and their dates.
- One refusal ends a request. The asker may ask again, as often as they like, and starts with no
  colleague's consent. Every request is kept for good.
- A request ends if its own job is started, cancelled or blocked. The asker is told why a block ended
  it, and lifting the block doesn't bring it back.
- If a job that was to be passed is started or cancelled, the request is for passing the rest. It ends
  when there are none. If a job has come to be in between meanwhile, because it moved up or one that
  was to be passed did, it's passed too, and its owner is asked if that would hurt them.
- Who is asked follows the queue, after each change and at midnight in the shop's own zone.
- People are mailed whenever their answer is needed. They're also mailed when their request ends, and
  when their job is done or cancelled, unless it was their own doing.
- Someone whose account is disabled can't answer, so their jobs hold up requests until a lead cancels
  them.

### Jobs that are put back
- A job's line about being put back links to the job that went ahead. It stays once either job is done
  or cancelled, and nobody is mailed about it. Moves made before these lines were kept have none.
- Moves that go through together each have their own lines, in the order of the moves. A history is
  shown newest first, so the later move's line is the higher one.

### Screens
- From 360 to 1,280 pixels wide, names and days are whole on every screen, and wrap if need be. A
  timeline label that doesn't fit is left out.
- The order form's list of parts can't wrap, so a long name that's chosen is repeated below it.
