// The rows that the server saves. A form shows the message that follows each `where`.
import time { Date }
import server/store
import ../share/hours { Hours }
import ../share/setback { Setback }
import ./moves

pub type UserName = Text
  where not it.is_blank() and it.char_count() <= 100, "Enter a name of up to 100 characters."

// ## Parts

pub type PartName = Text
  where not it.is_blank() and it.char_count() <= 80, "Enter a name of up to 80 characters."

pub type PartHours = Hours where 0 < it <= 500, "Enter more than 0 hours, and at most 500."

// A part is never removed, since jobs refer to it. One that's retired can't be ordered.
pub data Part { name: PartName, hours: PartHours, is_retired: Bool = false }

// ## Jobs

pub type Quantity = Int where 1 <= it <= 99, "Order from 1 to 99."
pub type Note = Text where it.char_count() <= 500, "Keep it to 500 characters."
pub type Stage = waiting | started | done | cancelled

pub fn Stage.is_in_queue(self) -> Bool { self is :waiting | :started }

// A job that can't be made yet isn't scheduled or started before `until`, which is its earliest
// day.
pub data Block { until: Date, reason: Note }

pub data Job {
  owner_id: Text,
  part_id: Text,
  quantity: Quantity,
  need_by: Date,
  note: Note,
  // The whole job's hours. Until the lead gives it its own or starts it, it follows its part's.
  fixed_hours: Hours? = none,
  stage: Stage = :waiting,
  ended_at: Moment? = none,
  block: Block? = none,  // This stays when its day comes, so ask `block_on` whether it's in force.
}

pub fn Job.block_on(self, today: Date) -> Block? {
  claim result
    == if @stage is :waiting
        and @block is some(block)
        and today.day_number() < block.until.day_number() {
          @block
        } else {
          none
        }

  block = try @block
  if @stage is :waiting and time.days_between(today, block.until) > 0 { block } else { none }
}

// Something that happened to a job. Everyone can read when, who and what.
pub data Event {
  at: Moment,
  by_id: Text,
  what: Happening,
  request_id: Text? = none,  // of a move that put it back. Its reason stays there, and is private.
}

pub type Happening =
  | ordered
  | new_date(was: Date, now: Date)
  | new_estimate(hours: Hours)
  | moved_up(from: Int, to: Int)
  | put_back(by_job: Int, was: Date, now: Date)  // Another job's move made it finish later.
  | started
  | done
  | cancelled(reason: Text)
  | blocked(Block)
  | block_changed(Block)
  | block_lifted

// ## Requests to move up

// A request is `overtaken` once its job has left the queue, or has nothing left to pass. It
// ends as `blocked` if its job is.
pub type Status = open | moved | declined(by_id: Text) | withdrawn | overtaken | blocked

pub data Request {
  job: Int,
  asker_id: Text,
  asked_at: Moment,
  passing: List<Int>,  // It asks to go ahead of whichever of these jobs are still waiting.
  status: Status = :open,
  consents: List<Setback> = [],  // what people agreed to, for as long as that counts

  // review.stet keeps these up to date while the request is open.
  gain: Setback,  // what the move would do for the asker's own job
  setbacks: List<Setback> = [],
  lapsed: List<Setback> = [],  // each person's last consent that stopped counting
  shown_to: List<Text> = [],   // everyone it has ever been put to
  review_at: Moment? = none,

  // New figures have left it with nobody to ask, so it waits for its asker's own yes.
  is_held: Bool = false,
}

pub fn Request.is_open(self) -> Bool { @status is :open }

pub fn Request.setbacks_for(self, person_id: Str) -> List<Setback> {
  @setbacks.filter(setback => setback.owner_id == person_id)
}

// The ids of the people whose answers it's waiting for.
pub fn Request.awaited(self) -> List<Text> {
  claim every id: Text {
    result.has(id)
      == (@is_open()
        and if @is_held {
          id == @asker_id
        } else {
          any setback in @setbacks {
            setback.owner_id == id and not moves.is_covered(setback, @consents)
          }
        })
  }

  if not @is_open() { return [] }
  if @is_held { return [@asker_id] }
  owners_of(moves.unagreed(@setbacks, @consents))
}

pub fn owners_of(setbacks: [Setback]) -> List<Text> {
  claim every setback in setbacks { result.has(setback.owner_id) }
  claim every id in result {
    any setback in setbacks { setback.owner_id == id }
  }

  var ids = List<Text>()
  for setback in setbacks {
    if not ids.has(setback.owner_id) { ids.push(setback.owner_id) }
  }

  ids
}

pub data RequestIndexes {
  job: store.Index<Int>,
  open: store.Index<Int>,  // by job, so that no job has two
  is_open: store.Index<Bool>,
  person: store.Index<Text>,
  review: store.Due,
}

pub RequestIndexes is store.Indexes<Text, Request> {
  fn add_keys(edit self, _id: Text, request: Request) {
    claim @is_open.has(true) == ((old @is_open).has(true) or request.is_open())
    claim every id: Text {
      @person.has(id)
        == ((old @person).has(id) or id == request.asker_id or request.shown_to.has(id))
    }

    @job.add(request.job)
    @person.add(request.asker_id)
    for id in request.shown_to { @person.add(id) }
    if request.is_open() {
      @open.add_unique(request.job)
      @is_open.add(true)
      @review.add(request.review_at)
    }
  }
}

// A line in a request's conversation, with anything that the person wrote.
pub data Remark { at: Moment, person_id: Text, kind: RemarkKind, words: Text = "" }

pub type RemarkKind =
  | asked
  | agreed
  | declined
  | lapsed
  | withdrawn
  | moved
  | overtaken
  | blocked
  | took_back
