// The queue, as everyone sees it.
import fields
import time { Date }
import server/backend { Now, User }
import ../share/hours { Hours }
import ../share/lateness { days_late }
import ./access
import ./account
import ./outlook { Outlook }
import ./state { State }

pub data QueuedJob {
  key number: Int,
  place: Int,  // from 1
  title: Text,
  owner: Text,
  is_mine: Bool,
  is_started: Bool,
  is_next: Bool,  // to start, though it may still be blocked
  blocked_until: Date?,
  hours_left: Hours,
  need_by: Date,
  start: Date,
  finish: Date,
  days_late: Int,
  request_id: Text?,  // of its open request, if the user may see that
  may_move_up: Bool,
  may_start: Bool,
  may_finish: Bool,
}

pub QueuedJob is fields.Fields

export query list(user: User, db: State, now: Now) -> List<QueuedJob> {
  outlook = Outlook(db, now)
  List.filled_by(outlook.slots.size, place => queued_job(db, user, outlook, place))
}

pub fn queued_job(db: State, user: User, outlook: Outlook, place: Int) -> QueuedJob {
  claim if result.request_id is some(id) { access.is_involved(db, user, id) }

  (slot, finish) = (outlook.slots[place], outlook.finish(place))
  QueuedJob {
    number: slot.job,
    place: place + 1,
    title: db.title_of(slot.job),
    owner: account.name_of(db, slot.owner_id),
    is_mine: slot.owner_id == user.id,
    is_started: slot.is_started,
    is_next: outlook.next_to_start() == place,
    blocked_until: slot.blocked_until,
    hours_left: slot.hours_left,
    need_by: slot.need_by,
    start: outlook.start(place),
    finish,
    days_late: days_late(finish, slot.need_by),
    request_id: access.open_request_for(db, user, slot.job),
    may_move_up: access.may_at(db, user, outlook, place, :move_up),
    may_start: access.may_at(db, user, outlook, place, :start),
    may_finish: access.may(db, user, slot.job, :finish),
  }
}
