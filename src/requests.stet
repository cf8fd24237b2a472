// Requests to move up, as the people involved see them.
import calls { CallError }
import server/backend { User }
import ../share/setback { Setback }
import ../share/standing { Standing }
import ./access { is_involved, unknown_request }
import ./account
import ./records { RemarkKind, Request }
import ./state { State, database }

pub type Outcome = open | moved | declined | withdrawn | overtaken | blocked

pub data Summary {
  key id: Text,
  job: Int,
  title: Text,
  asker: Text,
  is_mine: Bool,
  asked_at: Moment,
  outcome: Outcome,
  waiting_for: List<Text>,  // names
  standing: Standing,       // the user's own
}

// `own` is for the asker's other jobs, unless they need the asker's consent again.
pub type Answer = own | awaited | agreed | declined

pub data Affected {
  title: Text,
  owner: Text,
  is_mine: Bool,
  setback: Setback,
  answer: Answer,
  is_asked_again: Bool,
  agreed_before: Setback?,  // the consent for this job that stopped counting
}

pub data Said { key position: Int, at: Moment, person: Text, kind: RemarkKind, words: Text }

pub data RequestDetails {
  summary: Summary,
  gain: Setback,
  affected: List<Affected>,
  conversation: List<Said>,
  may_withdraw: Bool,
}

export query open(user: User, db: State) -> List<Summary> {
  claim if succeeds {
    every listed in result { is_involved(db, user, listed.id) }
  }

  access.open_requests(db, user).map(id => summary(db, user, id))
}

export query ended(user: User, db: State) -> List<Summary> {
  claim if succeeds {
    every listed in result { is_involved(db, user, listed.id) }
  }

  access.ended_requests(db, user, 50).map(id => summary(db, user, id))
}

export query show(user: User, db: State, id: Text) -> RequestDetails {
  claim if not is_involved(db, user, id) { fails CallError(refusal) and refusal == unknown_request }

  request = access.request(db, user, id, :read)
  brief = summary(db, user, id)
  RequestDetails {
    summary: brief,
    gain: request.gain,
    affected: request.setbacks.map(setback => affected(db, user, request, setback)),
    conversation: conversation(db, user, id),
    may_withdraw: access.request_refusal(:withdraw, brief.standing) is none,
  }
}

// This is apart from `show`, since a query that takes `db` can't read the accounts.
export query asker_address(user: User, id: Text) -> Text {
  request = access.request(database.state(), user, id, :read)
  account.address_of(database.members(), request.asker_id)
}

fn summary(db: State, user: User, id: Str) -> Summary {
  request = db.request(id)
  Summary {
    id,
    job: request.job,
    title: db.title_of(request.job),
    asker: account.name_of(db, request.asker_id),
    is_mine: request.asker_id == user.id,
    asked_at: request.asked_at,
    outcome: match request.status {
      :open => :open
      :moved => :moved
      :declined(_) => :declined
      :withdrawn => :withdrawn
      :overtaken => :overtaken
      :blocked => :blocked
    },
    waiting_for: request.awaited().map(person_id => account.name_of(db, person_id)),
    standing: access.standing(user, request),
  }
}

fn affected(db: State, user: User, request: Request, setback: Setback) -> Affected {
  answer = answer_to(request, setback)
  lapsed =
    request.lapsed.filter(earlier => answer is :awaited and earlier.owner_id == setback.owner_id)
  Affected {
    title: db.title_of(setback.job),
    owner: account.name_of(db, setback.owner_id),
    is_mine: setback.owner_id == user.id,
    setback,
    answer,
    is_asked_again: not lapsed.is_empty(),
    agreed_before: lapsed.first_where(earlier => earlier.job == setback.job),
  }
}

fn answer_to(request: Request, setback: Setback) -> Answer {
  is_covered = request.consents.any(consent => consent.covers(setback))
  if setback.owner_id == request.asker_id and (is_covered or not request.is_open()) { return :own }
  if request.status == :declined(setback.owner_id) { return :declined }
  if is_covered { :agreed } else { :awaited }
}

fn conversation(db: State, user: User, id: Str) -> List<Said> {
  var said = List<Said>()
  for row in db.remarks.all().under(id) {
    stored = row.value()
    remark = access.remark(db, user, stored) else continue
    person = account.name_of(db, remark.person_id)
    said.push(Said {
      position: row.key().1,
      at: remark.at,
      person,
      kind: remark.kind,
      words: remark.words,
    })
  }

  said
}
