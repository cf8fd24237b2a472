// Plays generated weeks in the shop, on the real server and on the model in plain_shop.tests. The
// two have to accept the same steps, and after each to agree on the queue, on every request and on
// which jobs have been put back.
import calls { CallError, Edit, Seen }
import random { Rng }
import sim
import time { Date }
import server/scenarios { Checkpoint, TestClient, checkpoint, kill, start, wait }
import ../share/calendar { Spell, Week, Weekday }
import ../share/hours { Hours }
import ../share/setback { Setback }
import ../share/standing { Standing }
import ./account { UserName }
import ./answers
import ./asking { Proposal }
import ./bench
import ./capacity
import ./jobs
import ./main { march, play }
import ./orders { Order, Terms }
import ./parts { PartDetails }
import ./people
import ./plain_shop { Delay, Person, PlainPart, PlainRequest, PlainShop, Verdict }
import ./queue
import ./records { Happening }
import ./requests { Answer, Outcome }
import ./shop { Shop, block_change, cancel, estimate, lift, numbers, open_shop, part_id, proposal }

with scenarios

// Picks a job or a request, by counting round those that there are.
type Pick = Int where 0 <= it <= 11
type Days = Int where 0 <= it <= 6
type Count = Int where 1 <= it <= 3
type Quarters = Int where 0 <= it <= 80
type SomeQuarters = Int where 8 <= it <= 48

// A step with no `by` is taken by someone who should be allowed to, if there's anyone.
type Step =
  | order(by: Person, part: PlainPart, quantity: Count, due_in: Days)
  | new_date(by: Person?, job: Pick, due_in: Days)
  | cancel(by: Person?, job: Pick)
  | new_estimate(by: Person?, job: Pick, hours: Quarters)
  | block(by: Person?, job: Pick, days_ahead: Days)
  | lift(by: Person?, job: Pick)
  | start(by: Person?, job: Pick?)
  | finish(by: Person?, job: Pick)
  | ask(by: Person?, job: Pick, ahead_of: Pick)
  | agree(by: Person?, request: Pick)
  | decline(by: Person?, request: Pick)
  | take_back(request: Pick)
  | withdraw(by: Person?, request: Pick)
  | part_hours(part: PlainPart, hours: SomeQuarters)
  | new_week(daily_hours: SomeQuarters, day_off: Days)
  | special_day(days_ahead: Days, hours: Quarters)
  | usual_day(days_ahead: Days)
  | other_zone
  | rename(by: Person, like: Person)
  | go_home
  | restart

fn Step.enters_figures(self) -> Bool {
  self is :new_estimate(_, _, _)
    | :block(_, _, _)
    | :lift(_, _)
    | :part_hours(_, _)
    | :new_week(_, _)
    | :special_day(_, _)
    | :usual_day(_)
    | :other_zone
}

type Steps = List<Step> where it.size <= 20
type FewSteps = List<Step> where it.size <= 6

// This leaves two requests open, of which one has a consent.
const busy_start: List<Step> = [
  :order(:ann, :grille, 1, 0), :order(:bo, :grille, 1, 1), :order(:cy, :grille, 1, 4),
  :order(:ann, :grille, 1, 2), :order(:cy, :grille, 1, 1), :ask(none, 4, 0), :ask(none, 3, 1),
  :agree(some(:bo), 1),
]

test "whatever happens, exactly those who would be made late or later are asked" (steps: Steps) {
  set_time_limit(120s)
  play_steps(busy_start + steps)
}

// With these figures, neither of those requests has anybody left to ask.
const slips: List<Step> = [:special_day(0, 80), :part_hours(:grille, 8)]

test "whatever happens, a request that waits for its asker alone moves only on their yes" (
  steps: Steps,
) {
  set_time_limit(120s)
  play_steps(busy_start + slips + steps)
}

// Bo has agreed, but with his new date the move wouldn't hurt him. He then has his old date again.
test "whatever happens, a yes can be taken back, and then doesn't count" (
  meanwhile: FewSteps,
  afterward: FewSteps,
) {
  set_time_limit(120s)
  second_thoughts: List<Step> = [:take_back(1), :new_date(none, 1, 1), :agree(some(:ann), 1)]
  play_steps(busy_start + [:new_date(none, 1, 6)] + meanwhile + second_thoughts + afterward)
}

// These leave waits that some jobs fit and others don't.
const blocks: List<Step> = [
  :order(:bo, :grille, 2, 3), :order(:lead, :bracket, 1, 0), :block(none, 0, 2), :block(none, 2, 4),
]

test "whatever happens, the shop works around its blocked jobs" (steps: Steps) {
  set_time_limit(120s)
  play_steps(busy_start + blocks + steps)
}

// Short lists seldom get as far as a second lapse, or a move that lets another through.
test "the server and the model agree through a long and busy spell" (seed: sim.Seed) {
  set_time_limit(120s)
  var rng = random.new(seed)
  play_steps(busy_start + List.filled_by(80, _ => likely_step(edit rng)))
}

fn likely_step(edit rng: Rng) -> Step {
  person = Person.all[rng.below(4)]
  by = if rng.chance(0.15) { some(person) } else { none }
  (job, days, part) = (rng.below(12), rng.below(7), PlainPart.all[rng.below(2)])
  request = rng.below(3)
  match rng.below(64) {
    0..=6 => :order(person, part, rng.between(1, 2), days)
    7..=10 => :new_date(by, job, days)
    11 => :cancel(by, job)
    12..=14 => :new_estimate(by, job, rng.below(50))
    15..=17 => :start(by, if rng.chance(0.2) { some(job) } else { none })
    18..=19 => :finish(by, rng.below(2))
    20..=29 => :ask(by, job, rng.below(4))
    30..=39 => :agree(by, request)
    40 => :decline(by, request)
    41 => :withdraw(by, request)
    42 => :part_hours(part, rng.between(8, 48))
    43 => :new_week(rng.between(16, 48), days)
    44..=45 => :special_day(days, rng.below(3) * 22)
    46 => if rng.chance(0.5) { :usual_day(days) } else { :restart }
    47..=48 => :other_zone
    49..=50 => :rename(person, Person.all[rng.below(4)])
    51..=56 => :block(by, job, days)
    57..=58 => :lift(by, job)
    59..=60 => :take_back(request)
    else => :go_home
  }
}

// Jobs are started on different days, given new hours, and done in any order.
test "a job that's done takes back only hours that were counted since it was started" (
  seed: sim.Seed,
) {
  set_time_limit(120s)
  var rng = random.new(seed)
  play_steps(List.filled_by(40, _ => bench_steps(edit rng)).flat_map(it => it))
}

fn bench_steps(edit rng: Rng) -> List<Step> {
  match rng.below(12) {
    0..=2 => [:order(:ann, :grille, rng.between(1, 3), 6), :start(none, none)]
    3..=4 => [:finish(none, rng.below(12))]
    5..=6 => [:new_estimate(none, rng.below(2), rng.below(81))]
    7 => [:other_zone]
    else => [:go_home]
  }
}

// The model, and what it takes to say the same things to the server.
data Twins {
  model: PlainShop = PlainShop {},
  clients: List<TestClient>,  // by Person, as are the ids and names
  person_ids: List<Text>,
  shown_names: List<UserName> = names,
  request_ids: List<Text> = [],
  zone: Text = "UTC",
}

const names: List<UserName> = ["ann", "bo", "cy", "Admin"]
const part_names: List<Text> = ["Bracket", "Grille"]

fn play_steps(steps: [Step]) {
  play(() => {
    Shop { lead, ann, bo, cy } = open_shop()
    listed = lead.send(Server.people.list())
    person_ids = names.map(name => listed.first_where(it => it.name == name)?.id else never)
    var twins = Twins { clients: [ann, bo, cy, lead], person_ids }
    for step in steps {
      (since, order_before) = (checkpoint(), numbers(twins.client(:lead)))
      model_before = copy twins.model
      twins.take_step(step)
      if step.enters_figures() { expect numbers(twins.client(:lead)) == order_before }
      earlier = twins.questions()
      twins.model.review(has_new_figures: step.enters_figures())
      twins.compare_questions(since, twins.questions().filter(it => not earlier.has(it)))
      if step is :block(_, _, _) | :lift(_, _) { twins.compare_block_mail(since, model_before) }
      twins.compare_queues()
      twins.compare_requests()
      if twins.model.put_backs != model_before.put_backs { twins.compare_histories(:lead) }
    }

    // A history is never rewritten, so a line that shouldn't be there is still there now.
    for person in Person.all { twins.compare_histories(person) }
  })
}

fn date(day: Int) -> Date { march(1).plus_days(day) else never }
fn address(person: Person) -> Text { "{person.name.replace("lead", "admin")}@example.com" }
fn reason_for(request: Int) -> Text { "Reason {request}" }
fn quarters(count: Int) -> Hours { Hours.units(count * 25) }
fn Twins.client(self, person: Person) -> TestClient { @clients[Int(person)] }

fn Twins.setback(self, delay: Delay) -> Setback {
  Delay { job, owner, due, was, becomes } = delay
  owner_id = @person_ids[Int(owner)]
  Setback { job, owner_id, need_by: date(due), was: date(was), becomes: date(becomes) }
}

fn verdict_on(call: fn() fails CallError) -> Verdict {
  call() catch e {
    expect e.kind is :invalid | :forbidden | :not_found and e.code is none
    return if e.kind is :not_found { :hidden } else { :refused }
  }

  :done
}

// ## Taking a step in both

fn Twins.take_step(edit self, step: Step) {
  (lead, today) = (@client(:lead), @model.today)
  match step {
    :order(by, part, quantity, due_in) => {
      id = part_id(lead, part_names[Int(part)])
      wanted = Order { part_id: id, quantity, need_by: date(today + due_in) }
      @model.order(by, part, quantity, today + due_in)
      expect @client(by).send(Server.orders.quote(id, quantity))?.finish
        == date(@model.finishes(@model.queue)[@model.jobs_ordered])
      expect @client(by).send(Server.orders.place(wanted)) == @model.jobs_ordered
    }
    :new_date(_, job, _)
      | :cancel(_, job)
      | :new_estimate(_, job, _)
      | :block(_, job, _)
      | :lift(_, job)
      | :finish(_, job)
      | :ask(_, job, _) => @act_on_job(step, job)
    :start(_, job) => @act_on_job(step, job else (@model.next_to_start() else 0))
    :agree(by, request) | :decline(by, request) | :withdraw(by, request) =>
      @answer(step, by, request)
    :take_back(request) => @answer(step, none, request)
    :part_hours(part, hours) => {
      name = part_names[Int(part)]
      was = PartDetails { name, hours: @model.part_hours[Int(part)] }
      change = Edit.of(was, PartDetails { name, hours: quarters(hours) })
      _ = lead.send(Server.parts.change(part_id(lead, name), change))
      @model.part_hours[Int(part)] = quarters(hours)
    }
    :new_week(daily_hours, day_off) => {
      was = @week()
      @model.daily_hours = quarters(daily_hours)
      @model.days_off = [day_off, 6]
      _ = lead.send(Server.capacity.set_week(Edit.of(was, @week())))
    }
    :special_day(days_ahead, hours) => {
      day = today + days_ahead
      was = Spell { last: date(day), hours: @model.hours_on(day), note: "" }
      change = Edit.of(was, Spell { ..was, hours: quarters(hours) })
      _ = lead.send(Server.capacity.set_days(date(day), change))
      @model.special_days[day] = quarters(hours)
    }
    :usual_day(days_ahead) => {
      day = today + days_ahead
      lead.send(Server.capacity.reset_days(date(day), date(day)))
      _ = @model.special_days.swap_remove(day)
    }
    :other_zone => {
      // Steps are taken soon after 09:00 in UTC, when it's still yesterday in Honolulu.
      (zone, days) = if @zone == "UTC" { ("Pacific/Honolulu", -1) } else { ("UTC", 1) }
      _ = lead.send(Server.capacity.set_zone(Edit.of<Text?>(@zone, zone)))
      @zone = zone
      @model.turn_clock(days)
    }
    :rename(by, like) => {
      change = Edit.of(@shown_names[Int(by)], names[Int(like)])
      @shown_names[Int(by)] = @client(by).send(Server.account.rename(change))
    }
    :go_home => {
      wait(24h)
      @model.turn_clock(1)
    }
    :restart => {
      kill()
      start([])
    }
  }
}

fn Twins.week(self) -> Week {
  workdays = Weekday.all.filter(day => not @model.days_off.has(Int(day)))
  Week { daily_hours: @model.daily_hours, workdays }
}

fn Twins.act_on_job(edit self, step: Step, pick: Int) {
  if @model.queue.is_empty() { return }
  place = pick % @model.queue.size
  job = copy @model.queue[place]
  match step {
    :new_date(by, _, due_in) => {
      (person, due) = (by else job.owner, @model.today + due_in)
      was = Terms { need_by: date(job.due), note: "" }
      call = Server.orders.change(job.number, Edit.of(was, Terms { ..was, need_by: date(due) }))
      verdict = verdict_on(() => _ = @client(person).send(call))
      expect verdict == @model.set_due(person, place, due)
    }
    :cancel(by, _) => {
      verdict = verdict_on(() => cancel(@client(by else :lead), job.number))
      expect verdict == @model.cancel(by else :lead, place)
    }
    :new_estimate(by, _, hours) => {
      verdict = verdict_on(() => estimate(@client(by else :lead), job.number, quarters(hours)))
      expect verdict == @model.estimate(by else :lead, place, quarters(hours))
    }
    :block(by, _, days_ahead) => {
      (client, day) = (@client(by else :lead), @model.clock_day + days_ahead)
      verdict = verdict_on(() => _ = client.send(block_change(client, job.number, date(day))))
      expect verdict == @model.block(by else :lead, place, day)
    }
    :lift(by, _) => {
      verdict = verdict_on(() => lift(@client(by else :lead), job.number))
      expect verdict == @model.block(by else :lead, place, none)
    }
    :start(by, _) => {
      dates = @model.finishes(@model.queue)
      verdict = verdict_on(() => @client(by else :lead).send(Server.bench.start(job.number)))
      expect verdict == @model.start(by else :lead, place)
      expect @model.finishes(@model.queue) == dates
    }
    :finish(by, _) => {
      verdict = verdict_on(() => @client(by else :lead).send(Server.bench.finish(job.number)))
      expect verdict == @model.finish(by else :lead, place)
    }
    :ask(by, _, ahead_of) => @ask(by else job.owner, place, ahead_of % @model.queue.size)
    else => never
  }
}

// The server is sent what the model says that the move would do, and refuses it if that's wrong.
fn Twins.ask(edit self, by: Person, from: Int, to: Int) {
  (job, ahead_of) = (@model.queue[from].number, @model.queue[to].number)
  var moved = copy @model.queue
  moved.insert(to, moved.remove(from))
  setbacks = @model.delays(moved).map(delay => @setback(delay))
  expected = Proposal { job, ahead_of, finish: date(@model.finishes(moved)[job]), setbacks }
  verdict = @model.ask(by, from, to)
  asker = @client(by)
  if verdict is :done { expect proposal(asker, job, ahead_of) == expected }
  asking = Server.asking.ask(Seen.of(expected), reason_for(@request_ids.size))
  expect verdict_on(() => @request_ids.push(asker.send(asking))) == verdict
}

// Counts back from the newest request. Someone who is named may pick one that has ended.
fn Twins.answer(edit self, step: Step, by: Person?, pick: Int) {
  var choices = List<Int>()
  for index, request in reverse @model.requests {
    if by is not none or request.ending is :open { choices.push(index) }
  }

  if choices.is_empty() { return }
  index = choices[pick % choices.size]
  (id, request) = (@request_ids[index], copy @model.requests[index])
  person = by else rightful(step, request)
  client = @client(person)
  verdict = verdict_on(() => match step {
    :agree(_, _) => {
      own = request.delays.filter(it => it.owner == person).map(it => @setback(it))
      client.send(Server.answers.agree(id, Seen.of(own), ""))
    }
    :decline(_, _) | :take_back(_) => client.send(Server.answers.withhold_consent(id, ""))
    else => client.send(Server.answers.withdraw(id))
  })

  expect verdict == match step {
    :agree(_, _) => @model.requests[index].agree(person)
    :decline(_, _) | :take_back(_) => @model.requests[index].decline(person)
    else => @model.requests[index].withdraw(person)
  }
}

fn rightful(step: Step, request: PlainRequest) -> Person {
  if step is :withdraw(_, _) { return request.asker }
  if step is :take_back(_) { return request.agreed.last()?.owner else request.asker }
  Person.all.first_where(person => request.awaits(person)) else never
}

// ## Comparing them

fn Twins.compare_queues(self) {
  (bookings, next) = (@model.bookings(@model.queue), @model.next_to_start())
  listed = @client(:lead).send(Server.queue.list())
  expect listed.map(job => job.number) == @model.queue.map(job => job.number)
  for place, job in @model.queue {
    (shown, finish) = (listed[place], bookings[job.number].last_day)
    is_blocked = @model.is_blocked(job)
    expect shown.blocked_until == if is_blocked { job.earliest.map(date) } else { none }
    expect (shown.is_next, shown.may_start) == (place == next, place == next and not is_blocked)
    expect shown.start == date(bookings[job.number].first_day)
    expect (shown.is_started, shown.hours_left) == (job.is_started, @model.hours_left(job))
    expect (shown.need_by, shown.finish) == (date(job.due), date(finish))
    expect shown.days_late == max(0, finish - job.due)
  }
}

fn Twins.compare_requests(self) {
  for index, request in @model.requests {
    shown = @client(:lead).send(Server.requests.show(@request_ids[index]))
    expect shown.summary.outcome == outcome_of(request)
    expect shown.summary.standing == plain_standing(request, :lead)
    expect shown.affected.map(it => (it.setback, it.answer))
      == request.delays.map(delay => (@setback(delay), plain_answer(request, delay)))
    if request.ending is :open {
      moved = @model.moved_queue(request.job, request.passing) else never
      expect shown.gain.was == date(@model.finishes(@model.queue)[request.job])
      expect shown.gain.becomes == date(@model.finishes(moved)[request.job])
    }
  }

  for person in Person.all {
    client = @client(person)
    var open = List<(Text, Standing, Bool)>(), ended = List<Text>()
    for index, request in @model.requests {
      id = @request_ids[index]
      who_asked = Server.requests.asker_address(id)
      if not request.is_seen_by(person) {
        expect client.send(who_asked) fails e and e.kind is :not_found
        continue
      }

      expect client.send(who_asked) == address(request.asker)
      if request.ending is :open {
        open.push((id, plain_standing(request, person), request.awaits(person)))
      } else {
        ended.push(id)
      }
    }

    listed = client.send(Server.requests.open())
    expect listed.map(it => (it.id, it.standing, it.standing.needs_answer())) == open
    expect client.send(Server.requests.ended()).map(it => it.id) == ended.reversed()
  }
}

// This takes in the jobs that have left the queue too.
fn Twins.compare_histories(self, reader: Person) {
  for number in 1..=@model.jobs_ordered {
    expected = @model.put_backs.filter(it => it.job == number).map(line => {
      request = @model.requests[line.request]
      what = Happening.put_back(by_job: request.job, was: date(line.was), now: date(line.becomes))
      reason = if request.is_seen_by(reader) { some(reason_for(line.request)) } else { none }
      (Text(@shown_names[Int(request.asker)]), what, reason)
    })

    history = @client(reader).send(Server.jobs.show(number)).history
    lines = history.reversed().filter(line => line.what is :put_back(_, _, _))
    expect lines.map(line => (copy line.by, copy line.what, copy line.reason)) == expected
  }
}

// An answer that the model is waiting for.
data Question { person: Person, id: Text, is_for_asker_alone: Bool }

fn Twins.questions(self) -> List<Question> {
  var questions = List<Question>()
  for index, request in @model.requests {
    for person in Person.all {
      if not request.awaits(person) { continue }
      id = @request_ids[index]
      questions.push(Question { person, id, is_for_asker_alone: request.waits_for_asker })
    }
  }

  questions
}

// Whoever a request has begun to wait for gets one mail that asks them, and nobody else gets any.
fn Twins.compare_questions(self, since: Checkpoint, asked: [Question]) {
  wait(2s)
  for person in Person.all {
    mails = since.outgoing_calls("MAIL {address(person)}")
    questions =
      mails.filter(mail => mail.body.contains(" asks ") or mail.body.contains("your answer"))
    for id in @request_ids {
      expect questions.count(mail => mail.body.contains(id))
        == asked.count(it => it.person == person and it.id == id)
    }

    // A colleague who is asked is given the asker's address, and no mail gives any other.
    for mail in mails {
      var rest = copy mail.body
      index = @request_ids.find_where(id => mail.body.contains(id))
      if index.map(it => @model.requests[it].asker) is some(asker) and asker != person {
        who = "{@shown_names[Int(asker)]} ({address(asker)})"
        expect mail.body.contains("{who} asks ")
        rest = rest.replace(who, "")
      }

      expect not rest.contains("@")
    }
  }
}

// The job's owner gets one mail about its block, and so does anyone else that it sets back.
fn Twins.compare_block_mail(self, since: Checkpoint, before: PlainShop) {
  (was, becomes) = (before.finishes(before.queue), @model.finishes(@model.queue))
  changed = @model.queue.first_where(job => not before.queue.has(job))
  for person in Person.all {
    mails = since.outgoing_calls("MAIL {address(person)}").filter(it => it.body.contains("/jobs/"))
    set_back = @model.queue.filter(job => {
      job.owner == person and job != changed and becomes[job.number] > max(job.due, was[job.number])
    })

    is_told = person != :lead and (changed?.owner == person or not set_back.is_empty())
    expect mails.size == if is_told { 1 } else { 0 }
    for mail in mails {
      expect @model.queue.filter(job => mail.body.contains("(job {job.number})")) == set_back
    }
  }
}

fn outcome_of(request: PlainRequest) -> Outcome {
  match request.ending {
    :open => :open
    :moved => :moved
    :declined(_) => :declined
    :withdrawn => :withdrawn
    :overtaken => :overtaken
    :blocked => :blocked
  }
}

fn plain_answer(request: PlainRequest, delay: Delay) -> Answer {
  lacks_consent = request.awaits(delay.owner) and not request.waits_for_asker
  if delay.owner == request.asker and not lacks_consent { return :own }
  if request.ending == :declined(delay.owner) { return :declined }
  if request.has_consent_for(delay) { :agreed } else { :awaited }
}

fn plain_standing(request: PlainRequest, person: Person) -> Standing {
  is_hurt = request.delays.any(delay => delay.owner == person)
  has_agreed = request.agreed.any(delay => delay.owner == person)
  if request.ending is not :open { return :ended }
  if person == request.asker {
    if request.waits_for_asker { return :held }
    return if request.awaits(person) { :costs_more } else { :asking }
  }

  match (is_hurt, has_agreed) {
    (true, false) => :asked
    (true, true) => :agreed
    (false, true) => :agreed_but_unhurt
    (false, false) => :unaffected
  }
}
