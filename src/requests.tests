// Plays generated weeks in the shop against the real server. After each step, what the server says
// is compared with a plain model, which shares no code with it.
import time { Date }
import server/scenarios { TestClient, wait }
import ../share/hours { Hours }
import ./answers
import ./bench
import ./main { march, play }
import ./queue { QueuedJob }
import ./shop { agree, ask, cancel, estimate, open_shop, order, own_setbacks, set_need_by }

// Picks a person, a job or a request, by counting round those that there are.
type Pick = Int where 0 <= it <= 5
type Days = Int where 0 <= it <= 6
type Estimate = Int where 1 <= it <= 20

type Step =
  | order(owner: Pick, due_in: Days)
  | ask(job: Pick, ahead_of: Pick)
  | agree(request: Pick, person: Pick)
  | decline(request: Pick, person: Pick)
  | new_date(job: Pick, due_in: Days)
  | new_estimate(job: Pick, hours: Estimate)
  | cancel(job: Pick)
  | start
  | finish_and_go_home
  | go_home

type Steps = List<Step> where it.size <= 20

data Asked { id: Text, job: Int, passing: List<Int>, agreed: Map<Int, Date> = Map() }

data Model {
  lead: TestClient,
  people: Map<Text, TestClient>,
  today: Int = 1,
  asked: List<Asked> = [],
}

test "whatever happens, exactly those who would be made late or later are asked" (steps: Steps)
    with scenarios {
  set_time_limit(120s)
  play(() => {
    shop = open_shop()
    people =
      Map.of([("ann", shop.ann), ("bo", shop.bo), ("cy", shop.cy)], pair => (Text(pair.0), pair.1))
    var model = Model { lead: shop.lead, people }
    busy_start: List<Step> = [
      :order(0, 0), :order(1, 1), :order(2, 4), :order(0, 2), :order(2, 1), :ask(4, 0), :ask(3, 1),
      :agree(0, 1),
    ]

    for step in busy_start + steps {
      // Many steps make no sense, and should be refused. None should break one of the rules.
      model.take_step(step) catch e { expect e.kind is :invalid | :forbidden | :not_found }
      model.check()
    }
  })
}

fn Model.take_step(edit self, step: Step) {
  jobs = @lead.send(Server.queue.list())
  if jobs.is_empty() and step is not :order(_, _) { return }
  match step {
    :order(owner, due_in) => _ = order(pick(@people.values(), owner), "Grille", @today + due_in)
    :ask(job, ahead_of) => @ask_to_pass(jobs, job % jobs.size, ahead_of % jobs.size)
    :agree(request, person) => @give_consent(request % @asked.size, pick(@people.values(), person))
    :decline(request, person) =>
      pick(@people.values(), person).send(Server.answers.decline(pick(@asked, request).id, ""))
    :new_date(job, due_in) =>
      set_need_by(@owner_of(pick(jobs, job)), pick(jobs, job).number, @today + due_in)
    :new_estimate(job, hours) => estimate(@lead, pick(jobs, job).number, Hours.units(hours * 100))
    :cancel(job) => cancel(@lead, pick(jobs, job).number)
    :start =>
      @lead.send(Server.bench.start(jobs.first_where(job => not job.is_started)?.number else 0))
    :finish_and_go_home => {
      @lead.send(Server.bench.finish(jobs[0].number))
      @go_home()
    }
    :go_home => @go_home()
  }
}

fn pick<T: Copy + Owned>(items: [T], n: Pick) -> T { items[n % items.size] }

fn Model.owner_of(self, job: QueuedJob) -> TestClient { @people.get(job.owner) else never }

fn Model.go_home(edit self) {
  wait(24h)
  @today += 1
}

fn Model.ask_to_pass(edit self, jobs: [QueuedJob], from: Int, to: Int) {
  if to >= from or jobs[to].is_started { return }
  id = ask(@owner_of(jobs[from]), jobs[from].number, ahead_of: jobs[to].number)
  @asked.push(Asked { id, job: jobs[from].number, passing: jobs[to..from].map(job => job.number) })
}

fn Model.give_consent(edit self, index: Int, person: TestClient) {
  shown = own_setbacks(person, @asked[index].id)
  agree(person, @asked[index].id)
  for setback in shown { @asked[index].agreed[setback.job] = setback.becomes }
}

// The day on which each job would finish, by working an hour at a time, 8 to a weekday.
fn Model.finishes(self, jobs: [QueuedJob]) -> Map<Int, Date> {
  var day = march(@today), finishes = Map<Int, Date>()
  var left_today = if day.weekday() <= 5 { 8 } else { 0 }
  for job in jobs {
    var hours = job.hours_left.units / 100
    while hours > 0 or day.weekday() > 5 {
      if left_today == 0 {
        day = day.plus_days(1) else never
        left_today = if day.weekday() <= 5 { 8 } else { 0 }
      } else {
        (hours, left_today) = (hours - 1, left_today - 1)
      }
    }

    finishes[job.number] = day
  }

  finishes
}

fn Model.check(self) {
  jobs = @lead.send(Server.queue.list())
  finishes = @finishes(jobs)
  expect jobs.map(job => job.finish) == finishes.values()
  for asked in @asked {
    shown = @lead.send(Server.requests.show(asked.id))
    if shown.summary.outcome is not :open { continue }

    mover = jobs.first_where(job => job.number == asked.job) else panic("it should have ended")
    var moved = jobs.filter(job => job.number != asked.job)
    to = moved.find_where(job => not job.is_started and asked.passing.has(job.number))
    moved.insert(to else panic("it should have ended"), mover)
    after = @finishes(moved)
    hurt = jobs.filter(job => after[job.number] > job.need_by and after[job.number] > job.finish)
    expect shown.affected.map(it => (it.setback.job, it.setback.becomes))
      == hurt.map(job => (job.number, after[job.number]))

    for it in shown.affected {
      if it.answer is :agreed { expect it.setback.becomes <= asked.agreed[it.setback.job] }
    }

    expect shown.affected.any(it => it.answer is :awaited)
  }
}
