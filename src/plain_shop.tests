// The shop as NOTES.md describes it, with no server. It shares no code with the server and is told
// nothing by it, so that model_comparison.tests can compare the two. Days count from Monday the 1st
// as 0.
import ../share/hours { Hours }

pub type Person = ann | bo | cy | lead
pub type PlainPart = bracket | grille

// A request that's `hidden` from someone looks to them as if it didn't exist.
pub type Verdict = done | refused | hidden

pub data PlainJob {
  number: Int,
  owner: Person,
  part: PlainPart,
  quantity: Int,
  due: Int,
  own_hours: Hours? = none,  // what's left, once it has been started or estimated
  is_started: Bool = false,

  // The hours that each job had left when this one was started, or that it has been given since.
  others_had: Map<Int, Hours> = Map(),
  earliest: Int? = none,
}

pub data Delay { job: Int, owner: Person, due: Int, was: Int, becomes: Int }

// A line in a job's history. `request` counts from the oldest.
pub data PutBack { job: Int, request: Int, was: Int, becomes: Int }

pub type Ending = open | moved | declined(Person) | withdrawn | overtaken | blocked

pub data PlainRequest {
  job: Int,
  asker: Person,
  passing: List<Int>,
  ending: Ending = :open,
  delays: List<Delay> = [],
  agreed: List<Delay> = [],
  put_to: List<Person> = [],
  waits_for_asker: Bool = false,
}

pub data PlainShop {
  clock_day: Int = 0,  // in the shop's zone
  today: Int = 0,      // the latest that it has ever been
  used_today: Hours = 0,
  daily_hours: Hours = 8,
  days_off: List<Int> = [5, 6],
  special_days: Map<Int, Hours> = Map(),
  part_hours: List<Hours> = [4, 8],
  jobs_ordered: Int = 0,
  queue: List<PlainJob> = [],
  requests: List<PlainRequest> = [],  // oldest first
  put_backs: List<PutBack> = [],      // in the order of the moves
}

// Every figure in the generated weeks is a multiple of this.
const quarter: Hours = 0.25

// ## Dates

pub fn PlainShop.hours_on(self, day: Int) -> Hours {
  usual: Hours = if @days_off.has(day % 7) { 0 } else { @daily_hours }
  @special_days.get(day) else usual
}

pub fn PlainShop.hours_left(self, job: PlainJob) -> Hours {
  job.own_hours else (@part_hours[Int(job.part)] * job.quantity)
}

pub fn PlainShop.is_blocked(self, job: PlainJob) -> Bool {
  job.earliest is some(day) and day > @clock_day
}

// Where a job is on a wall chart that has a square for each quarter of an hour.
pub data Booking { first_square: Int, first_day: Int, last_day: Int }

// By each job's number.
pub fn PlainShop.bookings(self, jobs: [PlainJob]) -> Map<Int, Booking> {
  var days = List<Int>(), taken = List<Bool>(), next_day = @today, bookings = Map<Int, Booking>()
  for job in jobs {
    size = @hours_left(job).units / quarter.units
    var square = 0, in_a_row = 0
    while in_a_row < max(size, 1) {
      while square == days.size {
        free = @hours_on(next_day) - if next_day == @today { @used_today } else { 0 }
        days.grow_by(max(0, free.units / quarter.units), next_day)
        taken.grow_by(days.size - taken.size, false)
        next_day += 1
      }

      is_usable = not taken[square] and days[square] >= (job.earliest else @today)
      in_a_row = if is_usable { in_a_row + 1 } else { 0 }
      square += 1
    }

    first_square = square - in_a_row
    for at in first_square..first_square + size { taken[at] = true }

    // A job that's past its estimate finishes when those ahead of it do.
    last_day = days[max(0, first_square + size - 1)]
    first_day = min(days[first_square], last_day)
    bookings[job.number] = Booking { first_square, first_day, last_day }
  }

  bookings
}

pub fn PlainShop.finishes(self, jobs: [PlainJob]) -> Map<Int, Int> {
  bookings = @bookings(jobs)
  Map.of(jobs, job => (job.number, bookings[job.number].last_day))
}

pub fn PlainShop.next_to_start(self) -> Int? {
  bookings = @bookings(@queue)
  waiting = @queue.filter(job => not job.is_started)
  next = try waiting.min_by(job => bookings[job.number].first_square)
  @queue.find_where(job => job.number == next.number)
}

// The clock goes back if the shop's zone is moved west, but a day that's over stays over.
pub fn PlainShop.turn_clock(edit self, days: Int) {
  @clock_day += days
  while @today < @clock_day { @pass_night() }
}

fn PlainShop.pass_night(edit self) {
  var free = max(0, @hours_on(@today) - @used_today)
  for edit job in @queue {
    if not job.is_started { continue }
    left = job.own_hours else never
    job.own_hours = max(0, left - free)
    free = max(0, free - left)
  }

  @today += 1
  @used_today = 0
}

// ## Jobs, each of which is given by its place in the queue

pub fn PlainShop.order(edit self, owner: Person, part: PlainPart, quantity: Int, due: Int) {
  @jobs_ordered += 1
  @queue.push(PlainJob { number: @jobs_ordered, owner, part, quantity, due })
}

pub fn PlainShop.set_due(edit self, by: Person, place: Int, due: Int) -> Verdict {
  if by != @queue[place].owner { return :refused }
  @queue[place].due = due
  :done
}

pub fn PlainShop.cancel(edit self, by: Person, place: Int) -> Verdict {
  if by != :lead and (by != @queue[place].owner or @queue[place].is_started) { return :refused }
  _ = @queue.remove(place)
  :done
}

pub fn PlainShop.estimate(edit self, by: Person, place: Int, hours: Hours) -> Verdict {
  if by != :lead or (hours == 0 and not @queue[place].is_started) { return :refused }
  if hours != @hours_left(@queue[place]) { @queue[place].own_hours = hours }
  number = @queue[place].number
  for edit job in @queue {
    if job.others_had.has(number) { job.others_had[number] = hours }
  }

  :done
}

pub fn PlainShop.start(edit self, by: Person, place: Int) -> Verdict {
  if by != :lead or place != @next_to_start() or @is_blocked(@queue[place]) { return :refused }
  job = @queue.remove(place)
  others_had = Map.of(@queue, other => (other.number, @hours_left(other)))
  started = PlainJob {
    ..job,
    own_hours: @hours_left(job),
    is_started: true,
    others_had,
    earliest: none,
  }

  @queue.insert(@queue.count(it => it.is_started), started)
  :done
}

// With no day, this lifts the block.
pub fn PlainShop.block(edit self, by: Person, place: Int, until: Int?) -> Verdict {
  if by != :lead or @queue[place].is_started { return :refused }
  if until is some(day) and day <= @clock_day { return :refused }
  if until is none and not @is_blocked(@queue[place]) { return :refused }
  @queue[place].earliest = until
  :done
}

pub fn PlainShop.finish(edit self, by: Person, place: Int) -> Verdict {
  if by != :lead or not @queue[place].is_started { return :refused }
  had = copy @queue[place].others_had
  for _ in 0..@hours_left(@queue[place]).units / quarter.units {
    if @used_today < @hours_on(@today) {
      @used_today += quarter
    } else if @queue[..place].find_last_where(job => @hours_left(job) < had[job.number])
        is some(ahead) {
      @queue[ahead].own_hours = @hours_left(@queue[ahead]) + quarter
    }
  }

  _ = @queue.remove(place)
  :done
}

// ## Requests

// The queue if this job went ahead of those of `passing` that are waiting, or none if none is.
pub fn PlainShop.moved_queue(self, number: Int, passing: [Int]) -> List<PlainJob>? {
  mover = try @queue.first_where(job => job.number == number and not job.is_started)
  var others = @queue.filter(job => job.number != number)
  to = try others.find_where(job => not job.is_started and passing.has(job.number))
  others.insert(to, mover)
  others
}

// The jobs that would be late or later if the queue were `moved`.
pub fn PlainShop.delays(self, moved: [PlainJob]) -> List<Delay> {
  (was, becomes) = (@finishes(@queue), @finishes(moved))
  @queue.filter(job => becomes[job.number] > max(job.due, was[job.number])).map(job => Delay {
    job: job.number,
    owner: job.owner,
    due: job.due,
    was: was[job.number],
    becomes: becomes[job.number],
  })
}

pub fn PlainRequest.has_consent_for(self, delay: Delay) -> Bool {
  @agreed.any(agreed => {
    agreed.job == delay.job
      and delay.becomes <= agreed.becomes
      and delay.becomes - delay.due <= agreed.becomes - agreed.due
      and delay.becomes - delay.was <= agreed.becomes - agreed.was
  })
}

fn PlainRequest.unanswered(self, delays: [Delay]) -> List<Person> {
  delays.filter(it => not @has_consent_for(it)).map(it => it.owner)
}

pub fn PlainRequest.awaits(self, person: Person) -> Bool {
  if @ending is not :open { return false }
  if @waits_for_asker { person == @asker } else { @unanswered(@delays).has(person) }
}

pub fn PlainRequest.is_seen_by(self, person: Person) -> Bool {
  person == :lead or person == @asker or @put_to.has(person)
}

pub fn PlainShop.ask(edit self, by: Person, from: Int, to: Int) -> Verdict {
  job = @queue[from].number
  is_asked_for = @requests.any(request => request.job == job and request.ending is :open)
  if by != @queue[from].owner or is_asked_for or to >= from or @queue[to].is_started {
    return :refused
  }

  if @is_blocked(@queue[from]) { return :refused }
  passing = @queue[to..from].map(it => it.number)
  agreed = @delays(@moved_queue(job, passing) else never).filter(delay => delay.owner == by)
  @requests.push(PlainRequest { job, asker: by, passing, agreed })
  :done
}

pub fn PlainRequest.agree(edit self, by: Person) -> Verdict {
  if not @is_seen_by(by) { return :hidden }
  if not @awaits(by) { return :refused }
  @agreed += @delays.filter(delay => delay.owner == by)
  if by == @asker { @waits_for_asker = false }
  :done
}

// A no from someone who has agreed, and whom the move wouldn't hurt now, only takes back their yes.
pub fn PlainRequest.decline(edit self, by: Person) -> Verdict {
  if not @is_seen_by(by) { return :hidden }
  if @ending is not :open or by == @asker { return :refused }
  if @delays.any(delay => delay.owner == by) {
    @ending = :declined(by)
  } else if @agreed.any(delay => delay.owner == by) {
    @agreed.retain(delay => delay.owner != by)
  } else {
    return :refused
  }

  :done
}

pub fn PlainRequest.withdraw(edit self, by: Person) -> Verdict {
  if not @is_seen_by(by) { return :hidden }
  if @ending is not :open or by != @asker { return :refused }
  @ending = :withdrawn
  :done
}

// What happens by itself after each step.
pub fn PlainShop.review(edit self, has_new_figures: Bool) {
  blocked = @queue.filter(job => @is_blocked(job)).map(job => job.number)
  for edit request in @requests {
    if request.ending is :open and blocked.has(request.job) { request.ending = :blocked }
  }

  if has_new_figures {
    for index in 0..@requests.size {
      if @has_nobody_to_ask(@requests[index]) { @requests[index].waits_for_asker = true }
    }
  }

  while @grant_oldest() {}

  for index in 0..@requests.size {
    var request = @requests[index]
    if request.ending is not :open { continue }
    if @moved_queue(request.job, request.passing) is some(moved) {
      request.delays = @delays(moved)
      unanswered = request.unanswered(request.delays)
      request.agreed.retain(delay => not unanswered.has(delay.owner))
      request.put_to += unanswered
      if not unanswered.is_empty() { request.waits_for_asker = false }
    } else {
      request.ending = :overtaken
    }

    @requests[index] = request
  }
}

fn PlainShop.has_nobody_to_ask(self, request: PlainRequest) -> Bool {
  moved = @moved_queue(request.job, request.passing) else return false
  request.ending is :open and request.unanswered(@delays(moved)).is_empty()
}

fn PlainShop.grant_oldest(edit self) -> Bool {
  for index in 0..@requests.size {
    request = @requests[index]
    if request.ending is not :open or request.waits_for_asker { continue }
    moved = @moved_queue(request.job, request.passing) else continue
    delays = @delays(moved)
    if request.unanswered(delays).is_empty() {
      @requests[index] = PlainRequest { ..request, ending: :moved, delays }
      (was, becomes) = (@finishes(@queue), @finishes(moved))
      for job, day in becomes {
        if job != request.job and day > was[job] {
          @put_backs.push(PutBack { job, request: index, was: was[job], becomes: day })
        }
      }

      @queue = moved
      return true
    }
  }

  false
}
