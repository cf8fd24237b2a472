// Where a designer chooses how far to move up, and sees whom that would hurt before asking.
import calls
import icons { Icon }
import locale
import router
import ../../share/lateness { days_late }
import ../../share/setback { Setback }
import ../../src/asking { Cost, Place, Plan }
import ../../src/queue { QueuedJob }
import ./dates { DateChange, Lateness, day_text, lateness_text }
import ./layout { Shell }

view MoveScreen(number: Int) at "/jobs/{number}/move" in Shell {
  live plan = await Server.asking.plan(number)
  live job = @plan.job

  // The number of the job to go ahead of. It stays put if the queue changes, unless that job goes.
  var chosen = suggestion(@plan)
  live first = @plan.places.find_where(place => place.passed.number == @chosen)
  live answer = Server.asking.cost(number, @chosen)
  live cost = @answer else none
  var reason = ""

  <title>"Move up {@job.title}"</title>
  <main class="flow">
    <header>
      <hgroup>
        <h1>"Move up {@job.title}"</h1>
        <p>"You need it by {day_text(@job.need_by)}. Choose the job that it should go ahead of."</p>
      </hgroup>
    </header>
    if @job.request_id is some(id) {
      <p class="empty">"You've already asked. " <a href="/requests/{id}">"See how it stands"</a></p>
    } else if @job.blocked_until is some(day) {
      <p class="empty">"This job is blocked until {day_text(day)}, so it can't move up."</p>
    } else if @plan.places.is_empty() {
      <p class="empty">"There's nothing ahead of this job that it could pass."</p>
    } else {
      <div class="with-aside">
        <div class="places" role="radiogroup" aria-label="Go ahead of">
          for started in @plan.started { <StartedRow job={started}/> }
          for index, place in @plan.places key place.passed.number {
            <PlaceRow
              place={place}
              job={@job}
              is_chosen={index == @first}
              is_passed={@first is some(first) and index >= first}
              setbacks={@cost?.proposal.setbacks}
              on.choose={@chosen = place.passed.number}
            />
          }
          <OwnRow job={@job}/>
        </div>
        <aside class="ask">
          if @first is none {
            <p class="alert">"The queue has changed. Choose a job to go ahead of."</p>
          } else if @cost is some(cost) {
            <AskForm job={@job} cost={cost} reason={edit @reason} key={cost.proposal.ahead_of}/>
          } else {
            <div class="card" aria-busy="true"><h2>"What this would do"</h2></div>
          }
        </aside>
      </div>
    }
  </main>
}

// The shortest move that gets a late job there in time, or else as early as it can be.
fn suggestion(plan: Plan) -> Int? {
  earliest = (try plan.places.first()).finish
  goal = if plan.job.days_late > 0 { max(plan.job.need_by, earliest) } else { plan.job.finish }
  plan.places.last_where(place => place.finish <= goal)?.passed.number
}

fn owner_text(job: QueuedJob) -> Text {
  if job.is_mine { "You" } else { job.owner }
}

view StartedRow(job: QueuedJob) {
  <div class="choice fixed">
    <Icon name={icons.lock}/>
    <span class="two-lines">
      <strong>{job.title}</strong>
      <small>"{owner_text(job)} · started, so it can't be passed"</small>
    </span>
  </div>
}

// `setbacks` are those of the place that's chosen, once they've come.
view PlaceRow(
  place: Place,
  job: QueuedJob,
  is_chosen: Bool,
  is_passed: Bool,
  setbacks: List<Setback>?,
  on.choose,
) {
  live other = place.passed

  <label class="choice" class.chosen={is_chosen} class.passed={is_passed}>
    <input
      type="radio"
      name="place"
      aria-label="Ahead of job {@other.number}"
      checked={is_chosen}
      on.change={on.choose()}
    />
    <span class="two-lines">
      <strong>{@other.title}</strong>
      <small>"{owner_text(@other)} · needed {day_text(@other.need_by)}"</small>
      if @other.blocked_until is some(day) { <small>"Blocked until {day_text(day)}"</small> }
      if is_passed and setbacks is some(all) {
        <Verdict job={@other} setback={all.first_where(it => it.job == @other.number)}/>
      }
    </span>
    <span class="two-lines yours">
      <span class="your-finish">"Yours: {day_text(place.finish)}"</span>
      <Lateness days={days_late(place.finish, job.need_by)}/>
      <small class="parts-hurt">{hurt_text(place.parts_hurt)}</small>
    </span>
  </label>
}

fn hurt_text(count: Int) -> Text {
  if count == 0 { "Sets nothing back" } else { "Sets back {count.with_noun("part", "parts")}" }
}

view Verdict(job: QueuedJob, setback: Setback?) {
  if setback is some(delay) {
    <span class="badge warning verdict">"Would be {lateness_text(delay.days_late())}"</span>
  } else if job.days_late > 0 {
    <span class="badge verdict">"No later than now"</span>
  } else {
    <span class="badge success verdict">"Stays on time"</span>
  }
}

view OwnRow(job: QueuedJob) {
  <div class="choice fixed">
    <Icon name={icons.arrow_up}/>
    <span class="two-lines"><strong>{job.title}</strong><small>"Where it is now"</small></span>
    <span class="two-lines yours">{day_text(job.finish)} <Lateness days={job.days_late}/></span>
  </div>
}

view AskForm(job: QueuedJob, cost: Cost, edit reason: Text) {
  live colleagues = names_to_ask(cost)
  live proposal = cost.proposal
  live decision = calls.deciding_on(@proposal)

  <form
    class="card"
    on.submit={
      id = if @colleagues.is_empty() {
        await Server.asking.ask(@decision.seen, "")
      } else {
        await Server.asking.ask(@decision.seen, form)
      }

      router.push("/requests/{id}")
    }
  >
    <h2>"What this would do"</h2>
    <DateChange
      title="Your {job.title}"
      need_by={job.need_by}
      was={job.finish}
      becomes={@proposal.finish}
    />
    for index, other in cost.hurt {
      setback = @proposal.setbacks[index]
      <DateChange
        title={if other.is_mine { "Your {other.title}" } else { "{other.owner}'s {other.title}" }}
        need_by={setback.need_by}
        was={setback.was}
        becomes={setback.becomes}
      />
    }
    if @colleagues.is_empty() {
      <p class="alert success consent">
        "No colleague would be made late, so you can go ahead now."
      </p>
    } else {
      <p class="alert warning consent">"This needs consent from {locale.list(@colleagues)}."</p>
      <label>
        "Why can't it wait?"
        <textarea name="reason" value={edit @reason} aria-label="Why can't it wait?"></textarea>
        <small>"Seen only by those asked and the shop lead."</small>
      </label>
    }
    <footer>
      <button class="primary">
        if @colleagues.is_empty() { "Move up now" } else { "Ask to go ahead" }
      </button>
    </footer>
  </form>
}

// Two colleagues may share a name, so they're told apart by id.
fn names_to_ask(cost: Cost) -> List<Text> {
  var names = Map<Text, Text>()
  for index, job in cost.hurt {
    if not job.is_mine { names[cost.proposal.setbacks[index].owner_id] = job.owner }
  }

  names.values()
}
