// The requests that involve this person, with those that need their answer first.
import avatar { Avatar }
import widgets/relative_time { RelativeTime }
import ../../src/requests { Outcome, Summary }
import ./layout { Shell }
import ./request_screen { headline, status_line }

view RequestsScreen() at "/requests" in Shell {
  live open = await Server.requests.open()
  live ended = await Server.requests.ended()

  <title>"Requests"</title>
  <main class="flow narrow">
    <header>
      <hgroup><h1>"Requests"</h1><p>"Who has asked to go ahead, and what came of it."</p></hgroup>
    </header>
    if @open.is_empty() and @ended.is_empty() {
      <p class="empty">
        "None yet. If a part of yours is running late, choose Move up beside it in the queue."
      </p>
    }
    <Group title="For you to answer" listed={@open.filter(it => it.standing.needs_answer())}/>
    <Group title="Waiting for others" listed={@open.filter(it => not it.standing.needs_answer())}/>
    <Group title="Recently ended" listed={@ended}/>
  </main>
}

view Group(title: Str, listed: List<Summary>) {
  if not listed.is_empty() {
    <section>
      <h2>{title}</h2>
      <ul class="list">
        for summary in listed {
          <li>
            <Avatar name={summary.asker}/>
            <div>
              <a class="job-title" href="/requests/{summary.id}">{headline(summary)}</a>
              <small>
                <RelativeTime at={summary.asked_at} is_past={true}/> ". {status_line(summary)}"
              </small>
            </div>
            <OutcomeBadge outcome={summary.outcome}/>
          </li>
        }
      </ul>
    </section>
  }
}

view OutcomeBadge(outcome: Outcome) {
  match outcome {
    :open => <span class="badge warning">"Open"</span>
    :moved => <span class="badge success">"Moved up"</span>
    :declined => <span class="badge danger">"Declined"</span>
    :withdrawn => <span class="badge">"Withdrawn"</span>
    :overtaken | :blocked => <span class="badge">"Closed"</span>
  }
}
