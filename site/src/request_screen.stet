// One request to move up: what it would do, who has answered, and the buttons to answer it.
import avatar { Avatar }
import calls
import locale
import widgets/dialog
import widgets/relative_time { RelativeTime }
import ../../src/answers
import ../../src/records { RemarkKind }
import ../../src/requests { Affected, RequestDetails, Said, Summary }
import ./dates { DateChange, day_text, lateness_text }
import ./layout { Shell }

view RequestScreen(id: Text) at "/requests/{id}" in Shell {
  live request = await Server.requests.show(id)
  live address = await Server.requests.asker_address(id)
  live summary = @request.summary
  live gain = @request.gain

  <title>{headline(@summary)}</title>
  <main class="flow">
    <header>
      <hgroup>
        <h1>
          if @summary.is_mine {
            {headline(@summary)}
          } else {
            // Anyone can take any name, even one that would turn the text after it around.
            <bdi>{@summary.asker}</bdi> " ({@address}) asked to move up {@summary.title}"
          }
        </h1>
        <p class="standing">{status_line(@summary)}</p>
      </hgroup>
      if @request.may_withdraw { <WithdrawButton id={id}/> }
    </header>
    <div class="with-aside">
      <div class="stack">
        <div class="card effect">
          <DateChange
            title={@summary.title}
            need_by={@gain.need_by}
            was={@gain.was}
            becomes={@gain.becomes}
          />
          <a href="/jobs/{@summary.job}">"Job {@summary.job}"</a>
          if @request.conversation.first() is some(asking) and not asking.words.is_blank() {
            <blockquote class="written">{asking.words}</blockquote>
          }
        </div>
        <h2>"What it costs"</h2>
        for affected in @request.affected.sorted_by(it => not it.is_mine) key affected.setback.job {
          <AffectedCard affected={affected} is_open={@summary.outcome is :open}/>
        }
        if @request.affected.is_empty() { <p class="empty">"Nobody's part is made late."</p> }
      </div>
      <aside class="stack">
        if prompt_for(@summary) is some(prompt) { <AnswerForm request={@request} prompt={prompt}/> }
        <h2>"So far"</h2>
        <ul class="conversation">
          for said in @request.conversation { <SaidLine said={said}/> }
        </ul>
      </aside>
    </div>
  </main>
}

pub fn headline(summary: Summary) -> Text {
  who = if summary.is_mine { "You" } else { summary.asker }
  "{who} asked to move up {summary.title}"
}

pub const held_news = "The shop's figures have changed, and nobody is left to ask."

pub fn status_line(summary: Summary) -> Text {
  match summary.outcome {
    :open if summary.standing is :held => "{held_news} Waiting for your answer."
    :open if summary.standing.needs_answer() => "Waiting for your answer."
    :open => "Waiting for {locale.list(summary.waiting_for)}."
    :moved => "The job has moved up."
    :declined => "The answer was no, so the job kept its place."
    :withdrawn => "The request was withdrawn."
    :overtaken => "The queue moved on, and left nothing to decide."
    :blocked => "The request ended when its job was blocked, since a blocked job can't move up."
  }
}

view WithdrawButton(id: Text) {
  <button
    on.click={
      detail = "Any consent that you've been given ends with it."
      if await dialog.confirm("Withdraw this request?", detail: detail, accept: "Withdraw it") {
        await Server.answers.withdraw(id)
      }
    }
  >
    "Withdraw"
  </button>
}

view AffectedCard(affected: Affected, is_open: Bool) {
  live setback = affected.setback
  live whose = if affected.is_mine { "Your" } else { "{affected.owner}'s" }

  <div class="card effect" class.mine={affected.is_mine}>
    <DateChange
      title="{@whose} {affected.title}"
      need_by={@setback.need_by}
      was={@setback.was}
      becomes={@setback.becomes}
    />
    match affected.answer {
      :own => <span class="badge answer">"The asker's own"</span>
      :agreed => <span class="badge success answer">"Agreed"</span>
      :declined => <span class="badge danger answer">"Said no"</span>
      :awaited if not is_open => <span class="badge answer">"No answer"</span>
      :awaited if affected.is_asked_again => <span class="badge warning answer">"Asked again"</span>
      :awaited => <span class="badge warning answer">"Waiting"</span>
    }
    if affected.agreed_before is some(earlier) and earlier != @setback {
      <p class="muted earlier">
        "The earlier consent was for {day_text(earlier.was)} → {day_text(earlier.becomes)}, {lateness_text(earlier.days_late())}. It no longer counts."
      </p>
    }
  </div>
}

// The words on the answer form. Without a `no_label`, it has no button for a no.
data Prompt { heading: Text, advice: Text, no_label: Text? = none }

// This is none for someone who has nothing to answer or take back.
fn prompt_for(summary: Summary) -> Prompt? {
  match summary.standing {
    :asking | :unaffected | :ended => none
    :held => Prompt {
      heading: "Do you still want to go ahead?",
      advice: "Your job stays put until you say yes. A move can't be undone, so if these dates look wrong, ask the shop lead first.",
    }
    :costs_more => Prompt {
      heading: "Do you still want to go ahead?",
      advice: "The move would now cost your other parts more than you were shown. If that's too much, withdraw the request.",
    }
    :asked => Prompt {
      heading: "May {summary.asker} go ahead?",
      advice: "You'd only be agreeing to these dates. If your delay grows before the job moves, you'll be asked again.",
      no_label: "No, I can't wait",
    }
    :agreed => Prompt {
      heading: "You've agreed",
      advice: "You can change your mind until the job has moved.",
      no_label: "No, I can't wait",
    }
    :agreed_but_unhurt => Prompt {
      heading: "You've agreed",
      advice: "The move wouldn't make any part of yours late now, but your yes would count if that changed. You can change your mind until the job has moved.",
      no_label: "Take back my yes",
    }
  }
}

view AnswerForm(request: RequestDetails, prompt: Prompt) {
  live id = request.summary.id
  live decision = calls.deciding_on(request.affected.filter(it => it.is_mine).map(it => it.setback))
  var words = ""

  <div class="card stack answer-form">
    <h2>{prompt.heading}</h2>
    <p class="muted">{prompt.advice}</p>
    <label>"Add a word (optional)" <textarea maxlength="500" value={edit @words}></textarea></label>
    <div class="row">
      if request.summary.standing.needs_answer() {
        <button
          class="primary"
          on.click={
            await Server.answers.agree(@id, @decision.seen, @words)
            @words = ""
          }
        >
          "Yes, go ahead"
        </button>
      }
      if prompt.no_label is some(label) {
        <button on.click={await Server.answers.withhold_consent(@id, @words)}>{label}</button>
      }
    </div>
  </div>
}

view SaidLine(said: Said) {
  <li>
    <Avatar name={said.person}/>
    <div>
      <span class="said">{sentence(said.person, said.kind)}</span>
      <RelativeTime at={said.at} is_past={true} class="muted"/>
      if said.kind is not :asked and not said.words.is_blank() {
        <blockquote class="written">{said.words}</blockquote>
      }
    </div>
  </li>
}

fn sentence(name: Str, kind: RemarkKind) -> Text {
  match kind {
    :asked => "{name} asked to go ahead."
    :agreed => "{name} agreed."
    :declined => "{name} said no."
    :took_back => "{name} took back their yes."
    :lapsed => "{name}'s delay grew, so they were asked again."
    :withdrawn => "{name} withdrew the request."
    :moved => "{name}'s job moved up."
    :overtaken => "{name}'s request ended, as the queue had moved on."
    :blocked => "{name}'s request ended, as the job was blocked."
  }
}
