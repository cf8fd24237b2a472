// The shop's capacity, a month at a time. A lead can change it here.
import editing { Draft }
import text_search
import widgets/combobox
import widgets/toasts
import ../../share/calendar { Week, Weekday }
import ../../share/hours { hours_text }
import ../../src/account
import ../../src/capacity
import ./layout { Field, Shell }
import ./month { Month }

view HoursScreen() at "/hours" in Shell {
  live me = await Server.account.me()
  live shop = await Server.capacity.show()
  live week = @shop.calendar.week
  live workdays = Weekday.all.filter(day => @week.workdays.has(day)).map(day => Text(day.title))

  <title>"Shop hours"</title>
  <main class="flow">
    <header>
      <hgroup>
        <h1>"Shop hours"</h1>
        <p>"Usually {hours_text(@week.daily_hours)} a day, on {@workdays.join(", ")}."</p>
      </hgroup>
    </header>
    <div class="with-aside">
      <Month shop={@shop} may_edit={@me.is_lead}/>
      if @me.is_lead {
        <aside class="stack">
          <WeekForm week={@week}/>
          <ZoneForm zone={@shop.calendar.zone}/>
        </aside>
      }
    </div>
  </main>
}

view WeekForm(week: Week) {
  var draft = Draft.of(week)

  <form
    class="card"
    edits={edit @draft}
    key={1}
    on.submit={
      await Server.capacity.set_week(form)
      toasts.show("Saved. Every finishing date now follows these hours.", kind: :success)
    }
  >
    <h2>"The usual week"</h2>
    <Field label="Hours a day" inputmode="decimal" value={edit @draft.daily_hours} required/>
    <fieldset class="workdays">
      <legend>"Working days"</legend>
      for day in Weekday.all {
        <label>
          <input type="checkbox" value={day} checked={edit @draft.workdays}/> {day.title}
        </label>
      }
    </fieldset>
    <footer><button class="primary">"Save the week"</button></footer>
  </form>
}

view ZoneForm(zone: Text) {
  var draft = Draft.of(some(zone))
  var typed = ""
  live zones = Server.capacity.zones()
  live options = @zones.map(names => {
    names.filter(name => text_search.contains(zone_option(name).label, @typed)).map(zone_option)
  })

  <form
    class="card"
    edits={edit @draft}
    key={1}
    on.submit={
      await Server.capacity.set_zone(form)
      toasts.show("The time zone has been saved.", kind: :success)
    }
  >
    <label>
      "Time zone"
      <combobox.SelectField
        value={edit @draft}
        aria-label="Time zone"
        options={@options}
        saved={zone_option(zone)}
        on.search={@typed = value}
        required
      />
      <small>"The shop's day begins at midnight there."</small>
    </label>
    <footer><button>"Save the zone"</button></footer>
  </form>
}

fn zone_option(name: Text) -> combobox.Option {
  combobox.Option { value: name, label: name.replace("_", " ") }
}
