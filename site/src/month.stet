// A month of the shop's calendar, with each day's hours.
import editing { Draft }
import icons { Icon }
import locale
import time { Date }
import ../../share/calendar { Calendar, Weekday, horizon }
import ../../share/hours { hours_text }
import ../../src/capacity { ShopHours }
import ./dates { day_text }
import ./layout { Field, FormDialog }

pub view Month(shop: ShopHours, may_edit: Bool) {
  var months_ahead = 0
  var edited: Date? = none
  live month = shop.today.year_month().plus_months(@months_ahead) else shop.today.year_month()

  <div class="stack">
    <div class="row">
      <h2>{locale.date(@month.first_day(), :month_and_year)}</h2>
      <button
        class="icon ghost end"
        aria-label="Previous month"
        disabled={@months_ahead == 0}
        on.click={@months_ahead -= 1}
      >
        <Icon name={icons.chevron_left}/>
      </button>
      <button
        class="icon ghost"
        aria-label="Next month"
        disabled={@month.last_day() >= horizon(shop.today)}
        on.click={@months_ahead += 1}
      >
        <Icon name={icons.chevron_right}/>
      </button>
    </div>
    <div class="month">
      for weekday in Weekday.all { <span class="weekday">{weekday.title}</span> }
      for day in @month.first_day().through(@month.last_day()) key day {
        <DayTile
          shop={shop}
          day={day}
          disabled={not may_edit or day < shop.today}
          on.click={@edited = day}
        />
      }
    </div>
    if may_edit {
      <p class="muted">"Choose a day to close the shop for a holiday, or to add overtime."</p>
    }
  </div>
  if @edited is some(day) {
    <DayEditor shop_calendar={shop.calendar} day={day} on.close={@edited = none}/>
  }
}

view DayTile(shop: ShopHours, day: Date, ...button) {
  live hours = shop.calendar.hours_on(day)
  live special = shop.calendar.special_days.get(day)
  live is_past = day < shop.today
  live capacity = if @is_past { "" } else if @hours == 0 { "Closed" } else { hours_text(@hours) }

  <button
    class="plain day"
    class.past={@is_past}
    class.closed={@hours == 0}
    class.special={@special is not none and not @is_past}
    style.grid-column-start="{day.weekday()}"
    aria-current={if day == shop.today { "date" }}
    aria-label="{day_text(day)}: {if @is_past { "past" } else { @capacity }}"
    ...
  >
    <span class="date">"{day.day}"</span>
    <strong>{@capacity}</strong>
    if @special is some(special) and not @is_past { <small>{special.note}</small> }
  </button>
}

view DayEditor(shop_calendar: Calendar, day: Date, on.close) {
  live special = shop_calendar.special_days.get(day)
  var draft = Draft.of(shop_calendar.spell_on(day))

  <FormDialog title="Hours from {day_text(day)}" on.close={on.close()}>
    <form
      edits={edit @draft}
      key={day}
      on.submit={
        await Server.capacity.set_days(day, form)
        on.close()
      }
    >
      <Field
        label="Hours each day, or 0 if closed"
        inputmode="decimal"
        value={edit @draft.hours}
        required
        autofocus
      />
      <Field label="Last day" type="date" value={edit @draft.last} min={day} required/>
      <Field label="Why" value={edit @draft.note} placeholder="Public holiday"/>
      <footer>
        if @special is not none {
          <button
            type="button"
            class="ghost"
            on.click={
              await Server.capacity.reset_days(day, @draft.last.value())
              on.close()
            }
          >
            "Use the usual hours"
          </button>
        }
        <button type="button" on.click={on.close()}>"Cancel"</button>
        <button class="primary">"Save"</button>
      </footer>
    </form>
  </FormDialog>
}
