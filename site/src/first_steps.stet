// What a lead has to do before a new shop can take orders.
import icons { Icon }
import ../../share/calendar { Calendar }
import ../../share/hours { hours_text }
import ../../src/parts
import ../../src/people

pub view FirstSteps(shop_calendar: Calendar) {
  live listed = Server.parts.list()
  live everyone = Server.people.list()

  if @listed is some(all_parts)
      and @everyone is some(all_people)
      and (all_parts.is_empty() or all_people.size == 1) {
    <div class="card stack">
      <h2>"Set up the shop"</h2>
      <ul class="list">
        <Step
          href="/hours"
          title="Set the daily capacity and time zone"
          is_done={shop_calendar != Calendar {}}
        >
          "For now it's {hours_text(shop_calendar.week.daily_hours)} a day, in {shop_calendar.zone}."
        </Step>
        <Step href="/parts" title="List the parts that you make" is_done={not all_parts.is_empty()}>
          "Each has its hours, from which the dates are worked out."
        </Step>
        <Step href="/people" title="Invite the designers" is_done={all_people.size > 1}>
          "They're mailed a link to choose a password."
        </Step>
      </ul>
    </div>
  }
}

view Step(href: Href, title: Str, is_done: Bool, children: view()) {
  <li>
    <span
      class.success={is_done}
      class.muted={not is_done}
      role="img"
      aria-label={if is_done { "Done" } else { "To do" }}
    >
      <Icon name={if is_done { icons.circle_check } else { icons.circle }}/>
    </span>
    <div><a href={href}>{title}</a><small>children()</small></div>
  </li>
}
