// Ordering a part, with a quote that follows what's typed.
import editing { Draft }
import time { Date }
import widgets/toasts
import ../../share/hours { hours_text }
import ../../share/lateness { days_late }
import ../../src/orders { Order }
import ../../src/parts
import ../../src/records { Quantity }
import ./dates { day_text, days_text }
import ./layout { Field, FormButtons, FormDialog }

// A select can't wrap, so a name with more characters than this is repeated below it.
const longest_in_select = 16

pub view OrderDialog(today: Date, on.close) {
  live listed = Server.parts.list()
  live offered = @listed.map(all => all.filter(part => not part.is_retired))
  var draft = Draft<Order>.blank()
  live chosen = (@offered else []).first_where(part => part.id == @draft.part_id.value())

  <FormDialog title="Order a part" on.close={on.close()}>
    <form
      edits={edit @draft}
      key={1}
      on.submit={
        number = await Server.orders.place(form)
        toasts.show("Your order is in the queue, as job {number}.", kind: :success)
        on.close()
      }
    >
      if @offered?.size == 0 {
        <p class="alert warning">"The shop lead hasn't put any parts on the list yet."</p>
      }
      <label>
        "Part"
        <select value={edit @draft.part_id} aria-label="Part" required autofocus>
          <option value="">"Choose a part"</option>
          for part in @offered else [] {
            <option value={part.id}>
              "{part.details.name} ({hours_text(part.details.hours)})"
            </option>
          }
        </select>
        if @chosen is some(part) and part.details.name.char_count() > longest_in_select {
          <small class="chosen-part">{part.details.name}</small>
        }
      </label>
      <div class="pair">
        <Field
          label="How many"
          type="number"
          min="1"
          max="99"
          value={edit @draft.quantity}
          required
        />
        <Field label="Needed by" type="date" min={today} value={edit @draft.need_by} required/>
      </div>
      <label>
        "Note for the shop"
        <textarea
          value={edit @draft.note}
          placeholder="Drawing number, material, finish"
        ></textarea>
      </label>
      if @draft.part_id.value() is some(part_id) and @draft.quantity.value() is some(quantity) {
        <QuoteLine part_id={part_id} quantity={quantity} need_by={@draft.need_by.value()}/>
      }
      <FormButtons accept="Place order" on.cancel={on.close()}/>
    </form>
  </FormDialog>
}

view QuoteLine(part_id: Text, quantity: Quantity, need_by: Date?) {
  live answer = Server.orders.quote(part_id, quantity)

  if @answer is some(some(quote)) {
    late = days_late(quote.finish, need_by else quote.finish)
    <p class="alert quote" class.warning={late > 0} role="status">
      "That's {hours_text(quote.hours)} of work, and would be ready on {day_text(quote.finish)}."
      if late > 0 {
        " It would be {days_text(late)} late, but you can then ask to move up."
      }
    </p>
  }
}
