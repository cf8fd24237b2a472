// The forms on a job's screen.
import calls
import editing { Draft }
import widgets/toasts
import ../../src/bench { HoursLeft }
import ../../src/blocks { BlockFields }
import ../../src/jobs { JobDetails }
import ../../src/orders { Terms }
import ../../src/queue { QueuedJob }
import ../../src/records { Block }
import ./layout { Field, FormDialog }

pub view TermsForm(number: Int, terms: Terms) {
  var draft = Draft.of(terms)

  <form
    class="card"
    edits={edit @draft}
    key={number}
    on.submit={
      await Server.orders.change(number, form)
      toasts.show("Your order has been changed.", kind: :success)
    }
  >
    <h2>"Change your order"</h2>
    <Field label="Needed by" type="date" value={edit @draft.need_by} required/>
    <label>"Note" <textarea value={edit @draft.note}></textarea></label>
    <footer><button>"Save order"</button></footer>
  </form>
}

pub view EstimateForm(job: QueuedJob) {
  var draft = Draft.of(HoursLeft.of(job.hours_left) else panic("no job is that long"))

  <form
    class="card"
    edits={edit @draft}
    key={job.number}
    on.submit={
      await Server.bench.estimate(job.number, form)
      toasts.show("Saved. The queue's dates now follow that.", kind: :success)
    }
  >
    <h2>"Correct the estimate"</h2>
    <Field
      label={if job.is_started { "Hours left, as of this morning" } else { "Hours for this job" }}
      inputmode="decimal"
      value={edit @draft}
      required
    />
    <footer><button>"Save hours"</button></footer>
  </form>
}

pub view BlockForm(number: Int, block: Block?) {
  var draft = Draft.of(BlockFields { until: block?.until, reason: block?.reason else "" })
  live decision = calls.deciding_on(block)

  <form
    class="card"
    edits={edit @draft}
    key={number}
    on.submit={
      await Server.blocks.set(number, form)
      toasts.show("Saved. The shop will work around it until then.", kind: :success)
    }
  >
    <h2>
      if block is none { "Can't be made yet?" } else { "Change the block" }
    </h2>
    <Field label="Earliest day" type="date" value={edit @draft.until} required/>
    <label>"Reason" <textarea value={edit @draft.reason} required></textarea></label>
    <footer>
      if block is not none {
        <button
          type="button"
          on.click={
            await Server.blocks.lift(number, @decision.seen)
            toasts.show("The block has been lifted.", kind: :success)
          }
        >
          "Lift block"
        </button>
      }
      <button>
        if block is none { "Block job" } else { "Save block" }
      </button>
    </footer>
  </form>
}

pub view CancelButton(job: JobDetails) {
  live decision = calls.deciding_on(job.stage)
  var is_asking = false

  <button class="small ghost" on.click={@is_asking = true}>"Cancel job"</button>
  if @is_asking {
    <FormDialog title="Cancel {job.title}?" on.close={@is_asking = false}>
      <form on.submit={await Server.orders.cancel(job.number, @decision.seen, form)}>
        <p>"It loses its place for good. A new order would join the back of the queue."</p>
        <Field
          label={if job.is_mine { "Why (optional)" } else { "Why" }}
          name="reason"
          required={not job.is_mine}
        />
        <footer>
          <button type="button" on.click={@is_asking = false}>"Keep it"</button>
          <button class="danger">"Cancel it"</button>
        </footer>
      </form>
    </FormDialog>
  }
}
