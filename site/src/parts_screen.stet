// The shop's list of parts. A lead can change it here.
import editing { Draft }
import icons { Icon }
import extra/data_table
import ../../share/hours { hours_text }
import ../../src/account
import ../../src/parts { ListedPart, PartDetails }
import ./layout { Field, FormButtons, FormDialog, Shell }

view PartsScreen() at "/parts" in Shell {
  live me = await Server.account.me()
  live all_parts = await Server.parts.list()
  live columns = [
    data_table.column("details.name", "Part", cell_class: "wrap"),
    data_table.column("details.hours", "Hours for one"),
    data_table.actions_column("Actions", width: 190),
  ]
  live table = data_table.table(@all_parts, part => part.id, @columns)
  var is_adding = false
  var edited_id: Text? = none

  <title>"Parts"</title>
  <main class="flow narrow">
    <header>
      <hgroup><h1>"Parts"</h1><p>"What the shop makes, and how long each takes."</p></hgroup>
      if @me.is_lead {
        <button class="primary" on.click={@is_adding = true}>
          <Icon name={icons.plus}/>"Add a part"
        </button>
      }
    </header>
    <data_table.Search table={@table}/>
    <data_table.Table table={@table} label="Parts" empty="There are no parts on the list yet.">
      view cell(part, field) {
        match field {
          "details.name" => <PartName part={part}/>
          "details.hours" => <span class="part-hours">{hours_text(part.details.hours)}</span>
          else => if @me.is_lead {
            <PartButtons part={part} on.edit={@edited_id = part.id}/>
          }
        }
      }
    </data_table.Table>
    if @table.page_count > 1 { <data_table.Footer table={@table}/> }
  </main>

  if @is_adding { <NewPart on.close={@is_adding = false}/> }
  if @all_parts.first_where(part => part.id == @edited_id) is some(edited) {
    <PartEditor part={edited} on.close={@edited_id = none}/>
  }
}

view PartName(part: ListedPart) {
  <span class="row">
    <span class="part-name" class.muted={part.is_retired}>{part.details.name}</span>
    if part.is_retired { <span class="badge">"Retired"</span> }
  </span>
}

view PartButtons(part: ListedPart, on.edit) {
  live name = part.details.name

  <span class="row-buttons">
    <button class="small ghost" aria-label="Edit {@name}" on.click={on.edit()}>"Edit"</button>
    <button
      class="small ghost"
      aria-label={if part.is_retired { "Offer {@name} again" } else { "Retire {@name}" }}
      on.click={await Server.parts.set_retired(part.id, not part.is_retired)}
    >
      if part.is_retired { "Offer again" } else { "Retire" }
    </button>
  </span>
}

view NewPart(on.close) {
  var draft = Draft<PartDetails>.blank()

  <FormDialog title="Add a part" on.close={on.close()}>
    <form
      edits={edit @draft}
      key={1}
      on.submit={
        _ = await Server.parts.add(form)
        on.close()
      }
    >
      <PartFields part={edit @draft}/>
      <FormButtons accept="Save" on.cancel={on.close()}/>
    </form>
  </FormDialog>
}

view PartEditor(part: ListedPart, on.close) {
  var draft = Draft.of(part.details)

  <FormDialog title="Edit {part.details.name}" on.close={on.close()}>
    <form
      edits={edit @draft}
      key={part.id}
      on.submit={
        await Server.parts.change(part.id, form)
        on.close()
      }
    >
      <PartFields part={edit @draft}/>
      <FormButtons accept="Save" on.cancel={on.close()}/>
    </form>
  </FormDialog>
}

view PartFields(edit part: Draft<PartDetails>) {
  <Field label="Name" value={edit @part.name} required autofocus/>
  <Field label="Hours for one" inputmode="decimal" value={edit @part.hours} required/>
}
