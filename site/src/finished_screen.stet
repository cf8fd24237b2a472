// The jobs that are done or cancelled, a page at a time.
import locale
import extra/data_table { Query }
import ../../src/finished
import ./dates { Lateness }
import ./layout { Shell }

const columns = [
  data_table.column("title", "Job", sortable: false, cell_class: "wrap"),
  data_table.column("owner", "For", sortable: false, cell_class: "wrap"),
  data_table.column("need_by", "Needed", sortable: false),
  data_table.column("ended_on", "Ended", sortable: false),
  data_table.column("stage", "Outcome", sortable: false),
]

view FinishedScreen(
  edit search: Text = "",
  edit page: Int = 1,
  edit page_size: Int = 25,
) at "/finished" in Shell {
  live found =
    await Server.finished.list(Query { search: @search, page: @page, page_size: @page_size })
  live query = Query { search: @search, page: @page, page_size: @page_size }
  live table = data_table.table(
    @found.rows,
    job => "{job.number}",
    columns,
    @query,
    server_total: @found.total,
    is_loading: @found.query != @query,
    on.query: (@search, @page, @page_size) = (value.search, value.page, value.page_size),
  )

  <title>"Finished jobs"</title>
  <main class="flow">
    <header>
      <hgroup><h1>"Finished jobs"</h1><p>"What has left the queue, latest first."</p></hgroup>
    </header>
    <data_table.Search table={@table} label="Search parts and people"/>
    <data_table.Table table={@table} label="Finished jobs" empty="Nothing has been finished yet.">
      view cell(job, field) {
        match field {
          "title" => <a class="row-link job-title" href="/jobs/{job.number}">{job.title}</a>
          "owner" => "{job.owner}"
          "need_by" => "{locale.date(job.need_by)}"
          "ended_on" => "{locale.date(job.ended_on)}"
          else => if job.stage is :done {
            <Lateness days={job.days_late}/>
          } else {
            <span class="status">"Cancelled"</span>
          }
        }
      }
    </data_table.Table>
    if @found.total > 0 { <data_table.Footer table={@table}/> }
  </main>
}
