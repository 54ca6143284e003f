// The coordinator's list of what to chase.
import extra/data_table { DataTable }
import ../../src/open_tasks
import ./duty_card { TaskClock }
import ./layout { Shell }

view TasksScreen() at "/tasks" in Shell {
  live open = await Server.open_tasks.list()
  live columns = [
    data_table.column("duty", "Duty", filter: true, cell_class: "wrap"),
    data_table.column("district", "District", filter: true),
    data_table.column("status", "Status", filter: true),
    data_table.column("when", "When", has_data: false),
    data_table.column("holdup", "Held up by", cell_class: "wrap"),
  ]
  live table = data_table.table(
    @open,
    it => "{it.card.subject.district_id} {it.card.subject.duty_id}",
    @columns,
  )

  <title>"Open tasks"</title>
  <header>
    <hgroup>
      <h1>"Open tasks"</h1>
      <p>
        "What's missing, with the most overdue first, and then what's waiting to be wound down."
      </p>
    </hgroup>
  </header>
  <DataTable
    table={@table}
    label="Open tasks"
    empty="Every district has just what its level requires."
  >
    view cell(row, field) {
      match field {
        "district" => <a href="/districts/{row.card.subject.district_id}">{row.district}</a>
        "status" => <span class="toned is-{row.card.standing.name}">{row.status}</span>
        "when" => <TaskClock card={row.card}/>
        else => "{@table.cell_text(row, field)}"
      }
    }
  </DataTable>
}
