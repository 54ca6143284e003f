// The coordinator's view of every district.
import icons { Icon }
import locale
import extra/data_table { DataTable }
import widgets/tooltips
import ../../share/levels { Level }
import ../../share/standing { Standing }
import ../../src/overview { Summary }
import ../../src/rosters { Roster }
import ./district_forms { AddDistrictsDialog }
import ./level_dialog { LevelDialog }
import ./level_views { LevelChip }

pub view StateBoard(summaries: List<Summary>, rosters: List<Roster>) {
  var is_adding = false

  <header class="state-head">
    <hgroup>
      <h1>"Districts"</h1>
      <p class="wide-only">"What's in place across the state, against what each level requires."</p>
    </hgroup>
    <button on.click={@is_adding = true}><Icon name={icons.plus}/>"Add districts"</button>
  </header>
  if summaries.is_empty() {
    <div class="empty">
      <h2>"Get ready for the season"</h2>
      <p>
        "Add your districts, write the duties in the "
        <a href="/playbook">"playbook"</a>
        ", and then "
        <a href="/people">"invite the officers"</a> "."
      </p>
    </div>
  } else {
    <Totals summaries={summaries}/>
    <DistrictTable summaries={summaries} rosters={rosters}/>
  }
  if @is_adding { <AddDistrictsDialog on.close={@is_adding = false}/> }
}

view Totals(summaries: List<Summary>) {
  <ul class="spread" aria-label="Districts at each level">
    for level in Level.all.reversed() key level {
      count = summaries.count(summary => summary.alert.level == level)
      if count > 0 {
        <li class="level-{level.name}" style.flex-grow="{count}">
          <b>"{count}"</b> " at {level.label}"
        </li>
      }
    }
  </ul>
  <dl class="stats">
    <Total
      label="Not acknowledged"
      count={summaries.count(it => it.minutes_waited is not none)}
      tone={:missing}
    />
    <Total label="Missing" count={summaries.sum(it => it.missing)} tone={:missing}/>
    <Total label="Of those, overdue" count={summaries.sum(it => it.overdue)} tone={:missing}/>
    <Total label="Running needlessly" count={summaries.sum(it => it.needless)} tone={:needless}/>
    <Total label="Required and in place" count={summaries.sum(it => it.in_place)} tone={:in_place}/>
  </dl>
}

view Total(label: Str, count: Int, tone: Standing) {
  <div><dt>{label}</dt><dd class="is-{tone.name}" class.toned={count > 0}>"{count}"</dd></div>
}

view DistrictTable(summaries: List<Summary>, rosters: List<Roster>) {
  live columns = [
    data_table.column("alert.name", "District", cell_class: "wrap"),
    data_table.column("alert.level", "Level"),
    data_table.column("duties", "Duties", cell_class: "wrap", has_data: false),
    data_table.column("missing", "Missing"),
    data_table.column("overdue", "Overdue"),
    data_table.column("needless", "Needless"),
    data_table.column("to_check", "To check"),
    data_table.actions_column("Change level", width: 150),
  ]

  // The summaries come in the order of their names, which settles any tie.
  live urgent_first =
    summaries.sorted_by(it => (-Int(it.alert.level), it.minutes_waited is none, -it.overdue))
  live table =
    data_table.table(@urgent_first, it => it.alert.district_id, @columns, selectable: true)
  live staffed = rosters.filter(it => not it.joined.is_empty()).map(it => it.district_id)
  var changing_ids: List<Text> = []
  live changing = summaries.map(it => it.alert).filter(it => @changing_ids.has(it.district_id))

  <DataTable table={@table} label="Districts">
    view cell(summary, field) {
      match field {
        "alert.name" => <DistrictLink
          summary={summary}
          has_officer={@staffed.has(summary.alert.district_id)}
        />
        "alert.level" => <LevelChip level={summary.alert.level}/>
        "duties" => <Marks summary={summary}/>
        "missing" => <Count count={summary.missing} tone={:missing}/>
        "overdue" => <Count count={summary.overdue} tone={:missing}/>
        "needless" => <Count count={summary.needless} tone={:needless}/>
        "to_check" => <Count count={summary.to_check} tone={:to_check}/>
        else => <button
          class="small"
          aria-label="Change level of {summary.alert.name}"
          on.click={@changing_ids = [summary.alert.district_id]}
        >
          "Change level"
        </button>
      }
    }
    view filters() { <Legend/> }
    view buttons() {
      ticked = @table.selected_rows().map(it => it.alert.district_id)
      if not ticked.is_empty() {
        <button class="primary" on.click={@changing_ids = ticked}>
          "Change level of {ticked.size.with_noun("district", "districts")}"
        </button>
      }
    }
  </DataTable>
  if not @changing.is_empty() {
    <LevelDialog
      targets={@changing}
      on.save={@table.clear_selection()}
      on.close={@changing_ids = []}
    />
  }
  <tooltips.Tooltips/>
}

view DistrictLink(summary: Summary, has_officer: Bool) {
  <span class="name-and-marks">
    <a class="district" href="/districts/{summary.alert.district_id}">{summary.alert.name}</a>
    if summary.minutes_waited is some(minutes) {
      <span class="badge danger">
        "Not acknowledged for {if minutes < 1 { "under 1m" } else { locale.duration(1m * minutes) }}"
      </span>
    }
    if summary.is_mail_stuck { <span class="badge danger">"Mail not sent"</span> }
    if summary.held_up > 0 {
      <span class="badge warning">"{summary.held_up} held up"</span>
    }
    if not has_officer { <span class="badge warning">"No officer"</span> }
  </span>
}

view Count(count: Int, tone: Standing) {
  if count == 0 {
    <span class="tally muted">"0"</span>
  } else {
    <b class="tally toned is-{tone.name}">"{count}"</b>
  }
}

// Each duty has the same place in every row, so one that's missing everywhere shows as a column.
view Marks(summary: Summary) {
  <span
    class="marks"
    role="img"
    aria-label="{summary.in_place} of {summary.in_place + summary.missing} required in place"
  >
    for i, mark in summary.marks key i {
      <span
        class="mark is-{mark.standing.name}"
        data-tip="{mark.title}: {mark.standing.label}"
      ></span>
    }
  </span>
}

view Legend() {
  <ul class="legend muted" aria-label="Key to the duties">
    for standing in Standing.all {
      <li><span class="mark is-{standing.name}"></span>{standing.label}</li>
    }
  </ul>
}
