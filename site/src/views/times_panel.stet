// Everyone's time on screen, with the least first.
import fields
import extra/data_table { DataTable, FilterOption }
import ../rules/family { PersonId }
import ../rules/music { Time }
import ../rules/screen_time { Standing }
import ../state/audience
import ../state/names
import ../state/project
import ./wording

const good_looks: List<Time> = [200_000, 500_000, 1_000_000, 2_000_000, 3_000_000, 5_000_000]

data Row { id: PersonId, name: Text, household: Text, standing: Standing, slides: Text, time: Int }
Row is fields.Fields

pub view TimesPanel() {
  live rows = project.album.family.people.map((id, person) => Row {
    id,
    name: names.label(id),
    household: project.album.family.household_name(person.household),
    standing: audience.census.standing_of(id),
    slides: wording.slide_numbers(project.album, Set.of([id])).join(", "),
    time: audience.census.time_of(id),
  })

  live longest = @rows.map(row => row.time).max() else 0
  live columns = [
    data_table.column("name", "Relative"),
    data_table.column("household", "Household"),
    data_table.column(
      "standing",
      "Standing",
      options: Standing.all.map(it => FilterOption { value: it.name, label: it.label }),
      searchable: false,
    ),
    data_table.column("slides", "Slides", sortable: false, cell_class: "wrap", searchable: false),
    data_table.column("time", "Screen time", searchable: false),
  ]
  live table = data_table.table(@rows, row => "{row.id}", @columns, default_sort: "time")

  <DataTable
    table={@table}
    label="Screen time"
    empty="Add relatives under Family to measure their time."
  >
    view buttons() { <GoodLook/> }
    view cell(row, field) {
      match field {
        "standing" => <span class={row.standing.name}>{row.standing.label}</span>
        "time" => <span class="measure {row.standing.name}">
          <span class="bar"><i style.width="{100 * row.time / max(@longest, 1)}%"></i></span>
          <span class="seconds">{wording.seconds(row.time)}</span>
        </span>
        else => "{@table.cell_text(row, field)}"
      }
    }
  </DataTable>
  <p class="method">"A slide's time is shared equally among the people in it."</p>
}

view GoodLook() {
  <label class="good-look">
    "A good look is at least"
    <select
      value={project.album.good_look}
      on.change={project.change(album => album.good_look = value)}
    >
      for time in good_looks { <option value={time}>{wording.seconds(time)}</option> }
    </select>
  </label>
}
