// Every routine in the contest, to search, sort and filter.
import fields
import extra/data_table { DataTable }
import ../../share/divisions { Division }
import ../../src/account
import ../../src/contest
import ../../src/entries { Entry }
import ./badges { DivisionBadge }
import ./entry_screen { EntryRefusal }
import ./shell { Shell }

// `division_order` sorts the divisions by age and size, and not by their names.
data Row {
  id: Text,
  title: Text,
  style: Text,
  teacher: Text,
  cast: Text,
  division: Division,
  division_name: Text,
  division_order: Text,
}

Row is fields.Fields

fn row_of(entry: Entry) -> Row {
  (age_rank, size_rank) = entry.division.order()
  Row {
    id: entry.id,
    title: entry.title,
    style: entry.style.label,
    teacher: entry.teacher,
    cast: entry.cast.map(performer => performer.name).join(", "),
    division: entry.division,
    division_name: entry.division.label(),
    division_order: "{age_rank}{size_rank}",
  }
}

view RoutinesScreen() at "/routines" in Shell {
  live me = await Server.account.me()
  live overview = await Server.contest.overview()
  live entered = await Server.entries.list()
  live rows = @entered.map(entry => row_of(entry))
  live columns = [
    data_table.column("title", "Routine"),
    data_table.column("division_order", "Division", also_shows: ["division_name"]),
    data_table.column("style", "Style", filter: true),
    data_table.column("teacher", "Teacher", filter: true),
    data_table.column("cast", "Cast", sortable: false, cell_class: "wrap"),
  ]
  live table = data_table.table(@rows, row => row.id, @columns, default_sort: "division_order")

  <title>"Routines"</title>
  <header>
    <h1>"Routines"</h1>
    if @me.allowed.has(:enter_routines)
        and @overview is some(overview)
        and not overview.is_published
        and overview.entry_refusal is none {
      <a class="button primary" href="/routines/new">"Enter a routine"</a>
    }
  </header>
  <EntryRefusal overview={@overview}/>
  <DataTable table={@table} label="Routines" empty="No routines have been entered yet.">
    view cell(row, field) {
      match field {
        "title" => <a class="row-link" href="/routines/{row.id}">{row.title}</a>
        "division_order" => <DivisionBadge division={row.division}/>
        else => "{@table.cell_text(row, field)}"
      }
    }
  </DataTable>
}
