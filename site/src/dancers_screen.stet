// The roster. Teachers see names and ages, and the director sees and keeps birth dates too.
import calls
import fields
import icons { Icon }
import locale
import time { Date }
import extra/data_table { DataTable, FilterOption }
import widgets/dialog
import ../../share/divisions { AgeGroup, age_group_of }
import ../../src/account
import ../../src/dancers { ListedDancer }
import ./badges { AgeGroupBadge }
import ./dancer_forms { AddDancerDialog, EditDancerDialog, PasteDancersDialog }
import ./replace_dialog { ReplaceDialog }
import ./shell { Shell }

data Row { id: Text, name: Text, age: Int, age_group: AgeGroup, birth_date: Date? }

Row is fields.Fields

fn row_of(listed: ListedDancer) -> Row {
  dancers.Dancer { id, name, age } = listed.dancer
  Row { id, name, age, age_group: age_group_of(age), birth_date: listed.details?.birth_date }
}

fn columns_for(is_keeper: Bool) -> List<data_table.Column> {
  groups = AgeGroup.all.map(group => FilterOption { value: group.name, label: group.label })
  var columns: List<data_table.Column> = [
    data_table.column("name", "Name"),
    data_table.column("age", "Age on the day"),
    data_table.column("age_group", "Age group", options: groups),
  ]

  if is_keeper {
    columns.push(data_table.column("birth_date", "Birth date"))
    columns.push(data_table.actions_column("Actions", width: 200))
  }

  columns
}

view DancersScreen() at "/dancers" in Shell {
  live me = await Server.account.me()
  live roster = await Server.dancers.list()
  live is_keeper = @me.allowed.has(:keep_roster)
  live rows = @roster.map(listed => row_of(listed))
  live columns = columns_for(@is_keeper)
  live table = data_table.table(@rows, row => row.id, @columns, default_sort: "name")
  var is_adding = false
  var is_pasting = false
  var editing_id: Text? = none
  var replacing_id: Text? = none

  <title>"Dancers"</title>
  <header>
    <hgroup>
      <h1>"Dancers"</h1>
      <p>"Ages are taken on the contest date. Only the director sees birth dates."</p>
    </hgroup>
    if @is_keeper {
      <button on.click={@is_pasting = true}>"Paste a list"</button>
      <button class="primary" on.click={@is_adding = true}>"Add a dancer"</button>
    }
  </header>
  <DataTable table={@table} label="Dancers" empty="Nobody is on the roster yet.">
    view cell(row, field) {
      match field {
        "age_group" => <AgeGroupBadge group={row.age_group}/>
        "birth_date" => if row.birth_date is some(born) { "{locale.date(born)}" }
        "actions" => if @roster.first_where(it => it.dancer.id == row.id) is some(listed) {
          if listed.may_replace {
            <button class="small" aria-label="Replace {row.name}" on.click={@replacing_id = row.id}>
              "Replace"
            </button>
          }
          <DancerButtons dancer={listed.dancer} on.edit={@editing_id = row.id}/>
        }
        else => "{@table.cell_text(row, field)}"
      }
    }
  </DataTable>

  if @is_adding { <AddDancerDialog on.close={@is_adding = false}/> }
  if @is_pasting { <PasteDancersDialog on.close={@is_pasting = false}/> }
  if @roster.first_where(it => it.dancer.id == @editing_id) is some(listed)
      and listed.details is some(details) {
    <EditDancerDialog id={listed.dancer.id} saved={details} on.close={@editing_id = none}/>
  }
  if @roster.first_where(it => it.dancer.id == @replacing_id) is some(listed) {
    <ReplaceDialog
      absent={listed.dancer}
      roster={@roster.map(it => copy it.dancer)}
      on.close={@replacing_id = none}
    />
  }
}

view DancerButtons(dancer: dancers.Dancer, on.edit) {
  live decision = calls.deciding_on(dancer)

  fn remove() {
    is_sure = await dialog.confirm(
      "Remove {dancer.name}?",
      detail: "Their name and birth date will be taken off the roster.",
      accept: "Remove",
      is_destructive: true,
    )
    if is_sure { await Server.dancers.remove(@decision.seen) }
  }

  <button class="ghost icon" aria-label="Edit {dancer.name}" data-tip="Edit" on.click={on.edit()}>
    <Icon name={icons.pencil}/>
  </button>
  <button
    class="ghost icon"
    aria-label="Remove {dancer.name}"
    data-tip="Remove"
    on.click={await remove()}
  >
    <Icon name={icons.trash}/>
  </button>
}
