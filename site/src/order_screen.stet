// The running order with its times. The director drags it into shape, and everyone can read or
// print it.
import icons { Icon }
import locale
import extra/sortable { Sortable }
import widgets/dialog
import ../../share/lengths { span }
import ../../share/timetable { Slot, clock, routine_numbers }
import ../../src/account
import ../../src/breaks { ListedBreak }
import ../../src/contest
import ../../src/entries { Entry }
import ../../src/running_order { Row }
import ./badges { DivisionBadge }
import ./shell { Shell }
import ./timing_forms { AddBreakDialog, BreakButtons, EditBreakDialog, TimingDialog }
import ./waits { wait_in_words }

view OrderScreen() at "/order" in Shell {
  live me = await Server.account.me()
  live overview = await Server.contest.overview()
  live saved = await Server.running_order.current()
  live may_arrange = @me.allowed.has(:run_contest) and @overview?.is_published == false
  var is_timing = false
  var is_adding = false
  var editing_id: Text? = none

  // A dropped row stays where it was put while the move is being saved.
  live rows = with_moves(
    @saved.rows,
    Server.running_order.move.pending.map(call => (copy call.args.id, copy call.args.before)),
  )

  live numbers = routine_numbers(@rows.map(it => copy it.slot))

  fn arrange() {
    is_sure = await dialog.confirm(
      "Arrange the show?",
      detail: "The youngest will go first, and among them whichever routine can begin soonest. Breaks stay where they are, and so does everything up to the last routine that was scored. This replaces the rest of your order.",
      accept: "Arrange it",
    )
    if is_sure { await Server.running_order.arrange() }
  }

  <title>"Running order"</title>
  <header>
    <hgroup>
      <h1>"Running order"</h1>
      if @overview is some(overview) {
        <p>"{overview.details.name} · {locale.date(overview.details.date, :long)}"</p>
      }
    </hgroup>
    <a class="button screen-only" href="/order/sheets">"Call sheets"</a>
    <button class="screen-only" on.click={Window.print()}>
      <Icon name={icons.printer}/>"Print"
    </button>
  </header>
  if @saved.rows.last() is some(last) {
    <dl class="totals">
      <div><dt>"Starts"</dt><dd>{clock(@saved.settings.starts())}</dd></div>
      <div><dt>"Ends"</dt><dd>{clock(last.slot.ends())}</dd></div>
      <div><dt>"Total waiting"</dt><dd>{span(@saved.rows.sum(it => it.slot.wait()))}</dd></div>
    </dl>
  }
  if @may_arrange {
    <div class="row screen-only">
      <button on.click={@is_timing = true}>"Timing"</button>
      <button on.click={@is_adding = true}>"Add a break"</button>
      <button on.click={await arrange()}>"Arrange by age"</button>
      <small class="muted">"Drag a routine or a break to move it. New ones go last."</small>
    </div>
  }
  if @rows.is_empty() {
    <p class="empty">"No routines have been entered yet."</p>
  } else if @may_arrange {
    <Sortable
      items={@rows}
      id={it => copy it.id}
      name={it => title_of(it)}
      label="Routines and breaks"
      on.move={Server.running_order.move(value.id, value.before)}
    >
      view row(shown) {
        <Line
          shown={shown}
          number={@numbers.get(shown.id)}
          may_edit={true}
          on.edit={@editing_id = shown.id}
        />
      }
    </Sortable>
  } else {
    <ol class="list">
      for shown in @rows {
        <li>
          <Line
            shown={shown}
            number={@numbers.get(shown.id)}
            may_edit={false}
            on.edit={@editing_id = shown.id}
          />
        </li>
      }
    </ol>
  }

  if @is_timing {
    <TimingDialog saved={@saved.settings} on.close={@is_timing = false}/>
  }
  if @is_adding { <AddBreakDialog on.close={@is_adding = false}/> }
  if @saved.rows.first_where(it => it.id == @editing_id) is some(edited)
      and edited.billing is :pause(pause) {
    <EditBreakDialog pause={pause} on.close={@editing_id = none}/>
  }
}

fn with_moves(saved: [Row], moves: [(Text, Text?)]) -> List<Row> {
  var rows: List<Row> = saved
  for (id, before) in moves {
    moved = rows.remove(rows.find_where(row => row.id == id) else continue)
    rows.insert(rows.find_where(row => row.id == before) else rows.size, moved)
  }

  rows
}

fn title_of(row: Row) -> Text {
  match row.billing {
    :routine(entry) => Text(entry.title)
    :pause(pause) => Text(pause.details.title)
  }
}

view Line(shown: Row, number: Int?, may_edit: Bool, on.edit) {
  match shown.billing {
    :routine(entry) => if number is some(cue) {
      <Act entry={entry} number={cue} timed={shown.slot}/>
    }
    :pause(pause) => <Pause
      pause={pause}
      timed={shown.slot}
      may_edit={may_edit}
      on.edit={on.edit()}
    />
  }
}

view Act(entry: Entry, number: Int, timed: Slot) {
  <div class="act" class.danced={entry.is_scored}>
    <span class="cue">"{number}"</span>
    <div class="when">
      <span class="clock">{clock(timed.begins)}</span>
      <span class="length">"{entry.length} long"</span>
    </div>
    <div>
      <b>{entry.title}</b>
      <small class="muted">
        "{entry.style.label} · {entry.teacher}{if entry.is_scored { " · Danced" } else { "" }}"
      </small>
      if timed.wait() > 0 {
        <small class="warning wait"><Icon name={icons.timer}/>{wait_in_words(timed, entry)}</small>
      }
    </div>
    <span class="division"><DivisionBadge division={entry.division}/></span>
  </div>
}

view Pause(pause: ListedBreak, timed: Slot, may_edit: Bool, on.edit) {
  <div class="act pause">
    <span class="sign"><Icon name={icons.coffee}/></span>
    <div class="when">
      <span class="clock">{clock(timed.begins)}</span>
      <span class="length">"{pause.details.minutes} min"</span>
    </div>
    <div><b>{pause.details.title}</b><small class="muted">"Break"</small></div>
    if may_edit {
      <span class="buttons screen-only"><BreakButtons pause={pause} on.edit={on.edit()}/></span>
    }
  </div>
}
