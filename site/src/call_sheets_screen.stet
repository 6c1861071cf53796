// A sheet for each dancer to take home, which says when they're on.
import icons { Icon }
import locale
import extra/text_order
import ../../share/lengths { span }
import ../../share/timetable { clock, routine_numbers }
import ../../src/contest { Details }
import ../../src/running_order { Row }
import ./shell { Shell }

// `rest` is how long the dancer has had since their previous routine ended.
data Call { key number: Int, title: Text, begins: Int, ends: Int, rest: Int? }
data CallSheet { key dancer_id: Text, name: Text, calls: List<Call> }

fn call_sheets(rows: [Row]) -> List<CallSheet> {
  numbers = routine_numbers(rows.map(row => copy row.slot))
  var by_dancer = Map<Text, CallSheet>()
  for row in rows {
    :routine(entry) = row.billing else continue
    (number, begins, ends) = (numbers[row.id], row.slot.begins, row.slot.ends())
    for performer in entry.cast {
      if not performer.is_on_roster { continue }
      blank = CallSheet { dancer_id: performer.id, name: performer.name, calls: [] }
      edit sheet = by_dancer.get_or_insert(performer.id, blank)
      rest = sheet.calls.last().map(previous => begins - previous.ends)
      sheet.calls.push(Call { number, title: entry.title, begins, ends, rest })
    }
  }

  var sheets = by_dancer.values()
  text_order.sort_by(edit sheets, it => it.name)
  sheets
}

// Shows one dancer's sheet, or else everyone's.
view CallSheetsScreen(dancer: Text? = none) at "/order/sheets" in Shell {
  live overview = await Server.contest.overview()
  live saved = await Server.running_order.current()
  live sheets = call_sheets(@saved.rows).filter(it => dancer is none or it.dancer_id == dancer)

  <title>"Call sheets"</title>
  <header class="screen-only">
    <hgroup>
      <h1>"Call sheets"</h1>
      <p>"{@sheets.size.with_noun("sheet", "sheets")}, one to a page"</p>
    </hgroup>
    if dancer is not none { <a class="button" href="/order/sheets">"All the sheets"</a> }
    <button class="primary" disabled={@sheets.is_empty()} on.click={Window.print()}>
      <Icon name={icons.printer}/>
      {if dancer is none { "Print all" } else { "Print" }}
    </button>
  </header>
  if @sheets.is_empty() {
    <p class="empty">"Only a dancer who is on the roster and in a routine has a sheet."</p>
  } else if @overview is some(overview) {
    <div class="call-sheets">
      for sheet in @sheets {
        <Sheet sheet={sheet} held={overview.details} is_alone={dancer is not none}/>
      }
    </div>
  }
}

view Sheet(sheet: CallSheet, held: Details, is_alone: Bool) {
  <article class="card call-sheet">
    <div class="row">
      <hgroup>
        <h2>{sheet.name}</h2>
        <p>"{held.name} · {locale.date(held.date, :long)}"</p>
      </hgroup>
      if not is_alone {
        <a
          class="button small end screen-only"
          href="/order/sheets?dancer={sheet.dancer_id}"
          aria-label="Just this one: {sheet.name}"
        >
          "Just this one"
        </a>
      }
    </div>
    <ol class="list">
      for call in sheet.calls {
        <li>
          <span class="cue">"{call.number}"</span>
          <div>
            <b>{call.title}</b>
            if call.rest is some(rest) {
              <small>"{span(rest)} since your previous routine ended"</small>
            }
          </div>
          <span class="clock">{clock(call.begins)}</span>
        </li>
      }
    </ol>
    <p class="muted note">"These times are a plan, and may change."</p>
  </article>
}
