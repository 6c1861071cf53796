// The judge's desk: the running order on one side, and a score sheet on the other.
import locale
import router
import widgets/toasts
import ../../share/timetable { clock, routine_numbers, slot_of }
import ../../src/scoring { Panel, Sheet }
import ./badges { BandBadge, DivisionBadge, NotSavedBadge }
import ./corrections { is_unsaved }
import ./score_forms { CorrectionForm, FirstScoreForm, MarksGiven }
import ./shell { Shell }

// The open sheet is always named in the address, so a change to the running order can't swap it for
// another while the judge is writing.
view ScoringStart() at "/scoring" in Shell {
  live panel = await Server.scoring.panel()
  live next = next_to_score(@panel.sheets, none)
  live unsaved = @panel.sheets.filter(sheet => is_unsaved(sheet))

  // After a reload the server draws this screen first, and it can't see the device's corrections.
  var is_on_device = false
  task arrive { @is_on_device = true }

  <Desk panel={@panel} open_id={none}>
    <div class="empty">
      if @next is some(sheet) {
        <p>"Next up is {sheet.entry.title}."</p>
        <a class="button primary" href="/scoring/{sheet.entry.id}">
          {
            if @panel.sheets.any(it => it.entry.is_scored) {
              "Continue scoring"
            } else {
              "Start scoring"
            }
          }
        </a>
      } else if @panel.refusal is some(reason) {
        <p>{reason}</p>
      } else if not @panel.has_started {
        <p>"Scoring opens on the contest date."</p>
      } else if not @unsaved.is_empty() {
        <p>
          "You haven't saved your {if @unsaved.size == 1 { "correction" } else { "corrections" }} to:"
        </p>
        for sheet in @unsaved key sheet.entry.id {
          <a href="/scoring/{sheet.entry.id}">{sheet.entry.title}</a>
        }
      } else if @is_on_device {
        <p>"There's nothing left for you to score."</p>
      }
    </div>
  </Desk>
}

view SheetScreen(id: Text) at "/scoring/{id}" in Shell {
  live panel = await Server.scoring.panel()

  fn go_on(title: Str) {
    toasts.show("{title} is scored.", kind: :success)
    if next_to_score(@panel.sheets, id) is some(next) {
      router.push("/scoring/{next.entry.id}")
    } else {
      router.push("/scoring")
    }
  }

  <Desk panel={@panel} open_id={id}>
    if @panel.sheets.first_where(it => it.entry.id == id) is some(sheet) {
      <ScoreSheet
        sheet={sheet}
        number={routine_numbers(@panel.slots)[id]}
        begins={slot_of(@panel.slots, id).begins}
        on.scored={go_on(sheet.entry.title)}
      />
    } else {
      <p class="empty">"That routine has been withdrawn."</p>
    }
  </Desk>
}

// Carries on down the running order, and then comes back for any that were skipped.
fn next_to_score(sheets: [Sheet], after: Text?) -> Sheet? {
  at = sheets.find_where(sheet => sheet.entry.id == after) else 0
  in_turn = sheets[at..] + sheets[..at]
  in_turn.first_where(it => it.entry.id != after and it.card is none and it.refusal is none)
}

view Desk(panel: Panel, open_id: Text?, children: view()) {
  live scored = panel.sheets.count(sheet => sheet.card is not none)
  live numbers = routine_numbers(panel.slots)

  // Nothing is saved when the day begins, so the server has no change to tell the page of.
  task watch_for_the_day {
    run while not panel.has_started

    loop {
      await sleep(1m)
      Server.refresh()
    }
  }

  <title>"Scoring"</title>
  <header>
    <hgroup><h1>"Scoring"</h1><p>"{@scored} of {panel.sheets.size} scored"</p></hgroup>
  </header>
  <div class="desk">
    <div>children()</div>
    <ol class="queue">
      for sheet in panel.sheets key sheet.entry.id {
        begins = slot_of(panel.slots, sheet.entry.id).begins
        <li>
          <a
            href="/scoring/{sheet.entry.id}"
            aria-current={if sheet.entry.id == open_id { "page" }}
          >
            <span class="cue">"{@numbers[sheet.entry.id]}"</span>
            <div>
              <b>{sheet.entry.title}</b>
              <small>"{clock(begins)} · {sheet.entry.division.label()}"</small>
            </div>
            if is_unsaved(sheet) { <NotSavedBadge/> }
            if sheet.card is some(card) { <BandBadge total={card.marks.total()}/> }
          </a>
        </li>
      }
    </ol>
  </div>
}

view ScoreSheet(sheet: Sheet, number: Int, begins: Int, on.scored) {
  live entry = sheet.entry

  <div class="card stack">
    <hgroup>
      <h2>"{number}. {@entry.title}"</h2>
      <p>"{@entry.style.label} · {locale.list(@entry.cast.map(performer => performer.name))}"</p>
    </hgroup>
    <div class="row">
      <DivisionBadge division={@entry.division}/>
      <span class="on-at">"On at {clock(begins)}"</span>
    </div>
    if sheet.refusal is some(reason) {
      <p class="alert">{reason}</p>
      if sheet.card is some(card) { <MarksGiven card={card}/> }
    } else if sheet.card is some(card) {
      <CorrectionForm id={@entry.id} saved={card} is_unsaved={is_unsaved(sheet)}/>
    } else {
      <FirstScoreForm lineup={sheet.lineup} on.scored={await on.scored()}/>
    }
  </div>
}
