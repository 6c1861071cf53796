// One routine: its cast, its division and who it's up against.
import calls
import editing { Draft }
import router
import widgets/dialog
import ../../share/timetable { clock }
import ../../src/entries { Entry, RoutinePage }
import ../../src/routines { Details }
import ../../src/scoring { Card, GivenScore }
import ./badges { BandBadge, DivisionBadge }
import ./cast_card { CastCard, ClearedNotice }
import ./division_card { DivisionCard }
import ./entry_screen { LengthField, StyleOptions }
import ./layout { Field }
import ./score_forms { MarksGiven }
import ./shell { Shell }
import ./waits { wait_in_words }

view RoutineScreen(id: Text) at "/routines/{id}" in Shell {
  live shown = await Server.entries.one(id)
  live entry = @shown.entry

  <title>{@entry.title}</title>
  <header>
    <hgroup>
      <h1>{@entry.title}</h1>
      <p>
        "{@entry.style.label} · {@entry.length} long · {@entry.teacher} "
        <DivisionBadge division={@entry.division}/>
      </p>
    </hgroup>
    if @shown.may_edit {
      <RoutineButtons shown={@shown}/>
    }
  </header>
  <p class="on-at">
    <b>"On at {clock(@shown.slot.begins)}"</b>
    if @shown.slot.wait() > 0 { " · {wait_in_words(@shown.slot, @entry)}" }
  </p>
  if @shown.is_cleared { <ClearedNotice/> }
  <div class="workbench">
    <CastCard shown={@shown}/>
    <div class="stack">
      if @shown.card is some(card) {
        <JudgesCard card={card}>
          if @shown.to_clear is some(given) { <ClearButton title={@entry.title} given={given}/> }
        </JudgesCard>
      }
      if not @shown.dancers.is_empty() { <DivisionCard cast={@shown.dancers}/> }
      <Rivals rivals={@shown.rivals}/>
    </div>
  </div>
}

view JudgesCard(card: Card, children: view()) {
  <div class="card stack">
    <div class="row"><h2>"From the judge"</h2><BandBadge total={card.marks.total()}/></div>
    <MarksGiven card={card}/>
    children()
  </div>
}

view ClearButton(title: Str, given: GivenScore) {
  live decision = calls.deciding_on(given)

  fn clear() {
    is_sure = await dialog.confirm(
      "Clear the score of {given.card.marks.total()} for {title}?",
      detail: "The marks and comment will be gone, and a judge can score it afresh. Its cast stays locked.",
      accept: "Clear it",
      is_destructive: true,
    )
    if is_sure { await Server.scoring.clear(@decision.seen) }
  }

  <div><button on.click={await clear()}>"Clear the score"</button></div>
}

view Rivals(rivals: List<Entry>) {
  <div class="card stack">
    <h2>"Up against"</h2>
    if rivals.is_empty() {
      <p class="muted">"Nobody. A lone entry earns its band, but there's no winner."</p>
    } else {
      <ul class="list rivals">
        for rival in rivals {
          <li>
            <div>
              <a href="/routines/{rival.id}">{rival.title}</a> <small>{rival.teacher}</small>
            </div>
          </li>
        }
      </ul>
    }
  </div>
}

view RoutineButtons(shown: RoutinePage) {
  live decision = calls.deciding_on(shown.lineup)
  var is_editing = false

  fn withdraw() {
    is_sure = await dialog.confirm(
      "Withdraw {shown.entry.title}?",
      detail: "It will be taken out of the contest.",
      accept: "Withdraw it",
      is_destructive: true,
    )
    if not is_sure { return }
    await Server.routines.withdraw(@decision.seen)
    router.replace("/routines")
  }

  <button on.click={@is_editing = true}>"Edit details"</button>
  if shown.may_withdraw {
    <button on.click={await withdraw()}>"Withdraw"</button>
  }
  if @is_editing {
    <DetailsDialog entry={shown.entry} is_locked={shown.is_locked} on.close={@is_editing = false}/>
  }
}

view DetailsDialog(entry: Entry, is_locked: Bool, on.close) {
  var draft = Draft.of(Details { title: entry.title, style: entry.style, length: entry.length })

  // If the score comes in after another length was typed, the field stays open to put it back.
  live is_length_fixed = is_locked and @draft.length.value() == entry.length

  <dialog.Dialog aria-label="Details" on.close={on.close()}>
    <form
      edits={edit @draft}
      key={entry.id}
      on.submit={
        await Server.routines.update(entry.id, form)
        on.close()
      }
    >
      <h2>"Details"</h2>
      <Field label="Title" value={edit @draft.title} required autocomplete="off"/>
      <label>"Style" <select value={edit @draft.style}><StyleOptions/></select></label>
      <LengthField length={edit @draft.length} is_locked={@is_length_fixed}/>
      <footer>
        <button type="button" on.click={on.close()}>"Cancel"</button>
        <button class="primary">"Save"</button>
      </footer>
    </form>
  </dialog.Dialog>
}
