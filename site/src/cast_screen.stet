// Where a teacher changes a cast, and is warned before that moves the routine.
import calls
import drafts
import editing { Draft }
import icons { Icon }
import locale
import router
import ../../share/divisions { Division }
import ../../src/dancers { Dancer }
import ../../src/entries { RoutinePage }
import ../../src/running_order { Timetable }
import ./cast_card { ClearedNotice }
import ./cast_picker { CastPicker }
import ./casts { dancers_with, placement_of, proposal, save_cast }
import ./division_card { DivisionCard }
import ./shell { Shell }
import ./waits { advice }

view CastScreen(id: Text) at "/routines/{id}/cast" in Shell {
  live shown = await Server.entries.one(id)
  live timetable = await Server.running_order.current()

  <title>"Cast of {@shown.entry.title}"</title>
  <header><hgroup><h1>"Change the cast"</h1><p>{@shown.entry.title}</p></hgroup></header>
  if @shown.may_recast {
    <CastEditor shown={@shown} timetable={@timetable}/>
  } else if @shown.entry.is_scored {
    <p class="alert">"This routine has been scored, so its cast is locked."</p>
  } else if @shown.is_cleared {
    <ClearedNotice/>
  } else {
    <p class="alert">"Only its teacher or the director can change this cast."</p>
  }
}

data CastChanges { joining: List<Text>, leaving: List<Text> }

// This keeps who is joining and leaving, and not the whole cast. So if someone else changes the
// cast meanwhile, their change shows here and isn't undone.
view CastEditor(shown: RoutinePage, timetable: Timetable) {
  var draft = Draft<CastChanges>.blank()
  live joining = @draft.joining.value() else List<Text>()
  live leaving = @draft.leaving.value() else List<Text>()
  live roster = shown.dancers + shown.available
  live saved = shown.lineup.cast
  live ids = @saved.filter(id => not @leaving.has(id)) + @joining.filter(id => not @saved.has(id))
  live cast = dancers_with(@ids, @roster)
  live division = placement_of(@cast)?.division
  live is_moving = @division is not none and @division != shown.lineup.division
  live decision = calls.deciding_on(shown.lineup)

  fn choose(chosen: [Text]) {
    @draft.joining.set(chosen.filter(id => not @saved.has(id)))
    @draft.leaving.set(@saved.filter(id => not chosen.has(id)))
  }

  <div class="workbench">
    <form
      class="card"
      edits={edit @draft}
      key={shown.entry.id}
      on.submit={
        proposed = proposal(shown.entry.id, @cast)
        await save_cast(@decision.seen, proposed)
        form.reset()
        router.push("/routines/{shown.entry.id}")
      }
    >
      <CastPicker roster={@roster} ids={@ids} on.change={choose(value)}/>
      <Names label="Joining" who={dancers_with(@joining, @roster)}/>
      <Names label="Leaving" who={dancers_with(@leaving, @roster)}/>
      if @division is some(division) {
        <DivisionAlert from={shown.lineup.division} to={division}/>
        <p class="alert advice" role="status">
          <Icon name={icons.timer}/>
          {
            advice(timetable, shown.entry.id, @cast)
              else "It wouldn't wait, and the show would end at the same time."
          }
        </p>
      }
      <drafts.Autosave name="cast"/>
      <footer>
        <button
          type="button"
          on.click={
            form.reset()
            router.push("/routines/{shown.entry.id}")
          }
        >
          "Cancel"
        </button>
        <button class="primary">
          {if @is_moving { "Save and move it" } else { "Save" }}
        </button>
      </footer>
    </form>
    <DivisionCard cast={@cast}/>
  </div>
}

view Names(label: Str, who: List<Dancer>) {
  if not who.is_empty() {
    <p class="change"><b>"{label}: "</b> {locale.list(who.map(dancer => Text(dancer.name)))}</p>
  }
}

view DivisionAlert(from: Division, to: Division) {
  if from == to {
    <p class="alert success" role="status">
      <Icon name={icons.check}/>
      "With this cast, it stays in {from.label()}."
    </p>
  } else {
    <p class="alert warning" role="alert">
      <Icon name={icons.triangle_alert}/>
      "This would move it from {from.label()} to {to.label()}."
    </p>
  }
}
