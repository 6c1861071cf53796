// Where a teacher enters a routine, and sees its division take shape as they choose the cast.
import drafts
import editing { Draft }
import router
import widgets/toasts
import ../../share/lengths { Length }
import ../../share/styles { Style }
import ../../src/contest { Overview }
import ../../src/dancers
import ../../src/routines { Details }
import ./cast_picker { CastPicker }
import ./casts { dancers_with, proposal }
import ./division_card { DivisionCard }
import ./layout { Field }
import ./shell { Shell }

data NewRoutine { details: Details, cast_ids: List<Text> }

view EntryScreen() at "/routines/new" in Shell {
  live listed = await Server.dancers.list()
  live overview = await Server.contest.overview()
  var draft = Draft<NewRoutine>.blank().preset((edit new) => new.details.style.set(Style.all[0]))
  live cast_ids = @draft.cast_ids.value() else List<Text>()
  live roster = @listed.map(it => copy it.dancer)
  live cast = dancers_with(@cast_ids, @roster)

  fn enter(new: NewRoutine) -> Text {
    proposed = proposal(none, @cast)
    id = await Server.routines.enter(proposed, new.details)
    toasts.show(
      "{new.details.title} is entered in {proposed.value.division.label()}.",
      kind: :success,
    )
    id
  }

  <title>"Enter a routine"</title>
  <header><h1>"Enter a routine"</h1></header>
  <EntryRefusal overview={@overview}/>
  if @roster.is_empty() {
    <p class="alert warning">"The director hasn't added any dancers to the roster yet."</p>
  }
  <div class="workbench">
    // allow(unchecked-edit): This form only adds a routine.
    <form
      class="card"
      edits={edit @draft}
      key={1}
      on.submit={
        id = await enter(form)
        form.reset()
        router.push("/routines/{id}")
      }
    >
      <Field label="Title" value={edit @draft.details.title} required autocomplete="off" autofocus/>
      <label>"Style" <select value={edit @draft.details.style}><StyleOptions/></select></label>
      <LengthField length={edit @draft.details.length}/>
      <CastPicker roster={@roster} ids={@cast_ids} on.change={@draft.cast_ids.set(value)}/>
      <drafts.Autosave name="routine"/>
      <footer>
        <button
          type="button"
          on.click={
            form.reset()
            router.push("/routines")
          }
        >
          "Cancel"
        </button>
        <button class="primary">"Enter it"</button>
      </footer>
    </form>
    <DivisionCard cast={@cast}/>
  </div>
}

pub view EntryRefusal(overview: Overview?) {
  if overview?.entry_refusal is some(reason) { <p class="alert" role="status">{reason}</p> }
}

pub view LengthField(edit length: Draft<Length>, is_locked: Bool = false) {
  <div>
    <label>
      "Length"
      <input
        aria-label="Length"
        value={edit @length}
        readonly={is_locked}
        required
        autocomplete="off"
      />
      <small>
        if is_locked {
          "It's locked, since the routine has been scored."
        } else {
          "Minutes and seconds, from 0:30 to 10:00."
        }
      </small>
    </label>
  </div>
}

pub view StyleOptions() {
  for style in Style.all { <option value={style.name}>{style.label}</option> }
}
