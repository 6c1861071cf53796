// Where the director chooses one stand-in for all of a dancer's routines, and sees what it would
// do.
import calls
import icons { Icon }
import widgets/combobox { Combobox }
import widgets/dialog
import widgets/toasts
import ../../src/dancers { Dancer }
import ../../src/replacements { Line, Preview }
import ./dancer_choices { name_and_age, nobody_found, search_roster }
import ./waits { shift_in_words }

// A save that has been sent can't be called off, so the dialog doesn't offer to.
live is_too_late = not Server.replacements.save.pending.is_empty()

pub view ReplaceDialog(absent: Dancer, roster: List<Dancer>, on.close) {
  var search = ""
  var stand_in_id: Text? = none
  live stand_in = roster.first_where(dancer => dancer.id == @stand_in_id)
  live matches = search_roster(roster, @search).filter(dancer => dancer.id != absent.id)

  <dialog.Dialog
    class="replace"
    aria-label="Replace a dancer"
    on.close={if not @is_too_late { on.close() }}
  >
    <div class="stack">
      <hgroup>
        <h2>"Replace {absent.name}"</h2>
        <p>"One stand-in takes their place in all their routines. They stay on the roster."</p>
      </hgroup>
      <div class="picker">
        <label for="stand-in">"Stand-in"</label>
        <Combobox
          id="stand-in"
          placeholder="Search the roster"
          mode={if @stand_in is none { :always_open } else { :suggest }}
          text={@search}
          options={@matches}
          no_options={nobody_found}
          on.input={
            @search = value
            @stand_in_id = none
          }
          on.pick={
            @search = Text(value.name)
            @stand_in_id = value.id
          }
        >
          view row(dancer) { {name_and_age(dancer)} }
        </Combobox>
      </div>
      if @stand_in is some(chosen) {
        <Proposed key={chosen.id} absent={absent} stand_in={chosen} on.close={on.close()}/>
      } else {
        <footer><button disabled={@is_too_late} on.click={on.close()}>"Cancel"</button></footer>
      }
    </div>
  </dialog.Dialog>
}

view Proposed(absent: Dancer, stand_in: Dancer, on.close) {
  live preview = Server.replacements.preview(absent.id, stand_in.id)

  if @preview is some(shown) {
    <ReplacementList shown={shown} absent={absent} stand_in={stand_in} on.close={on.close()}/>
  } else {
    if @preview.failure is some(error) { <p class="alert danger" role="alert">{error.message}</p> }
    <footer><button disabled={@is_too_late} on.click={on.close()}>"Cancel"</button></footer>
  }
}

view ReplacementList(shown: Preview, absent: Dancer, stand_in: Dancer, on.close) {
  live decision = calls.deciding_on(shown.replacement)
  live count = shown.lines.count(line => line.change.proposal is not none)

  fn save() {
    routines = @count.with_noun("routine", "routines")
    await Server.replacements.save(@decision.seen)
    toasts.show("{stand_in.name} has replaced {absent.name} in {routines}.", kind: :success)
    await on.close()
  }

  <ul class="list replaced">
    for line in shown.lines key line.change.lineup.id {
      <li><div><b>{line.title}</b><EffectOnRoutine line={line} stand_in={stand_in}/></div></li>
    }
  </ul>
  if @count == 0 {
    <p class="alert" role="status">"There's nothing to save."</p>
  } else {
    <p class="alert" role="status">
      <Icon name={icons.timer}/>
      "The show would end {shift_in_words(shown.shift)}."
    </p>
  }
  <footer>
    <button disabled={@is_too_late} on.click={on.close()}>"Cancel"</button>
    <button class="primary" disabled={@count == 0} on.click={await save()}>"Save"</button>
  </footer>
}

view EffectOnRoutine(line: Line, stand_in: Dancer) {
  live from = line.change.lineup.division

  match line.change.proposal?.division {
    some(to) => if to == @from {
      <small>"Stays in {to.label()}"</small>
    } else {
      <small class="warning moving">
        <Icon name={icons.triangle_alert}/>
        "Would move from {@from.label()} to {to.label()}"
      </small>
    }
    none => <small>
      "Left alone in {@from.label()}, because "
      {
        if line.was_scored {
          "scoring has locked its cast"
        } else {
          "{stand_in.name} is already in it"
        }
      }
    </small>
  }
}
