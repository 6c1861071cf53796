// Where the director sets the contest's name and date.
import calls
import editing { Draft }
import locale
import router
import widgets/combobox { Option }
import widgets/toasts
import ../../src/contest { Details }
import ../../src/moves
import ./layout { Field }
import ./move_notices { MovesAhead }
import ./shell { Shell }

view ContestScreen() at "/contest" in Shell {
  live saved = await Server.contest.details()

  <title>"Contest"</title>
  if @saved is some(details) {
    <header><h1>"Contest"</h1></header>
    <ContestEditor saved={details}/>
  } else {
    <header>
      <hgroup>
        <h1>"The next contest"</h1>
        <p>"The roster and any earlier results are kept, and ages are taken on the new date."</p>
      </hgroup>
    </header>
    <NewContestForm/>
  }
}

view ContestEditor(saved: Details) {
  var draft = Draft.of(saved)
  live moving = Server.moves.if_held_on(@draft.date.value())

  <form
    class="card slim"
    edits={edit @draft}
    key={1}
    on.submit={
      await Server.contest.update(form)
      toasts.show("The contest has been saved.", kind: :success)
    }
  >
    <ContestFields details={edit @draft}/>
    <MovesAhead moves={@moving}/>
    <footer><button class="primary">"Save"</button></footer>
  </form>
}

pub view NewContestForm() {
  var draft = Draft<Details>.blank().preset((edit new) => new.time_zone.set(locale.zone_name()))

  <form
    class="card slim"
    edits={edit @draft}
    key={1}
    on.submit={
      await Server.contest.create(form)
      router.push("/")
    }
  >
    <ContestFields details={edit @draft}/>
    <footer><button class="primary">"Set up the contest"</button></footer>
  </form>
}

view ContestFields(edit details: Draft<Details>) {
  var search = ""
  live zones = Server.contest.time_zones(@search)

  <Field label="Contest name" value={edit @details.name} required/>
  <Field label="Date" type="date" value={edit @details.date} required/>
  <div>
    <label>
      "Time zone"
      <combobox.SelectField
        aria-label="Time zone"
        value={edit @details.time_zone}
        options={@zones.map(names => names.map(name => zone_option(name)))}
        saved={zone_option(@details.time_zone.text())}
        on.search={@search = value}
        required
      />
      <small>"Scoring opens when the day begins here."</small>
    </label>
  </div>
}

fn zone_option(name: Str) -> Option { Option { value: name, label: name.replace("_", " ") } }
