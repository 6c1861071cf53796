// Where a teacher enters a routine, and sees its division take shape as they choose the cast.
import router
import widgets/toasts
import ../../share/styles { Style }
import ../../src/dancers
import ../../src/routines { Details }
import ./cast_picker { CastPicker, dancers_with, proposal }
import ./division_card { DivisionCard }
import ./layout { Field }
import ./shell { Shell }

view EntryScreen() at "/routines/new" in Shell {
  live listed = await Server.dancers.list()
  var cast_ids: List<Text> = []
  live roster = @listed.map(it => copy it.dancer)
  live cast = dancers_with(@cast_ids, @roster)

  fn enter(details: Details) {
    (ids, division) = proposal(@cast)
    id = await Server.routines.enter(ids, division, details)
    toasts.show("{details.title} is entered in {division.label()}.", kind: :success)
    router.push("/routines/{id}")
  }

  <title>"Enter a routine"</title>
  <header><h1>"Enter a routine"</h1></header>
  if @roster.is_empty() {
    <p class="alert warning">"The director hasn't added any dancers to the roster yet."</p>
  }
  <div class="workbench">
    // allow(unchecked-edit): This form only adds a routine.
    <form class="card" on.submit={await enter(form)}>
      <Field label="Title" name="title" required autocomplete="off" autofocus/>
      <label>"Style" <select name="style"><StyleOptions/></select></label>
      <CastPicker roster={@roster} ids={@cast_ids} on.change={@cast_ids = value}/>
      <footer>
        <button type="button" on.click={router.push("/routines")}>"Cancel"</button>
        <button class="primary">"Enter it"</button>
      </footer>
    </form>
    <DivisionCard cast={@cast}/>
  </div>
}

pub view StyleOptions() {
  for style in Style.all { <option value={style.name}>{style.label}</option> }
}
