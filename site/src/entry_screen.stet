// Where a teacher enters a routine, and sees its division take shape as they choose the cast.
import calls
import router
import widgets/toasts
import ../../share/styles { Style }
import ../../src/dancers
import ../../src/routines { Cast, Details }
import ./cast_picker { CastPicker, dancers_with, placement_of }
import ./division_card { DivisionCard }
import ./layout { Field }
import ./shell { Shell }

view EntryScreen() at "/routines/new" in Shell {
  live listed = await Server.dancers.list()
  var cast_ids: List<Text> = []
  live roster = @listed.map(it => copy it.dancer)
  live cast = dancers_with(@cast_ids, @roster)

  fn enter(details: Details) {
    (some(ids), some(placement)) = (Cast.of(@cast.map(dancer => dancer.id)), placement_of(@cast))
      else fail calls.invalid("Choose at least one dancer.")

    id = await Server.routines.enter(ids, placement.division, details)
    toasts.show("{details.title} is entered in {placement.division.label()}.", kind: :success)
    router.push("/routines/{id}")
  }

  <title>"Enter a routine"</title>
  <header><h1>"Enter a routine"</h1></header>
  if @roster.is_empty() {
    <p class="alert warning">"The director hasn't added any dancers to the roster yet."</p>
  }
  <div class="workbench">
    <form class="card" on.submit={await enter(form)}>
      <Field label="Title" name="title" required autocomplete="off" autofocus/>
      <label>"Style" <select name="style"><StyleOptions/></select></label>
      <CastPicker roster={@roster} ids={edit @cast_ids}/>
      <footer>
        <button type="button" on.click={router.push("/routines")}>"Cancel"</button>
        <button class="primary">"Enter it"</button>
      </footer>
    </form>
    <DivisionCard cast={@cast}/>
  </div>
}

pub view StyleOptions() {
  for style in Style.all { <option value={style.name}>{style.label}</option> }
}
