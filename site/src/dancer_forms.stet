// The director's forms for the roster. They hold birth dates, so nothing that's typed in them is
// stored on the device.
import editing { Draft }
import widgets/dialog
import widgets/toasts
import ../../src/dancers { Details }
import ../../src/moves
import ../../src/pasted_roster
import ./layout { Field }
import ./move_notices { MovesAhead }

// This stays open, since dancers are usually added a class at a time.
pub view AddDancerDialog(on.close) {
  <dialog.Dialog aria-label="New dancer" on.close={on.close()}>
    <form
      data-never-store=""
      on.submit={
        _ = await Server.dancers.add(form)
        form.reset()
        toasts.show("Added to the roster.", kind: :success)
        Window.focus("new-dancer")
      }
    >
      <h2>"Add a dancer"</h2>
      <Field label="Full name" id="new-dancer" name="name" required autocomplete="off"/>
      <Field label="Date of birth" name="birth_date" type="date" required/>
      <footer>
        <button type="button" on.click={on.close()}>"Done"</button>
        <button class="primary">"Add"</button>
      </footer>
    </form>
  </dialog.Dialog>
}

pub view PasteDancersDialog(on.close) {
  <dialog.Dialog aria-label="Pasted dancers" on.close={on.close()}>
    <form
      data-never-store=""
      on.submit={
        added = await Server.pasted_roster.add(form)
        toasts.show("{added.with_noun("dancer", "dancers")} added.", kind: :success)
        on.close()
      }
    >
      <h2>"Paste a list"</h2>
      <p class="muted">
        "Copy a column of names and one of birth dates, written year first. Every column before the date becomes the name, even a column of notes. A pasted name can't have a digit."
      </p>
      <div>
        <label>
          "One dancer on each line"
          <textarea name="lines" rows="8" placeholder="Mia Park, 2015-03-24" required></textarea>
        </label>
      </div>
      <footer>
        <button type="button" on.click={on.close()}>"Cancel"</button>
        <button class="primary">"Add them"</button>
      </footer>
    </form>
  </dialog.Dialog>
}

pub view EditDancerDialog(id: Text, saved: Details, on.close) {
  var draft = Draft.of(saved)
  live moving = Server.moves.if_born_on(id, @draft.birth_date.value())

  <dialog.Dialog aria-label="Edit a dancer" on.close={on.close()}>
    <form
      data-never-store=""
      edits={edit @draft}
      key={id}
      on.submit={
        await Server.dancers.update(id, form)
        on.close()
      }
    >
      <h2>{saved.name}</h2>
      <Field label="Full name" value={edit @draft.name} required autocomplete="off"/>
      <Field label="Date of birth" type="date" value={edit @draft.birth_date} required/>
      <MovesAhead moves={@moving}/>
      <footer>
        <button type="button" on.click={on.close()}>"Cancel"</button>
        <button class="primary">"Save"</button>
      </footer>
    </form>
  </dialog.Dialog>
}
