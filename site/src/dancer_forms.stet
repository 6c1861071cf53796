// The director's forms for the roster. They hold birth dates, so nothing that's typed in them is
// stored on the device.
import editing { Draft }
import widgets/dialog
import widgets/toasts
import ../../src/dancers { Details }
import ./layout { Field }

// This stays open, since dancers are usually added a class at a time.
pub view AddDancerDialog(on.close) {
  <dialog.Dialog aria-label="New dancer" on.close={on.close()}>
    <form
      data-never-store=""
      on.submit={
        _ = await Server.dancers.add(form)
        form.reset()
        toasts.show("Added to the roster.", kind: :success)
        Window.focus("new-dancer")
      }
    >
      <h2>"Add a dancer"</h2>
      <Field label="Full name" id="new-dancer" name="name" required autocomplete="off"/>
      <Field label="Date of birth" name="birth_date" type="date" required/>
      <footer>
        <button type="button" on.click={on.close()}>"Done"</button>
        <button class="primary">"Add"</button>
      </footer>
    </form>
  </dialog.Dialog>
}

pub view EditDancerDialog(id: Text, saved: Details, on.close) {
  var draft = Draft.of(saved)

  <dialog.Dialog aria-label="Edit a dancer" on.close={on.close()}>
    <form
      data-never-store=""
      edits={edit @draft}
      key={id}
      on.submit={
        await Server.dancers.update(id, form)
        on.close()
      }
    >
      <h2>{saved.name}</h2>
      <Field label="Full name" value={edit @draft.name} required autocomplete="off"/>
      <Field label="Date of birth" type="date" value={edit @draft.birth_date} required/>
      <footer>
        <button type="button" on.click={on.close()}>"Cancel"</button>
        <button class="primary">"Save"</button>
      </footer>
    </form>
  </dialog.Dialog>
}
