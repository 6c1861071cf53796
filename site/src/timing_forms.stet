// The director's forms for the show's timing and its breaks.
import calls
import editing { Draft }
import icons { Icon }
import widgets/dialog
import ../../share/timetable { Settings }
import ../../src/breaks { ListedBreak }
import ../../src/running_order
import ./layout { Field }

pub view TimingDialog(saved: Settings, on.close) {
  var draft = Draft.of(saved)

  <dialog.Dialog aria-label="The show's timing" on.close={on.close()}>
    <form
      edits={edit @draft}
      key={1}
      on.submit={
        await Server.running_order.set_timing(form)
        on.close()
      }
    >
      <h2>"The show's timing"</h2>
      <Field label="Start" type="time" value={edit @draft.start} required/>
      <Field
        label="Changeover, in seconds"
        inputmode="numeric"
        value={edit @draft.changeover_seconds}
        required
      />
      <Field
        label="Changing time, in minutes"
        inputmode="numeric"
        value={edit @draft.changing_minutes}
        required
      />
      <p class="muted">
        "The changeover comes between two routines. A routine also waits until each of its dancers has had the changing time."
      </p>
      <footer>
        <button type="button" on.click={on.close()}>"Cancel"</button>
        <button class="primary">"Save"</button>
      </footer>
    </form>
  </dialog.Dialog>
}

pub view AddBreakDialog(on.close) {
  <dialog.Dialog aria-label="New break" on.close={on.close()}>
    <form
      on.submit={
        _ = await Server.breaks.add(form)
        form.reset()
        on.close()
      }
    >
      <h2>"New break"</h2>
      <Field label="Title" name="title" required autocomplete="off"/>
      <Field label="Minutes" name="minutes" inputmode="numeric" required/>
      <footer>
        <button type="button" on.click={on.close()}>"Cancel"</button>
        <button class="primary">"Add"</button>
      </footer>
    </form>
  </dialog.Dialog>
}

pub view EditBreakDialog(pause: ListedBreak, on.close) {
  var draft = Draft.of(pause.details)

  <dialog.Dialog aria-label="Edit a break" on.close={on.close()}>
    <form
      edits={edit @draft}
      key={pause.id}
      on.submit={
        await Server.breaks.update(pause.id, form)
        on.close()
      }
    >
      <h2>{pause.details.title}</h2>
      <Field label="Title" value={edit @draft.title} required autocomplete="off"/>
      <Field label="Minutes" inputmode="numeric" value={edit @draft.minutes} required/>
      <footer>
        <button type="button" on.click={on.close()}>"Cancel"</button>
        <button class="primary">"Save"</button>
      </footer>
    </form>
  </dialog.Dialog>
}

pub view BreakButtons(pause: ListedBreak, on.edit) {
  live decision = calls.deciding_on(pause)

  fn remove() {
    is_sure = await dialog.confirm(
      "Remove {pause.details.title}?",
      detail: "The break will be taken out of the show.",
      accept: "Remove",
      is_destructive: true,
    )
    if is_sure { await Server.breaks.remove(@decision.seen) }
  }

  <button
    class="ghost icon"
    aria-label="Edit {pause.details.title}"
    data-tip="Edit"
    on.click={on.edit()}
  >
    <Icon name={icons.pencil}/>
  </button>
  <button
    class="ghost icon"
    aria-label="Remove {pause.details.title}"
    data-tip="Remove"
    on.click={await remove()}
  >
    <Icon name={icons.trash}/>
  </button>
}
