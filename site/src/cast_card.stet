// A routine's cast. For each dancer, it shows which substitutions would move the routine.
import avatar { Avatar }
import calls { Seen }
import icons { Icon }
import widgets/dialog
import ../../share/divisions { Division }
import ../../src/cast_requests { Proposal }
import ../../src/dancers { Dancer }
import ../../src/entries { Performer, RoutinePage }
import ../../src/routines
import ../../src/running_order
import ./badges { DivisionBadge }
import ./casts { proposal, save_cast }
import ./dancer_choices { name_and_age }
import ./stand_ins { StandInGroup, cast_with, leeway, stand_in_groups }
import ./waits { advice }

// This counts the presses of "Keep the cast". Each calls off any swap that hasn't been sent, even
// one from a screen that has gone.
var cancellations = 0

pub view CastCard(shown: RoutinePage) {
  live decision = calls.deciding_on(shown.lineup)
  live is_too_late = not Server.routines.change_cast.pending.is_empty()
  var absent_id: Text? = none

  fn keep_cast() {
    if @is_too_late { return }
    @cancellations += 1
    @absent_id = none
  }

  fn substitute(absent: Dancer, stand_in: Dancer?) {
    cast = cast_with(shown.dancers, absent.id, stand_in)
    proposed = proposal(shown.entry.id, cast)
    cancellations_before = @cancellations
    timetable = await Server.running_order.current()
    if @cancellations != cancellations_before { return }

    timing = advice(timetable, shown.entry.id, cast)
    if question_for(shown, proposed.value.division, timing) is some(question) {
      is_sure =
        await dialog.confirm(question.title, detail: question.detail, accept: question.accept)
      if not is_sure { return }
    }

    await save_and_close(proposed)
  }

  fn save_and_close(proposed: Seen<Proposal>) {
    await save_cast(@decision.seen, proposed) catch error {
      // It may have been saved, so the dialog can't go back to offering to keep the cast.
      if error.kind is :uncertain { @absent_id = none }
      fail error
    }

    @absent_id = none
  }

  <div class="card stack">
    <div class="row">
      <h2>"Cast"</h2>
      if shown.may_recast {
        <a class="button primary end" href="/routines/{shown.entry.id}/cast">"Change the cast"</a>
      } else if shown.entry.is_scored {
        <span class="badge end"><Icon name={icons.lock}/>"Scored and locked"</span>
      } else if shown.is_cleared {
        <span class="badge end"><Icon name={icons.lock}/>"Locked"</span>
      }
    </div>
    <ul class="list cast">
      for performer in shown.entry.cast {
        <CastRow shown={shown} performer={performer} on.swap={@absent_id = performer.id}/>
      }
    </ul>
  </div>

  if shown.may_recast and shown.dancers.first_where(it => it.id == @absent_id) is some(absent) {
    <dialog.Dialog class="stand-ins" aria-label="Stand-ins" on.close={keep_cast()}>
      <StandIns shown={shown} absent={absent} on.pick={await substitute(absent, value)}/>
      <footer>
        <button disabled={@is_too_late} on.click={keep_cast()}>"Keep the cast"</button>
      </footer>
    </dialog.Dialog>
  }
}

data Question { title: Text, detail: Text, accept: Text }

// What's asked before a swap is saved. There's nothing to ask if it keeps the division, and there's
// no advice on its `timing`.
fn question_for(shown: RoutinePage, division: Division, timing: Text?) -> Question? {
  if division == shown.lineup.division {
    words = timing else return none
    detail = "It stays in {division.label()}. {words}"
    return Question { title: "Save this cast?", detail, accept: "Save" }
  }

  warning = "{shown.entry.title} would no longer compete in {shown.lineup.division.label()}."
  Question {
    title: "Move it to {division.label()}?",
    detail: if timing is some(words) { "{warning} {words}" } else { warning },
    accept: "Save and move it",
  }
}

pub view ClearedNotice() {
  <p class="alert" role="status">
    "This routine's score was cleared, and its cast is still locked."
  </p>
}

view CastRow(shown: RoutinePage, performer: Performer, on.swap) {
  live dancer = shown.dancers.first_where(it => it.id == performer.id)

  <li>
    <Avatar name={performer.name}/>
    <div>
      {performer.name}
      if @dancer is some(dancer) { <span class="muted age">", {dancer.age}"</span> }
      if shown.may_recast {
        <small>{leeway(shown.dancers, performer.id, shown.available)}</small>
      }
    </div>
    if shown.may_recast {
      <button class="small" aria-label="Swap {performer.name}" on.click={on.swap()}>
        <Icon name={icons.arrow_left_right}/>
        "Swap"
      </button>
    }
  </li>
}

view StandIns(shown: RoutinePage, absent: Dancer, on.pick: Dancer?) {
  live found = stand_in_groups(shown.dancers, absent.id, shown.available)

  <hgroup>
    <h2>"If {absent.name} is out"</h2>
    <p>"Choose who takes their place in {shown.entry.title}."</p>
  </hgroup>
  if @found.is_empty() { <p class="empty">"There's nobody else on the roster."</p> }
  for group in @found key group.division.label() {
    <StandInButtons group={group} current={shown.lineup.division} on.pick={await on.pick(value)}/>
  }
}

view StandInButtons(group: StandInGroup, current: Division, on.pick: Dancer?) {
  live is_move = group.division != current

  <div class="outcome" class.moves={@is_move}>
    <h3 class={if @is_move { "warning" } else { "success" }}>
      <Icon name={if @is_move { icons.triangle_alert } else { icons.check }}/>
      {if @is_move { "Moves to " } else { "Stays in " }}
      <DivisionBadge division={group.division}/>
    </h3>
    <div class="row">
      for stand_in in group.stand_ins key (stand_in?.id else "") {
        <button class="small" on.click={await on.pick(stand_in)}>
          if stand_in is some(dancer) { {name_and_age(dancer)} } else { "Go on without them" }
        </button>
      }
    </div>
  </div>
}
