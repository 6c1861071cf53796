// The running order. The director drags it into shape, and everyone can read or print it.
import icons { Icon }
import locale
import extra/sortable { Sortable }
import widgets/dialog
import ../../src/account
import ../../src/contest
import ../../src/entries { Entry }
import ../../src/running_order
import ./badges { DivisionBadge }
import ./shell { Shell }

view OrderScreen() at "/order" in Shell {
  live me = await Server.account.me()
  live overview = await Server.contest.overview()
  live saved = await Server.entries.list()
  live may_arrange = @me.allowed.has(:run_contest) and @overview?.is_published == false

  // A dropped routine stays where it was put while the move is being saved.
  live program = with_moves(
    @saved,
    Server.running_order.move.pending.map(call => (copy call.args.id, copy call.args.before)),
  )

  fn arrange() {
    is_sure = await dialog.confirm(
      "Arrange the whole show?",
      detail: "The youngest will go first, with a rest between a dancer's routines where there's room for one. This replaces the order that you have now.",
      accept: "Arrange it",
    )
    if is_sure { await Server.running_order.arrange() }
  }

  <title>"Running order"</title>
  <header>
    <hgroup>
      <h1>"Running order"</h1>
      if @may_arrange {
        <p class="screen-only">"Drag a routine to move it. New entries go last."</p>
      }
    </hgroup>
    <button class="screen-only" on.click={Window.print()}>
      <Icon name={icons.printer}/>"Print"
    </button>
    if @may_arrange {
      <button class="screen-only" on.click={await arrange()}>"Arrange by age"</button>
    }
  </header>
  if @program.is_empty() {
    <p class="empty">"No routines have been entered yet."</p>
  } else if @may_arrange {
    <Sortable
      items={@program}
      id={entry => copy entry.id}
      name={entry => Text(entry.title)}
      label="Routines"
      on.move={Server.running_order.move(value.id, value.before)}
    >
      view row(entry) { <Act entry={entry} program={@program}/> }
    </Sortable>
  } else {
    <ol class="list">
      for entry in @program { <li><Act entry={entry} program={@program}/></li> }
    </ol>
  }
}

fn with_moves(saved: [Entry], moves: [(Text, Text?)]) -> List<Entry> {
  var program: List<Entry> = saved
  for (id, before) in moves {
    moved = program.remove(program.find_where(entry => entry.id == id) else continue)
    program.insert(program.find_where(entry => entry.id == before) else program.size, moved)
  }

  program
}

view Act(entry: Entry, program: List<Entry>) {
  live position = program.find_where(other => other.id == entry.id) else 0
  live hurried = entry.cast.filter(it => @position > 0 and program[@position - 1].cast.has(it))

  <div class="act" class.danced={entry.is_scored}>
    <span class="cue">"{@position + 1}"</span>
    <div>
      <b>{entry.title}</b>
      <small class="muted">
        "{entry.style.label} · {entry.teacher}{if entry.is_scored { " · Danced" } else { "" }}"
      </small>
      if not @hurried.is_empty() and not entry.is_scored {
        <small class="warning quick-change">
          <Icon name={icons.timer}/>
          "Quick change for {locale.list(@hurried.map(performer => performer.name))}"
        </small>
      }
    </div>
    <span class="division"><DivisionBadge division={entry.division}/></span>
  </div>
}
