// The first screen, which is the contest at a glance.
import locale
import ../../src/account
import ../../src/account { Me }
import ../../src/contest
import ../../src/contest { Overview }
import ../../src/entries { Entry }
import ../../src/moves
import ./board { Board }
import ./contest_screen { NewContestForm }
import ./entry_screen { EntryRefusal }
import ./move_notices { MovedNotice }
import ./shell { Shell }

view HomeScreen() at "/" in Shell {
  live me = await Server.account.me()
  live overview = await Server.contest.overview()
  live entered = await Server.entries.list()
  live moved = await Server.moves.unseen()

  if @overview is some(overview) {
    <title>{overview.details.name}</title>
    <Marquee overview={overview} entered={@entered} me={@me}/>
    <EntryRefusal overview={overview}/>
    if @entered.is_empty() and @me.allowed.has(:run_contest) { <FirstSteps/> }
    for move in @moved { <MovedNotice move={move}/> }
    <Board entered={@entered}/>
    <p class="muted">
      "A routine's age group comes from its cast's average age on the day, rounded down. It's never more than one group below its oldest dancer's."
    </p>
  } else if @me.allowed.has(:run_contest) {
    <header>
      <hgroup>
        <h1>"Let's put on a show"</h1>
        <p>"Start with the date, since every dancer's age is taken on it."</p>
      </hgroup>
    </header>
    <NewContestForm/>
  } else if @me.allowed.has(:see_contest) {
    <p class="empty">"The contest hasn't been set up yet."</p>
  } else {
    <p class="empty">"You've joined. The director will give you a role soon."</p>
  }
}

view Marquee(overview: Overview, entered: List<Entry>, me: Me) {
  live dancer_ids = Set.of(entered.flat_map(entry => entry.cast.map(performer => performer.id)))
  live divisions = Set.of(entered.map(entry => entry.division))

  <div class="stage marquee">
    <div>
      <hgroup>
        <h1>{overview.details.name}</h1>
        <p>"{locale.date(overview.details.date, :full)} · {countdown(overview.days_to_go)}"</p>
      </hgroup>
      <p class="tally">
        <span>{entered.size.with_noun("routine", "routines")}</span>
        <span>{@dancer_ids.size.with_noun("dancer", "dancers")}</span>
        <span>{@divisions.size.with_noun("division", "divisions")}</span>
      </p>
    </div>
    if overview.is_published {
      <a class="button" href="/results">"See the results"</a>
    } else if me.allowed.has(:enter_routines) and overview.entry_refusal is none {
      <a class="button" href="/routines/new">"Enter a routine"</a>
    } else if me.allowed.has(:score) {
      <a class="button" href="/scoring">"Go to scoring"</a>
    }
  </div>
}

view FirstSteps() {
  <p class="alert">
    <span>
      "Next, "
      <a href="/dancers">"add your dancers"</a>
      " and "
      <a href="/people">"invite your teachers and a judge"</a>
      ". Routines will appear below as they're entered."
    </span>
  </p>
}

fn countdown(days_to_go: Int) -> Text {
  match days_to_go {
    0 => "today"
    1 => "tomorrow"
    -1 => "yesterday"
    else => if days_to_go > 0 { "in {days_to_go} days" } else { "{-days_to_go} days ago" }
  }
}
