// The first screen, which is the contest at a glance.
import locale
import ../../src/account
import ../../src/contest { Overview }
import ./contest_screen { NewContestForm }
import ./shell { Shell }

view HomeScreen() at "/" in Shell {
  live me = await Server.account.me()
  live overview = await Server.contest.overview()

  if @overview is some(overview) {
    <title>{overview.details.name}</title>
    <Marquee overview={overview}/>
  } else if @me.allowed.has(:run_contest) {
    <header>
      <hgroup>
        <h1>"Let's put on a show"</h1>
        <p>"Start with the date, since every dancer's age is taken on it."</p>
      </hgroup>
    </header>
    <NewContestForm/>
  } else if @me.allowed.has(:see_contest) {
    <p class="empty">"The contest hasn't been set up yet."</p>
  } else {
    <p class="empty">"You've joined. The director will give you a role soon."</p>
  }
}

view Marquee(overview: Overview) {
  <header class="stage marquee">
    <hgroup>
      <h1>{overview.details.name}</h1>
      <p>"{locale.date(overview.details.date, :full)} · {countdown(overview.days_to_go)}"</p>
    </hgroup>
  </header>
}

fn countdown(days_to_go: Int) -> Text {
  match days_to_go {
    0 => "today"
    1 => "tomorrow"
    -1 => "yesterday"
    else => if days_to_go > 0 { "in {days_to_go} days" } else { "{-days_to_go} days ago" }
  }
}
