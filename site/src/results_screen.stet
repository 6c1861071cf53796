// Each division's bands and its winner.
import calls { Seen }
import icons { Icon }
import locale
import widgets/dialog
import ../../share/divisions { Division }
import ../../src/account
import ../../src/entries { Entry }
import ../../src/results { ListedContest, Placing, Verdict }
import ./badges { BandBadge }
import ./shell { Shell }

view ResultsScreen(contest: Int? = none) at "/results" in Shell {
  live me = await Server.account.me()
  live shown = await Server.results.of(contest)

  <title>"Results"</title>
  <header>
    <hgroup>
      <h1>"Results"</h1>
      <p>"{@shown.contest.name} · {locale.date(@shown.contest.date, :long)}"</p>
    </hgroup>
    if @shown.to_publish is some(verdicts) { <PublishButton verdicts={verdicts}/> }
    if @shown.is_published and @me.allowed.has(:enter_routines) {
      <a class="button primary screen-only" href="/results/{@shown.contest.number}/certificates">
        <Icon name={icons.award}/>
        "Certificates"
      </a>
    }
  </header>
  match @shown.placings {
    none => <p class="empty">"The results will be here once the director has published them."</p>
    some([]) => <p class="empty">"No routines have been entered yet."</p>
    some(placings) => <Standings placings={placings} is_published={@shown.is_published}/>
  }
  if not @shown.other_contests.is_empty() { <OtherContests contests={@shown.other_contests}/> }
}

view OtherContests(contests: List<ListedContest>) {
  <section class="screen-only">
    <h2>"Other contests"</h2>
    <ul class="list">
      for other in contests {
        <li>
          <div>
            <a href="/results?contest={other.number}">{other.name}</a>
            <small>{locale.date(other.date, :long)}</small>
          </div>
        </li>
      }
    </ul>
  </section>
}

view PublishButton(verdicts: List<Verdict>) {
  live is_ready = not verdicts.is_empty() and verdicts.all(verdict => verdict.total is not none)

  fn publish() {
    // allow(unchecked-edit): Scores come in as the director watches, so only later changes count.
    seen = Seen.of(verdicts)
    is_sure = await dialog.confirm(
      "Publish the results?",
      detail: "Teachers will see them at once, and no score or routine can change afterward.",
      accept: "Publish",
    )
    if is_sure { await Server.results.publish(seen) }
  }

  <button class="primary" disabled={not @is_ready} on.click={await publish()}>
    "Publish the results"
  </button>
}

view Standings(placings: List<Placing>, is_published: Bool) {
  live waiting = placings.count(placing => placing.total is none)
  live divisions = Set.of(placings.map(placing => placing.entry.division))

  if @waiting > 0 {
    <p class="alert">
      "{@waiting.with_noun("routine is", "routines are")} still to be scored. Teachers see nothing until the results are published."
    </p>
  } else if not is_published {
    <p class="alert success">
      "Every routine is scored. Teachers see nothing until the results are published."
    </p>
  }
  <div class="standings">
    for division in @divisions key division.label() {
      <DivisionResults
        division={division}
        placings={placings.filter(it => it.entry.division == division)}
      />
    }
  </div>
}

view DivisionResults(division: Division, placings: List<Placing>) {
  live winners = placings.count(placing => placing.is_winner)

  <div class="podium {division.age_group.name}" role="group" aria-label={division.label()}>
    <h2>
      {division.label()}
      if placings.size == 1 {
        <small>"Only entry"</small>
      } else if @winners == 0 {
        <small>"Winner to come"</small>
      }
    </h2>
    for placing in placings key placing.entry.id {
      <div class="placing">
        <div>
          <a href="/routines/{placing.entry.id}">{placing.entry.title}</a>
          <small>{billing(placing.entry)}</small>
        </div>
        if placing.is_winner {
          <b class="winner">
            <Icon name={icons.trophy}/>
            {if @winners > 1 { "Joint winner" } else { "Winner" }}
          </b>
        }
        if placing.total is some(total) {
          <BandBadge total={total}/>
        } else {
          <span class="muted">"Not scored"</span>
        }
      </div>
    }
  </div>
}

// Who to call on stage. A group goes by its teacher's name.
fn billing(entry: Entry) -> Text {
  if entry.cast.size > 3 { return "{entry.cast.size} dancers · {entry.teacher}" }
  locale.list(entry.cast.map(performer => performer.name))
}
