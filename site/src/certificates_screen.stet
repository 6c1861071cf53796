// A certificate for each dancer in each routine, to print and take home. Someone who has been taken
// off the roster has no name to put on one.
import icons { Icon }
import locale
import ../../share/awards { Band, band_for }
import ../../src/account
import ../../src/results { ListedContest, Placing }
import ./shell { Shell }

// The director gets the whole studio's, and a teacher their own routines'.
view CertificatesScreen(contest: Int) at "/results/{contest}/certificates" in Shell {
  live me = await Server.account.me()
  live shown = await Server.results.of(contest)
  live placings = (@shown.placings else List<Placing>()).filter(placing => {
    @shown.is_published and (placing.entry.is_mine or @me.allowed.has(:run_contest))
  })

  live count = @placings.sum(placing => placing.entry.cast.count(it => it.is_on_roster))

  <title>"Certificates"</title>
  <header class="screen-only">
    <hgroup>
      <h1>"Certificates"</h1>
      <p>"{@count.with_noun("certificate", "certificates")}, two to a sheet"</p>
    </hgroup>
    <button class="primary" disabled={@count == 0} on.click={Window.print()}>
      <Icon name={icons.printer}/>
      "Print"
    </button>
  </header>
  if not @shown.is_published {
    <p class="empty">"Certificates are ready once the results are published."</p>
  } else if @placings.is_empty() {
    <p class="empty">"You had no routines in this contest."</p>
  } else if @count == 0 {
    <p class="empty">"The dancers in these routines are no longer on the roster."</p>
  }
  <div class="certificates">
    for placing in @placings key placing.entry.id {
      band = band_for(placing.total else continue)
      for performer in placing.entry.cast if performer.is_on_roster {
        <Certificate name={performer.name} band={band} placing={placing} contest={@shown.contest}/>
      }
    }
  </div>
}

view Certificate(name: Text, band: Band, placing: Placing, contest: ListedContest) {
  live division = placing.entry.division.label()

  <article class="certificate {band.name}">
    <p class="occasion">"{contest.name} · {locale.date(contest.date, :long)}"</p>
    <span class="medal">
      <Icon name={if placing.is_winner { icons.trophy } else { icons.star }}/>
    </span>
    <h2>{name}</h2>
    <p class="award">"earned {band.label} in “{placing.entry.title}”"</p>
    <p class="standing">
      {if placing.is_winner { "Winner, {@division}" } else { @division }}
    </p>
  </article>
}
