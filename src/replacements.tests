// What the server does with a replacement.
import server/scenarios { TestClient }
import ./dancers { find_dancer }
import ./main { play }
import ./people { judge }
import ./running_order
import ./studio { clearing, five_routines, give_score, wait_for_the_day }

with scenarios

fn id_of(viewer: TestClient, name: Str) -> Text { find_dancer(viewer, name).dancer.id }

pub fn previewed(office: TestClient, absent: Str, stand_in: Str) -> Preview {
  office.send(Server.replacements.preview(id_of(office, absent), id_of(office, stand_in)))
}

fn listed(shown: Preview) -> List<Text> {
  shown.lines.map(it => match it.change.lands_in {
    some(division) => "{it.title}: {it.change.lineup.division.label()} to {division.label()}"
    none => "{it.title}: {if it.was_scored { "scored" } else { "has them" }}"
  })
}

test "a preview has the dancer's routines in running order, and how the show's end would move" {
  play(() => {
    show = five_routines()
    expect previewed(show.office, "Dee", "Fay").shift == 0
    expect previewed(show.office, "Dee", "Jun").shift == 480

    // Storm would wait 4 minutes for Eli, and then Trio would too.
    expect previewed(show.office, "Jun", "Eli").shift == 480

    // Trio would wait 4 minutes for Cal after Storm.
    expect previewed(show.office, "Jun", "Cal").shift == 240

    show.office.send(Server.running_order.move(show.trio, show.pair))
    expect listed(previewed(show.office, "Dee", "Jun")) == [
      "Firefly: Junior Solo to Senior Solo",
      "Trio: Junior Duo/Trio to Teen Duo/Trio",
      "Pair: Junior Duo/Trio to Teen Duo/Trio",
    ]
  })
}

test "a preview leaves alone a routine that has the stand-in, or was ever scored" {
  play(() => {
    (show, jo) = (five_routines(), judge("Jo"))
    wait_for_the_day()
    give_score(jo, show.firefly, 80)
    if each(false, true) { show.office.send(clearing(show.office, show.firefly)) }
    expect listed(previewed(show.office, "Dee", "Cal"))
      == ["Firefly: scored", "Pair: Junior Duo/Trio to Junior Duo/Trio", "Trio: has them"]
    expect previewed(show.office, "Ava", "Cal").lines.is_empty()
  })
}

test "a stand-in has to be someone else on the roster" {
  play(() => {
    office = five_routines().office
    dee = id_of(office, "Dee")
    expect office.send(Server.replacements.preview(dee, each(dee, "nobody"))) fails e
      and e.kind is :invalid
  })
}
