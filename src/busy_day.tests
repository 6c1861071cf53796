// The contest's day, with everything happening in a generated order. Whatever is refused, the rules
// have to hold after each step, and the server mustn't fail.
import server/scenarios
import ./dancers { ListedDancer }
import ./entries { Entry }
import ./main { play }
import ./results
import ./routines
import ./studio {
  Scene, clearing, correct_birth_date, enter, entries_closed, entry_of, give_score,
  no_routines_the_day_before, publishing, recast, removing, replacing, seen_by, wait_for_the_day,
}

// Few values are used, so that steps often meet at the same routine or dancer.
type Pick = Int where 0 <= it <= 9
type BirthYear = Int where 2009 <= it <= 2023

type Step =
  | enter(Pick, Pick)
  | recast(Pick, Pick)
  | replace(Pick, Pick)
  | withdraw(Pick)
  | score(Pick)
  | clear(Pick)
  | enter_as_director(Pick)
  | withdraw_as_director(Pick)
  | correct_birth_year(Pick, BirthYear)
  | remove_dancer(Pick)
  | publish

test "whatever happens on the day, divisions fit their casts and scored routines stay put" (
  steps: [Step; 12],
  begins_cleared: Bool,
) with scenarios {
  set_time_limit(10m)
  play(() => {
    people = no_routines_the_day_before()
    (office, ann) = (people.office, people.ann)
    (solo, _) = (enter(ann, "Solo", "Fay"), enter(ann, "Group", "Ava Bea Cal Ivy"))
    wait_for_the_day()

    // Generated steps seldom get as far as a cleared score, so some days begin with one.
    var scored = List<Entry>()
    if begins_cleared {
      give_score(people.jo, solo, 80)
      office.send(clearing(office, solo))
      scored.push(entry_of(office, solo))
    }

    for step in steps {
      take_step(people, step, scored) catch refusal { expect refusal.kind is :invalid }
      entered = office.send(Server.entries.list())
      if step is :withdraw_as_director(_) {
        scored.retain(was => was.is_scored or entered.any(entry => entry.id == was.id))
      }

      for was in scored {
        now = entered.first_where(entry => entry.id == was.id) else panic("it was withdrawn")
        expect is_unmoved(was, now) and (now.is_scored or not was.is_scored or step is :clear(_))
      }

      scored = entered.filter(entry => entry.is_scored or scored.any(was => was.id == entry.id))

      if office.send(Server.results.of()).is_published { continue }
      roster = office.send(Server.dancers.list())
      for entry in entered {
        expect entry.division.label() == expected_division(entry, roster)
      }
    }
  })
}

// `scored` has the routines that were ever scored, and haven't been withdrawn.
fn take_step(people: Scene, step: Step, scored: [Entry]) {
  Scene { office, ann, jo, .. } = people
  (entered, roster) = (office.send(Server.entries.list()), office.send(Server.dancers.list()))
  if entered.is_empty() or roster.is_empty() { return }

  match step {
    :enter(first, last) => {
      _ = enter(ann, "Late entry", names(roster, first, last)) catch refusal {
        if refusal.message != entries_closed { fail refusal }
        expect not scored.is_empty()
        return
      }

      expect scored.is_empty()
    }
    :enter_as_director(at) => _ = enter(office, "Director's entry", names(roster, at, at))
    :recast(at, first) => {
      entry = picked(entered, at)
      owner = if entry.is_mine { office } else { ann }
      owner.send(recast(owner, entry.id, names(roster, first, at)))
    }
    :replace(out, other) => {
      (absent, stand_in) = (picked(roster, out).dancer, picked(roster, other).dancer)
      office.send(replacing(office, absent.name, stand_in.name))
      for was in entered {
        cast = was.cast.map(it => it.id)
        is_left_alone = cast.has(stand_in.id) or scored.any(it => it.id == was.id)
        expect entry_of(office, was.id).cast.map(it => it.id)
          == cast.map(id => if id == absent.id and not is_left_alone {
            copy stand_in.id
          } else {
            copy id
          })
      }
    }
    :withdraw(at) => {
      entry = picked(entered, at)
      ann.send(Server.routines.withdraw(seen_by(ann, entry.id))) catch refusal {
        if refusal.kind is not :forbidden { fail refusal }
        expect entry.is_mine or scored.any(was => was.id == entry.id)
      }
    }
    :withdraw_as_director(at) =>
      office.send(Server.routines.withdraw(seen_by(office, picked(entered, at).id)))
    :clear(at) => {
      entry = picked(entered, at)
      if entry.is_scored and not office.send(Server.results.of()).is_published {
        office.send(clearing(office, entry.id))
      }
    }
    :score(at) => give_score(jo, picked(entered, at).id, 80) catch refusal {
      if refusal.kind is not :forbidden { fail refusal }  // The results have been published.
    }
    :correct_birth_year(at, year) =>
      correct_birth_date(office, picked(roster, at).dancer.name, "{year}-06-01")
    :remove_dancer(at) => office.send(removing(office, picked(roster, at).dancer.name))
    :publish => office.send(publishing(office))
  }
}

fn picked<T: Copy + Owned>(rows: [T], at: Pick) -> T { rows[at % rows.size] }

// Everyone from one place in the roster to another.
fn names(roster: [ListedDancer], one: Pick, other: Pick) -> Text {
  (a, b) = (one % roster.size, other % roster.size)
  roster[min(a, b)..max(a, b) + 1].map(listed => Text(listed.dancer.name)).join(" ")
}

fn is_unmoved(was: Entry, now: Entry) -> Bool {
  now.division == was.division and now.cast.map(it => it.id) == was.cast.map(it => it.id)
}

// The brief's rules, written again without share/. Every birthday here is June 1, after the
// contest.
fn expected_division(entry: Entry, roster: [ListedDancer]) -> Text {
  ages = entry.cast.map(performer => {
    listed = roster.first_where(it => it.dancer.id == performer.id)
    2026 - (listed?.details?.birth_date.year else panic("a cast is from the roster"))
  })

  by_average = [7, 9, 12, 15].count(limit => ages.sum() >= limit * ages.size)
  by_oldest = [7, 9, 12, 15].count(limit => ages.any(age => age >= limit))
  group = ["Mini", "Petite", "Junior", "Teen", "Senior"][max(by_average, by_oldest - 1)]
  size = ["Solo", "Duo/Trio", "Small Group", "Large Group"][[2, 4, 10].count(n => ages.size >= n)]
  "{group} {size}"
}
