// What a judge does on the day, and how the director takes a score back.
import calls { Edit, Seen }
import server/backend { Now, Tx, User }
import ../share/awards { Marks }
import ../share/timetable { Slot }
import ./access
import ./account
import ./cast_requests { Lineup }
import ./entries
import ./entries { Entry }
import ./state { Comment, Routine, Score, State }

pub data Card { marks: Marks, comment: Comment = "" }

// `refusal` says why this judge can't write on the sheet, if they can't.
pub data Sheet { entry: Entry, lineup: Lineup, card: Card?, refusal: Text? }

// `refusal` says why this judge can't write on any sheet, though the contest is open.
pub data Panel { has_started: Bool, sheets: List<Sheet>, slots: List<Slot>, refusal: Text? }

// What the director is shown of a score that they may clear. `id` is the routine's.
pub data GivenScore { key id: Text, card: Card, revision: Text }

pub fn given(id: Str, score: Score) -> GivenScore {
  GivenScore { id, card: card_of(score), revision: score.revision }
}

pub fn card_of(score: Score) -> Card { Card { marks: score.marks, comment: score.comment } }

// Gives a sheet for each routine, in running order.
export query panel(user: User, db: State, now: Now) -> Panel {
  claim if succeeds and db.is_valid() {
    every sheet in result.sheets { entries.is_accurate(db, sheet.entry) }
  }

  claim if succeeds { identical(result.slots, db.timetable(db.contests.size())) }

  caller = access.reader(user)
  held = access.contest(db, caller, :score)
  sheets = db.routines_in_order().map(((id, routine)) => Sheet {
    entry: entries.entry(db, caller, id, routine),
    lineup: entries.lineup(db, id, routine),
    card: access.score(db, caller, id).map(score => card_of(score)),
    refusal: access.scoring_refusal(db, caller, id, now).map(reason => Text(reason)),
  })

  refusal = access.judging_refusal(db, caller, db.contest_number()).map(reason => Text(reason))
  Panel {
    has_started: now >= held.starts_at,
    sheets,
    slots: db.timetable(db.contest_number()),
    refusal: if held.is_published { none } else { refusal },
  }
}

// This locks the cast, so it's refused if that isn't the cast that the judge was shown.
export mutation score(edit db: State, edit tx: Tx, seen: Seen<Lineup>, card: Card) {
  claim if succeeds { db.scores.row(seen.value.id)?.marks == card.marks }

  (caller, id) = (access.writer(tx), seen.value.id)
  routine = access.routine_to_score(db, caller, id, tx.now)
  if db.scores.has(id) { fail calls.invalid("You've already scored that routine.") }
  lineup = entries.lineup(db, id, routine)
  seen.check_unchanged(lineup)

  Card { marks, comment } = card
  db.scores.insert(id, Score {
    judge_id: caller.id,
    division: lineup.division,
    marks,
    comment,
    revision: tx.new_id(),
  })
}

export mutation correct(edit db: State, edit tx: Tx, id: Text, change: Edit<Card>) -> Card {
  claim if succeeds { db.scores.row(id)?.marks == result.marks }

  _ = access.routine_to_score(db, access.writer(tx), id, tx.now)
  saved = db.scores.get(id) else fail calls.invalid("That routine hasn't been scored yet.")
  card = change.over(card_of(saved))
  revision = if card == card_of(saved) { copy saved.revision } else { tx.new_id() }
  db.scores.put(id, Score { ..saved, marks: card.marks, comment: card.comment, revision })
  card
}

// For marks that were put on the wrong sheet. The cast and the division stay locked.
export mutation clear(edit db: State, edit tx: Tx, seen: Seen<GivenScore>) {
  // The score that goes is the one that the director was shown, and no other goes with it.
  claim if succeeds {
    (old db).scores.row(seen.value.id) is some(was)
      and (was.marks, was.comment, was.revision)
        == (seen.value.card.marks, seen.value.card.comment, seen.value.revision)
      and db.scores.row(seen.value.id) is none
      and db.scores.differs_only_at((old db).scores, seen.value.id)
  }

  id = seen.value.id
  routine = access.routine_to_clear(db, access.writer(tx), id)
  saved = db.scores.get(id) else fail calls.invalid("That routine has no score to clear.")
  seen.check_unchanged(given(id, saved))
  db.scores.remove(id)
  db.routines.put(id, Routine { ..routine, cleared_in: saved.division })
}
