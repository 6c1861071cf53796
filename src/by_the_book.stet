// The rules for divisions and times, said of the saved rows. Claims compare the server's answers
// with these, so they don't call the code in state.stet. None of this is built into the program.
part of state

pub spec fn State.born(self, dancer_id: Str) -> Date? {
  stored = try @birth_dates.row(dancer_id)
  stored.read(private_rows.read_as(office))
}

// The division that a whole cast belongs in, by their ages on that contest's date.
pub spec fn State.due_division(self, contest_number: Int, cast: [Text]) -> Division? {
  held = try @contests.row(contest_number)
  if any id in cast { @born(id) is none } { return none }
  place(cast.map(id => age_on(held.date, @born(id) else held.date)))?.division
}

// A published routine is where it was scored, and any other is where its cast belongs.
pub spec fn State.competes_in(self, id: Str) -> Division? {
  routine = try @routines.row(id)
  if @contests.row(routine.contest)?.is_published == true {
    @scores.row(id)?.division
  } else {
    @due_division(routine.contest, routine.cast)
  }
}

pub spec fn State.total_of(self, id: Str) -> Int? {
  marks = try @scores.row(id)?.marks
  marks.technique + marks.performance + marks.choreography
}

// Whether these are two entries in one division of one contest.
pub spec fn State.are_rivals(self, id: Str, other_id: Str) -> Bool {
  id != other_id
    and @routines.row(id) is some(routine)
    and @routines.row(other_id) is some(other)
    and routine.contest == other.contest
    and @competes_in(id) == @competes_in(other_id)
}

// It has a rival, and each of its rivals has been scored no higher.
pub spec fn State.has_won(self, id: Str) -> Bool {
  own = @total_of(id) else return false
  (any other_id: Text { @are_rivals(id, other_id) }) and every other_id: Text {
    if @are_rivals(id, other_id) { @total_of(other_id) is some(theirs) and theirs <= own }
  }
}

// Whether this is one of a contest's routines or breaks, with the cast and length that are saved.
pub spec fn State.is_in_show(self, contest_number: Int, item: Item) -> Bool {
  if item.is_break {
    item.cast.is_empty()
      and @plans.row(contest_number) is some(plan)
      and any pause in plan.breaks { pause.id == item.id and pause.minutes * 60 == item.seconds }
  } else {
    @routines.row(item.id) is some(routine)
      and routine.contest == contest_number
      and routine.cast == item.cast
      and routine.length.seconds == item.seconds
  }
}

// Whether these have each of a contest's routines just once, at times that follow the rules.
pub spec fn State.is_timetable(self, contest_number: Int, slots: [Slot]) -> Bool {
  has_every_routine = every id: Text {
    if @routines.row(id)?.contest == contest_number {
      any slot in slots { slot.item.id == id and not slot.item.is_break }
    }
  }

  has_none_twice = every j in 0..slots.size {
    every i in 0..j {
      slots[i].item.is_break or slots[j].item.is_break or slots[i].item.id != slots[j].item.id
    }
  }

  has_every_routine
    and has_none_twice
    and (every slot in slots { @is_in_show(contest_number, slot.item) })
    and keeps_time(@plans.row(contest_number)?.settings else usual_settings, slots)
}

// What's true of the saved rows between changes. `State.invariants` tests it, and `State.rules`
// proves that every mutation keeps it.
pub spec fn State.is_valid(self) -> Bool {
  @holds_one_contest() and @has_whole_casts() and @has_fitting_scores() and @has_fitting_locks()
}

pub proof fn new_state_is_valid() { claim State {}.is_valid() }

// Contests are numbered from 1, and all but the last have been published.
spec fn State.holds_one_contest(self) -> Bool {
  every number: Int {
    if @contests.row(number) is some(contest) {
      1 <= number <= @contests.size() and (contest.is_published or number == @contests.size())
    }
  }
}

// A published routine has a score, and any other has a birth date for each of its dancers.
spec fn State.has_whole_casts(self) -> Bool {
  every id: Text {
    if @routines.row(id) is some(routine) {
      @contests.row(routine.contest) is some(contest)
        and if contest.is_published {
          @scores.row(id) is not none
        } else {
          every dancer_id in routine.cast { @born(dancer_id) is not none }
        }
    }
  }
}

// Until it's published, a score is in the division that its routine's cast belongs in.
spec fn State.has_fitting_scores(self) -> Bool {
  every id: Text {
    if @scores.row(id) is some(score) {
      @routines.row(id) is some(routine)
        and (@contests.row(routine.contest)?.is_published == true
          or @due_division(routine.contest, routine.cast) == score.division)
    }
  }
}

// So was a score that has been cleared, unless the routine has been scored afresh.
spec fn State.has_fitting_locks(self) -> Bool {
  every id: Text {
    if @routines.row(id) is some(routine)
        and routine.cleared_in is some(division)
        and @scores.row(id) is none {
      @due_division(routine.contest, routine.cast) == division
    }
  }
}

// A routine that has been scored is withdrawn, or else has the same cast and division, and still
// counts as scored.
spec fn moves_nothing_scored(before: State, after: State) -> Bool {
  every id: Text {
    if before.was_scored(id) and after.routines.row(id) is some(routine) {
      routine.cast == before.routines.row(id)?.cast
        and after.competes_in(id) == before.competes_in(id)
        and after.was_scored(id)
    }
  }
}

spec fn State.was_scored(self, id: Str) -> Bool {
  @routines.row(id) is some(routine)
    and (@scores.row(id) is not none or routine.cleared_in is not none)
}

// If a score's judge has a routine in its contest, that was so already, as it can be in old data.
spec fn makes_no_judge_a_rival(before: State, after: State) -> Bool {
  every scored_id: Text {
    every own_id: Text {
      if after.has_two_hats(scored_id, own_id) { before.has_two_hats(scored_id, own_id) }
    }
  }
}

spec fn State.has_two_hats(self, scored_id: Str, own_id: Str) -> Bool {
  @routines.row(own_id) is some(own)
    and @routines.row(scored_id)?.contest == own.contest
    and @scores.row(scored_id)?.judge_id == own.teacher_id
}
