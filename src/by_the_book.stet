// The rules for divisions, said of the saved rows. Claims compare the server's answers with these,
// so they don't call the code in state.stet. None of this is built into the program.
part of state

pub spec fn State.born(self, dancer_id: Str) -> Date? {
  stored = try @birth_dates.row(dancer_id)
  stored.read(private_rows.read_as(office))
}

// The division that a whole cast belongs in, by their ages on that contest's date.
pub spec fn State.due_division(self, contest_number: Int, cast: [Text]) -> Division? {
  held = try @contests.row(contest_number)
  if any id in cast { @born(id) is none } { return none }
  place(cast.map(id => age_on(held.date, @born(id) else held.date)))?.division
}
