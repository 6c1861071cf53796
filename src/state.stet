// What the server saves, and what follows from it. Rows are held in memory, and each change is
// synced to a log on disk before the reply is sent. rules.stet has the rules that every change has
// to follow, and by_the_book.stet has the definitions that the claims go by.
part by_the_book
part rules

import calls { Seen }
import time { Date }
import tzdata
import server/members
import server/private_rows { Private }
import server/saved_state
import server/store
import ../share/ages { Age, age_on }
import ../share/awards { Marks }
import ../share/divisions { Division, place }
import ../share/lengths { Length, usual_length }
import ../share/styles { Style }
import ../share/timetable { Item, Settings, Slot, keeps_time, schedule, usual_settings }
import ./access { Caller }
import ./cast_requests { Proposal, Replacement }
import ./roles
import ./roles { Role }

// ## The saved types

// A form shows the message that follows each `where`.
pub type Name = Text
  where not it.is_blank() and it.char_count() <= 100, "Enter a name of up to 100 characters."

pub type Title = Text
  where not it.is_blank() and it.char_count() <= 80, "Enter a title of up to 80 characters."

pub type Comment = Text where it.char_count() <= 1_000, "Keep the comment to 1,000 characters."

// The ids of a routine's dancers.
pub type Cast = List<Text>
  where not it.is_empty() and Set.of(it).size == it.size, "Choose some dancers, and each just once."

// `starts_at` is when `date` begins in the studio's time zone.
pub data Contest {
  name: Name,
  date: Date,
  time_zone: Text,
  starts_at: Moment,
  is_published: Bool = false,
}

// Until a routine is scored, its division is worked out from the cast, so it can't be out of date.
// `known_division` is only where its teacher last saw it, so that they can be told if it moves.
// `shown_division` is what the page showed to whoever chose this cast, who may be the director.
// Only a rule reads it, and it's none if the cast was saved before that rule was added.
// `cleared_in` is the division of a score that the director has cleared, which stays locked. It's
// kept if the routine is scored afresh.
pub data Routine {
  contest: Int,
  teacher_id: Text,
  title: Title,
  style: Style,
  cast: Cast,
  known_division: Division,
  shown_division: Division? = none,
  cleared_in: Division? = none,
  length: Length = usual_length,
}

// `entrant` is the contest and the teacher.
pub data RoutineIndexes { contest: store.Index<Int>, entrant: store.Index<(Int, Text)> }

pub RoutineIndexes is store.Indexes<Text, Routine> {
  fn add_keys(edit self, _id: Text, routine: Routine) {
    @contest.add(routine.contest)
    @entrant.add((routine.contest, routine.teacher_id))
  }
}

// `division` is the one that the routine was scored in, and stays in from then on. `revision` is
// new with each change, so that one is noticed even if the marks end up as they were.
pub data Score {
  judge_id: Text,
  division: Division,
  marks: Marks,
  comment: Comment,
  revision: Text = "",
}

pub type BreakMinutes = Int where 1 <= it <= 120, "Enter a length from 1 to 120 minutes."

pub data Break { id: Text, title: Title, minutes: BreakMinutes }

// What the director has set for a contest's timetable. The running order places the breaks.
pub data Plan { settings: Settings, breaks: List<Break> }

pub type State {
  // By user id. Show these to others, and not email addresses.
  pub names: store.Table<Text, Name> = store.Table(),

  // Contests are numbered from 1, and the last is the one that's being held. Other modules can't
  // write this, even in a copy, since ages on a trial date would give birthdays away.
  pub readonly contests: store.Table<Int, Contest> = store.Table(),

  // Both are by the dancer's id. The roster is kept from one contest to the next. The birth dates
  // aren't `pub`, since `==` can confirm a guess at a private row.
  pub dancers: store.Table<Text, Name> = store.Table(),
  birth_dates: store.Table<Text, Private<Date>> = store.Table(),

  pub routines: store.Table<Text, Routine, store.InMemory, RoutineIndexes> = store.Table(),
  pub scores: store.Table<Text, Score> = store.Table(),  // by the routine's id

  // What a page last sent for each routine's cast, by the routine's id. The server can't make a
  // Seen (main.stet), so this is how a rule knows that a person was shown the division. It's only
  // read in the change that brings it, so it isn't saved.
  pub proposals: store.Table<Text, Seen<Proposal>, store.Unsaved> = store.Table(),

  // The same for the casts that came in a replacement's list, by the contest's number.
  pub replacements: store.Table<Int, Seen<Replacement>, store.Unsaved> = store.Table(),

  // The routines' and breaks' ids as the director last arranged them, by the contest's number.
  pub running_orders: store.Table<Int, List<Text>> = store.Table(),

  // By the contest's number. A contest has none until a setting is changed or a break is added.
  pub plans: store.Table<Int, Plan> = store.Table(),
}

pub State is store.Tables

// ## Contests

pub fn State.contest_number(self) -> Int { @contests.size() }
pub fn State.contest(self) -> Contest? { @contests.get(@contest_number()) }

pub fn State.is_published(self, contest_number: Int) -> Bool {
  @contests.get(contest_number)?.is_published == true
}

// Whoever can set the date or a birth date, even in a dry run, can find birthdays by trying. So
// these methods, and the two that save a dancer, take the director.
pub fn State.add_contest(edit self, director: Caller, take contest: Contest) {
  proved require director.role is :director

  @contests.insert(@contest_number() + 1, contest)
}

pub fn State.put_contest(edit self, director: Caller, take contest: Contest) {
  proved require director.role is :director

  @contests.put(@contest_number(), contest)
}

// ## Dancers and their birth dates

// Birth dates belong to the director's office, and not to whoever typed them.
const office = "director"

pub fn State.birth_date(self, caller: Caller, dancer_id: Str) -> Date? {
  claim result == if caller.role is :director { @born(dancer_id) } else { none }

  if not caller.may(:keep_roster) { return none }
  stored = try @birth_dates.get(dancer_id)
  stored.read(private_rows.read_as(office))
}

// A dancer's age on the contest date, which is all that teachers learn of their birth date.
pub fn State.age_of(self, dancer_id: Str) -> Age? {
  claim result == match (@contests.row(@contests.size()), @born(dancer_id)) {
    (some(held), some(born)) => some(age_on(held.date, born))
    _ => none
  }

  stored = try @birth_dates.get(dancer_id)
  age_on(try @contest()?.date, try stored.read(private_rows.read_as(office)))
}

// With `insert`, a proof knows that a new dancer can't replace one who is in a cast.
pub fn State.add_dancer(edit self, director: Caller, id: Str, name: Name, birth_date: Date) {
  proved require director.role is :director

  // It moves no routine.
  claim every routine_id: Text {
    if @routines.row(routine_id) is some(routine)
        and (old self).due_division(routine.contest, routine.cast) is some(division) {
      @due_division(routine.contest, routine.cast) == division
    }
  }

  @dancers.insert(id, name)
  @birth_dates.insert(id, Private(office, birth_date))
}

pub fn State.put_dancer(edit self, director: Caller, id: Str, name: Name, birth_date: Date) {
  proved require director.role is :director
  claim @born(id) == birth_date

  // It moves no routine that they aren't in.
  claim every routine_id: Text {
    if @routines.row(routine_id) is some(routine) and not routine.cast.has(id) {
      @due_division(routine.contest, routine.cast)
        == (old self).due_division(routine.contest, routine.cast)
    }
  }

  @dancers.put(id, name)
  @birth_dates.put(id, Private(office, birth_date))
}

pub fn State.remove_dancer(edit self, id: Str) {
  @dancers.remove(id)
  @birth_dates.remove(id)
}

// ## Routines and their divisions

// A contest's routines with their ids, in the order they were entered.
pub fn State.entered_in(self, contest_number: Int) -> List<(Text, Routine)> {
  claim every (id, routine) in result {
    identical(@routines.row(id), some(routine)) and routine.contest == contest_number
  }

  claim every id: Text {
    if @routines.row(id)?.contest == contest_number {
      any row in result { row.0 == id }
    }
  }

  claim every j in 0..result.size {
    every i in 0..j { result[i].0 != result[j].0 }
  }

  @routines.all_with_key(it => it.contest, contest_number).to_list()
}

pub fn State.entered(self) -> List<(Text, Routine)> { @entered_in(@contest_number()) }

// The routines that still depend on this dancer, which none does once the results are published.
pub fn State.routines_with(self, dancer_id: Str) -> List<(Text, Routine)> {
  if @is_published(@contest_number()) { return [] }
  @entered().filter(((_, routine)) => routine.cast.any(id => id == dancer_id))
}

pub fn State.has_routine_in(self, contest_number: Int, user_id: Str) -> Bool {
  claim result == any id: Text {
    @routines.row(id) is some(routine)
      and routine.contest == contest_number
      and routine.teacher_id == user_id
  }

  @routines.count_by(it => it.entrant, (contest_number, user_id)) > 0
}

// Returns none if someone in the cast isn't on the roster.
pub fn State.division_for(self, cast: [Text]) -> Division? {
  claim result == @due_division(@contests.size(), cast)

  cast_ages = cast.filter_map(id => @age_of(id))
  if cast_ages.size < cast.size { return none }
  place(cast_ages)?.division
}

pub fn State.division_of(self, id: Str, routine: Routine) -> Division {
  claim result
    == if @scores.row(id) is some(score) {
      some(score.division)
    } else if routine.cleared_in is not none {
      routine.cleared_in
    } else {
      @due_division(@contests.size(), routine.cast)
    }

  claim if @is_valid() and identical(@routines.row(id), some(routine)) {
    result == @competes_in(id)
  }

  if @lock_on(id, routine) is some(lock) { return lock.division }
  @division_for(routine.cast) else panic("a cast's dancers are on the roster")
}

// ## Scores and locks

// A score locks a routine's cast, length and division, and they stay locked if it's cleared.
pub data Lock { division: Division, is_cleared: Bool }

// All the code asks this whether a routine is locked. The claims and rules.stet spell it out again,
// so that a mistake here doesn't change them too.
pub fn State.lock_on(self, id: Str, routine: Routine) -> Lock? {
  if @scores.get(id) is some(score) { return Lock { division: score.division, is_cleared: false } }
  Lock { division: try routine.cleared_in, is_cleared: true }
}

pub fn State.is_locked(self, id: Str, routine: Routine) -> Bool {
  @lock_on(id, routine) is not none
}

pub fn State.has_scoring_begun(self, contest_number: Int) -> Bool {
  claim result == any id: Text {
    @routines.row(id) is some(routine)
      and routine.contest == contest_number
      and (@scores.row(id) is not none or routine.cleared_in is not none)
  }

  @entered_in(contest_number).any(((id, routine)) => @is_locked(id, routine))
}

pub fn State.has_score_in(self, contest_number: Int, user_id: Str) -> Bool {
  claim result == any id: Text {
    @routines.row(id)?.contest == contest_number and @scores.row(id)?.judge_id == user_id
  }

  @entered_in(contest_number).any(((id, _)) => @scores.get(id)?.judge_id == user_id)
}

// Finds a routine of this dancer's whose ages no longer fit the division that it was scored in.
pub fn State.displaced_by(self, dancer_id: Str) -> (Text, Routine)? {
  claim every id: Text {
    if result is none
        and not @is_published(@contests.size())
        and @routines.row(id) is some(routine)
        and routine.contest == @contests.size()
        and routine.cast.has(dancer_id)
        and (@scores.row(id)?.division else routine.cleared_in) is some(division) {
      @due_division(routine.contest, routine.cast) == division
    }
  }

  @routines_with(dancer_id).first_where(((id, routine)) => {
    @lock_on(id, routine) is some(lock) and @division_for(routine.cast) != lock.division
  })
}

// ## The running order and its times

pub fn State.saved_order(self, contest_number: Int) -> List<Text> {
  @running_orders.get(contest_number) else List<Text>()
}

// Every list that's in running order is sorted by this. Rows that haven't been placed yet come
// last, in the order they're given. It isn't given the State, so privacy.stet's proofs don't have
// to follow the sort.
pub fn in_running_order<T: Owned + Copy>(
  take rows: List<T>,
  saved_order: [Text],
  id_of: fn(T) -> Str,
) -> List<T> {
  rows.sort_by(row => saved_order.find(id_of(row)) else saved_order.size)
  rows
}

// The routines of the contest that's being held, without its breaks.
pub fn State.routines_in_order(self) -> List<(Text, Routine)> {
  claim is_permutation(result, @entered())

  in_running_order(@entered(), @saved_order(@contest_number()), row => row.0)
}

pub fn State.plan(self, contest_number: Int) -> Plan {
  @plans.get(contest_number) else Plan { settings: usual_settings, breaks: [] }
}

pub fn State.has_break(self, contest_number: Int, id: Str) -> Bool {
  @plans.get(contest_number) is some(plan) and plan.breaks.any(pause => pause.id == id)
}

// A contest's routines and breaks in running order.
pub fn State.items(self, contest_number: Int) -> List<Item> {
  claim every item in result { @is_in_show(contest_number, item) }
  claim every id: Text {
    if @routines.row(id)?.contest == contest_number {
      any item in result { item.id == id and not item.is_break }
    }
  }

  claim every j in 0..result.size {
    every i in 0..j {
      result[i].is_break or result[j].is_break or result[i].id != result[j].id
    }
  }

  unsorted = as_items(@entered_in(contest_number), @plan(contest_number).breaks)
  in_running_order(unsorted, @saved_order(contest_number), item => item.id)
}

fn as_items(entered: [(Text, Routine)], breaks: [Break]) -> List<Item> {
  dances = entered.map(((id, routine)) => {
    Item { id, is_break: false, seconds: routine.length.seconds, cast: routine.cast }
  })

  pauses = breaks.map(pause => Item {
    id: pause.id,
    is_break: true,
    seconds: pause.minutes * 60,
    cast: [],
  })

  dances + pauses
}

// Every time that's shown comes from here. None is saved, so none can be out of date.
pub fn State.timetable(self, contest_number: Int) -> List<Slot> {
  claim @is_timetable(contest_number, result)

  schedule(@plan(contest_number).settings, @items(contest_number))
}

// ## The store

pub const database = saved_state.Database<State>.new()

// Users sign in with an email address that they've shown is theirs. Their session is in a cookie.
pub const store_options: saved_state.Options = saved_state.Options {
  members: members.Options {
    token_transport: :cookie,
    names: :confirmed_emails,
    top_role: Role.director.rank(),  // so that a director who leaves can be removed by another
  },
}
