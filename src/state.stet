// What the server saves. Rows are held in memory, and each change is synced to a log on disk before
// the reply is sent. rules.stet has the rules that every change has to follow.
part rules

import time { Date }
import server/members
import server/saved_state
import server/store
import ./roles
import ./roles { Role }

// A form shows the message that follows each `where`.
pub type Name = Text
  where not it.is_blank() and it.char_count() <= 100, "Enter a name of up to 100 characters."

// `starts_at` is when `date` begins in the studio's time zone.
pub data Contest { name: Name, date: Date, time_zone: Text, starts_at: Moment }

pub type State {
  // By user id. Show these to others, and not email addresses.
  pub names: store.Table<Text, Name> = store.Table(),

  // Contests are numbered from 1, and the last is the one that's being held.
  pub contests: store.Table<Int, Contest> = store.Table(),
}

pub State is store.Tables

pub fn State.contest_number(self) -> Int { @contests.size() }
pub fn State.contest(self) -> Contest? { @contests.get(@contest_number()) }

pub const database = saved_state.Database<State>.new()

// Users sign in with an email address that they've shown is theirs. Their session is in a cookie.
pub const store_options: saved_state.Options = saved_state.Options {
  members: members.Options {
    token_transport: :cookie,
    names: :confirmed_emails,
    top_role: Role.director.rank(),  // so that a director who leaves can be removed by another
  },
}
