// Each account has one role, which is saved as its rank (`user.role`). No role includes another, so
// access.stet lists what each may do. An export that takes `Staff` is for directors alone.

// Someone who joins without an invitation waits for the director to give them a role.
pub table Role | label: Str {
  waiting      | "Waiting"
  teacher      | "Teacher"
  judge        | "Judge"
  director     | "Director"
}

// The gap is for roles that are added later, since a saved rank can't change its meaning.
pub table Role.rank(self) -> Int {
  :waiting  => 0
  :teacher  => 1
  :judge    => 2
  :director => 5
}

pub table with_rank(rank: Int) -> Role {
  1    => :teacher
  2    => :judge
  5    => :director
  else => :waiting
}

claim every role: Role { with_rank(role.rank()) == role }
