// Which division a cast competes in. The server decides with this, and the page previews with it.
import ./ages { Age }

pub table AgeGroup | label: Str | youngest: Int | ages: Str {
  mini             | "Mini"     | 0             | "6 and under"
  petite           | "Petite"   | 7             | "7–8"
  junior           | "Junior"   | 9             | "9–11"
  teen             | "Teen"     | 12            | "12–14"
  senior           | "Senior"   | 15            | "15 and over"
}

pub table CastSize | label: Str    | fewest: Int | dancers: Str {
  solo             | "Solo"        | 1           | "1 dancer"
  duo_trio         | "Duo/Trio"    | 2           | "2–3 dancers"
  small_group      | "Small Group" | 4           | "4–9 dancers"
  large_group      | "Large Group" | 10          | "10 or more"
}

pub data Division { age_group: AgeGroup, size: CastSize }

pub fn Division.label(self) -> Text { "{@age_group.label} {@size.label}" }

// The youngest first, and then the smallest.
pub fn Division.order(self) -> (Int, Int) { (Int(@age_group), Int(@size)) }

pub table age_group_of(age: Age) -> AgeGroup {
  0..=6   => :mini
  7..=8   => :petite
  9..=11  => :junior
  12..=14 => :teen
  else    => :senior
}

pub table size_of(dancer_count: Int) -> CastSize {
  1     => :solo
  2..=3 => :duo_trio
  4..=9 => :small_group
  else  => :large_group
}

// An age or a cast is in the last group whose lower limit it reaches.
pub proof fn groups_have_their_limits(age: Age, group: AgeGroup, count: Size, size: CastSize) {
  claim (Int(age_group_of(age)) >= Int(group)) == (age >= group.youngest)
  claim if count > 0 { (Int(size_of(count)) >= Int(size)) == (count >= size.fewest) }
}

table AgeGroup.one_below(self) -> AgeGroup {
  :mini or :petite => :mini
  :junior          => :petite
  :teen            => :junior
  :senior          => :teen
}

// A division, with the figures that explain it.
pub data Placement { division: Division, average_age: Age, oldest_age: Age }

// Whether the oldest dancer lifts the routine above the group that its average is in.
pub fn Placement.is_lifted(self) -> Bool { @division.age_group != age_group_of(@average_age) }

// Places a cast, given each dancer's age on the contest date.
pub fn place(ages: [Age]) -> Placement? {
  claim (result is none) == ages.is_empty()
  claim if result is some(placement) { is_right(placement, ages) }

  // It's never more than one age group below any of its dancers, or above all of them.
  claim if result is some(placement) {
    every age in ages {
      Int(placement.division.age_group) >= Int(age_group_of(age)) - 1
    }
  }

  claim if result is some(placement) {
    any age in ages { Int(placement.division.age_group) <= Int(age_group_of(age)) }
  }

  oldest_age = try ages.max()
  average_age = Age(ages.sum(age => Int(age)) / ages.size)
  by_average = age_group_of(average_age)
  lowest_allowed = age_group_of(oldest_age).one_below()
  age_group = if Int(by_average) < Int(lowest_allowed) { lowest_allowed } else { by_average }
  Placement { division: Division { age_group, size: size_of(ages.size) }, average_age, oldest_age }
}

// The average is rounded down, and the group is the average's unless the oldest dancer lifts it.
spec fn is_right(placement: Placement, ages: [Age]) -> Bool {
  Placement { division, average_age, oldest_age } = placement
  average_age * ages.size <= ages.sum(age => Int(age)) < (average_age + 1) * ages.size
    and (any age in ages { age == oldest_age })
    and (every age in ages { age <= oldest_age })
    and division.size == size_of(ages.size)
    and Int(division.age_group)
      == max(Int(age_group_of(average_age)), Int(age_group_of(oldest_age)) - 1)
}
