// What a score earns: a band of its own, and perhaps the win in its division.
import ./divisions { Division }

pub const max_technique = 40
pub const max_performance = 30
pub const max_choreography = 30

pub data Marks { technique: Int, performance: Int, choreography: Int }
  where 0 <= technique <= max_technique
      and 0 <= performance <= max_performance
      and 0 <= choreography <= max_choreography, "One of the marks is out of range."

pub type Total = Int where 0 <= it <= 100

pub fn Marks.total(self) -> Total { @technique + @performance + @choreography }

pub table Band | label: Str | lowest_total: Int {
  bronze       | "Bronze"   | 0
  silver       | "Silver"   | 70
  gold         | "Gold"     | 85
}

pub fn band_for(total: Total) -> Band {
  // It's the best band that the total reaches.
  claim every band: Band { (Int(result) >= Int(band)) == (total >= band.lowest_total) }

  if total >= Band.gold.lowest_total { return :gold }
  if total >= Band.silver.lowest_total { :silver } else { :bronze }
}

// A routine's total is none until it's scored.
pub data Contender { division: Division, total: Total? }

// `field` is every routine in the contest, including this one. Routines that tie for first all win.
pub fn wins(contender: Contender, field: [Contender]) -> Bool {
  // A lone entry doesn't win, and nor does one that's beaten or still might be.
  claim if result {
    field.count(other => other.division == contender.division) >= 2
  }

  claim every other in field {
    if result and other.division == contender.division {
      contender.total is some(own) and other.total is some(theirs) and theirs <= own
    }
  }

  // Any other wins, so a tie for first is shared.
  claim if contender.total is some(own) and not result {
    field.count(other => other.division == contender.division) < 2 or any other in field {
      other.division == contender.division and not (other.total is some(theirs) and theirs <= own)
    }
  }

  total = contender.total else return false
  field.count(other => other.division == contender.division) >= 2 and field.all(other => {
    other.division != contender.division or (other.total is some(theirs) and theirs <= total)
  })
}

// A division with several entries isn't left without a winner once they're all scored.
pub proof fn someone_wins(field: [Contender], division: Division) {
  require field.count(other => other.division == division) >= 2
  require every other in field { other.division != division or other.total is not none }
  claim any best in field { best.division == division and wins(best, field) }

  // The winner is whichever has the best total.
  best = field.max_by(other => if other.division == division {
    Int(other.total else 0)
  } else {
    -1
  }) else never

  prove best.division == division and wins(best, field)
}

// A division has several entries just when one of them has a rival.
pub proof fn has_rival(field: [Contender], at: Int) {
  require 0 <= at < field.size
  claim (field.count(other => other.division == field[at].division) >= 2)
    == any i in 0..field.size { i != at and field[i].division == field[at].division }
}
