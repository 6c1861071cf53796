// Adds a whole class at once, from two columns that were copied out of a spreadsheet.
import calls
import time { Date }
import unicode
import server/backend { Tx }
import ../share/dancer_names { name_key }
import ./access
import ./dancers
import ./dancers { Details }
import ./state { Name, State }

// Returns how many were added. If any line is wrong, nobody is.
export mutation add(edit db: State, edit tx: Tx, lines: Text) -> Int {
  // Everyone can read a name, and a number in one may be a birth date or an age.
  claim every id: Text {
    if db.dancers.row(id) is some(name) and (old db).dancers.row(id) != name {
      not name.chars.any(unicode.is_digit)
    }
  }

  caller = access.writer(tx)
  held = access.contest(db, caller, :keep_roster)
  var taken = dancers.taken_names(db), pasted = List<Details>()
  for index, line in lines.lines() {
    invariant every earlier in pasted { not earlier.name.chars.any(unicode.is_digit) }

    if line.is_blank() { continue }
    details = parse_line(line)
      else fail at_line(index, "Write a name and then a date, as in “Mia Park, 2015-03-24”.")

    if details.name.chars.any(unicode.is_digit) {
      fail at_line(
        index,
        "A pasted name can't have a digit. Leave out any age or second date, or use “Add a dancer”.",
      )
    }

    dancers.check_new(taken, held, details, tx.now) catch refusal {
      fail at_line(index, refusal.message)
    }

    taken.add(name_key(details.name))
    pasted.push(details)
  }

  if pasted.is_empty() {
    fail calls.invalid("Paste at least one dancer.", field: "lines")
  }

  // Teachers can see the order of the ids, and the list may have been sorted by birth date.
  for details in pasted.sorted_by(it => it.name[..]) {
    invariant every id: Text {
      if db.dancers.row(id) is some(name) and (old db).dancers.row(id) != name {
        not name.chars.any(unicode.is_digit)
      }
    }

    db.add_dancer(caller, tx.new_id(), details.name, details.birth_date)
  }

  pasted.size
}

fn at_line(index: Int, problem: Str) -> calls.CallError {
  calls.invalid("Line {index + 1}: {problem}", field: "lines")
}

// Every column before the date is the name, as in "Park, Mia".
// The year has to come first, since 3/4/2015 is a different day in different countries.
fn parse_line(line: Str) -> Details? {
  trimmed = unicode.trim(line)
  (name, date) = trimmed.cut_last(if trimmed.has('\t') { '\t' } else { ',' })
  Details {
    name: try Name.of(unicode.trim(name)),
    birth_date: try Date.parse(unicode.trim(try date)),
  }
}
