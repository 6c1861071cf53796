// Every division at once, with age groups down the side and cast sizes along the top.
import ../../share/divisions { AgeGroup, CastSize, Division }
import ../../src/entries { Entry }

pub view Board(entered: List<Entry>) {
  <div class="board">
    <div class="sizes" aria-hidden="true">
      <span></span>
      for size in CastSize.all { <p><b>{size.label}</b><small>{size.dancers}</small></p> }
    </div>
    for age_group in AgeGroup.all {
      <div class="age-row {age_group.name}">
        <h2>{age_group.label}<small>{age_group.ages}</small></h2>
        for size in CastSize.all {
          <Cell division={Division { age_group, size }} entered={entered}/>
        }
      </div>
    }
  </div>
}

view Cell(division: Division, entered: List<Entry>) {
  live inside = entered.filter(entry => entry.division == division)

  <div class="cell" class.vacant={@inside.is_empty()} role="group" aria-label={division.label()}>
    <h3 class="narrow-only">{division.size.label}</h3>
    for entry in @inside {
      <a class="tile" class.mine={entry.is_mine} href="/routines/{entry.id}">
        <b>{entry.title}</b>
        <small>"{entry.style.label} · {if entry.is_mine { "Yours" } else { entry.teacher }}"</small>
      </a>
    }
  </div>
}
