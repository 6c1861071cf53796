// A cast's division, with the reasons for it in words and in a picture.
import ../../share/ages { Age }
import ../../share/divisions { AgeGroup, Placement, age_group_of }
import ../../src/dancers { Dancer }
import ./casts { placement_of }

pub view DivisionCard(cast: List<Dancer>) {
  <div class="card stack division">
    if placement_of(cast) is some(placement) {
      <hgroup role="status">
        <p>"Division"</p>
        <h2 class={placement.division.age_group.name}>{placement.division.label()}</h2>
      </hgroup>
      <AgeLine cast={cast} placement={placement}/>
      <ul class="reasons">
        for reason in reasons(cast, placement) { <li>{reason}</li> }
      </ul>
    } else {
      <hgroup><p>"Division"</p><h2 class="muted">"Choose a dancer to find out"</h2></hgroup>
      <AgeLine cast={cast} placement={none}/>
    }
  </div>
}

fn reasons(cast: [Dancer], placement: Placement) -> List<Text> {
  Placement { division, average_age, oldest_age } = placement
  by_average = age_group_of(average_age).label
  if cast is [soloist] {
    return ["{soloist.name} is {soloist.age} on the day, which is {by_average}."]
  }

  var found: List<Text> = [
    "{cast.size} dancers make a {division.size.label}.",
    "Their average age is {average_in_words(cast, average_age)}. That's {by_average}.",
  ]

  if placement.is_lifted() and cast.first_where(it => it.age == oldest_age) is some(oldest) {
    found.push(
      "But {oldest.name} is {oldest_age}, which is {age_group_of(oldest_age).label}. A routine competes at most one age group below its oldest dancer, so this one goes up to {division.age_group.label}."
    )
  }

  found
}

// The decimals are cut off and not rounded, so that 11.999 doesn't read as 12.00.
fn average_in_words(cast: [Dancer], average_age: Age) -> Text {
  total = cast.sum(dancer => Int(dancer.age))
  if total % cast.size == 0 { return "{average_age}" }
  hundredths = total * 100 / cast.size % 100
  "{average_age}.{hundredths.zero_pad(2)}, which rounds down to {average_age}"
}

// A column for each age, in which the dancers of that age are stacked.
view AgeLine(cast: List<Dancer>, placement: Placement?) {
  live youngest = min(5, cast.map(dancer => Int(dancer.age)).min() else 5)
  live oldest = max(17, cast.map(dancer => Int(dancer.age)).max() else 17)

  <div class="age-line" role="img" aria-label="The cast's ages, by age group">
    for group in AgeGroup.all {
      columns = ages_in(group, @youngest, @oldest)
      <div
        class="age-band {group.name}"
        class.chosen={placement?.division.age_group == group}
        style.flex-grow="{columns.size}"
      >
        <b>{group.label}</b>
        <div class="years">
          for age in columns {
            <div class="year" data-age="{age}" class.average={placement?.average_age == age}>
              for dancer in cast.filter(it => it.age == age) {
                <span class="dot" data-tip={dancer.name}>{initial(dancer.name)}</span>
              }
              <small>"{age}"</small>
            </div>
          }
        </div>
      </div>
    }
  </div>
}

fn ages_in(group: AgeGroup, youngest: Int, oldest: Int) -> List<Age> {
  List
    .filled_by(oldest - youngest + 1, i => Age(youngest + i))
    .filter(age => age_group_of(age) == group)
}

fn initial(name: Str) -> Text {
  for letter in name.trim().chars { return "{letter}" }
  ""
}
