// Small labels. Each age group has a color, which it keeps on every screen.
import ../../share/awards { Total, band_for }
import ../../share/divisions { AgeGroup, Division }

pub view AgeGroupBadge(group: AgeGroup) {
  <span class="badge tinted {group.name}">{group.label}</span>
}

pub view DivisionBadge(division: Division) {
  <span class="badge tinted {division.age_group.name}">{division.label()}</span>
}

pub view BandBadge(total: Total) {
  live band = band_for(total)

  <span class="band {@band.name}">"{@band.label} " <b>"{total}"</b></span>
}

pub view NotSavedBadge() { <span class="badge warning">"Not saved"</span> }
