// Small labels. Each age group has a color, which it keeps on every screen.
import ../../share/divisions { AgeGroup, Division }

pub view AgeGroupBadge(group: AgeGroup) {
  <span class="badge tinted {group.name}">{group.label}</span>
}

pub view DivisionBadge(division: Division) {
  <span class="badge tinted {division.age_group.name}">{division.label()}</span>
}
