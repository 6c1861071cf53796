// Small labels. Each age group has a color, which it keeps on every screen.
import ../../share/divisions { AgeGroup }

pub view AgeGroupBadge(group: AgeGroup) {
  <span class="badge tinted {group.name}">{group.label}</span>
}
