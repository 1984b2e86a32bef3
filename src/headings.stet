// Decides which suspects share a heading in the report.
import ./search { Search }
import ./trial { weighings_of }

// Weighings, in line order.
type Group = List<Size>

// Each of the rival groups stays together. The headings are in the order of their first lines.
pub fn arrange(found: Search, rival_groups: [Group]) -> List<Group> {
  var groups = List<Group>()
  for group in rival_groups { groups = merge(groups, group) }

  explanations = found.explanations.map(explanation => weighings_of(explanation.faults).sorted())
  for other in explanations { groups = merge(groups, differences(explanations[0], other)) }
  groups.sorted()
}

fn differences(one: Group, other: Group) -> Group {
  (one.filter(each => not other.has(each)) + other.filter(each => not one.has(each))).sorted()
}

// Adds a group of suspects, and joins it with those that share a weighing with it.
fn merge(groups: [Group], added: [Size]) -> List<Group> {
  // Joining groups neither loses a suspect nor adds one.
  claim every weighing: Size {
    result.any(group => group.has(weighing))
      == (added.has(weighing) or groups.any(group => group.has(weighing)))
  }

  var joined = copy added, merged = List<Group>()
  for group in groups {
    if group.any(weighing => added.has(weighing)) {
      joined.extend(group.filter(weighing => not added.has(weighing)))
    } else {
      merged.push(group)
    }
  }

  if not joined.is_empty() { merged.push(joined.sorted()) }
  merged
}
