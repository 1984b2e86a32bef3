// Decides which suspects share a heading in the report.
import ./scores { weighings_of }
import ./search { Search }

// Some weighings.
type Group = List<Size>

// No weighing is in two groups.
pub spec fn are_apart(groups: [Group]) -> Bool {
  every weighing: Size { groups.count(group => group.has(weighing)) <= 1 }
}

pub spec fn are_together(groups: [Group], one: Size, other: Size) -> Bool {
  any group in groups { group.has(one) and group.has(other) }
}

// Weighings that share a group before still do after.
pub spec fn keeps_together(before: [Group], after: [Group]) -> Bool {
  every one: Size {
    every other: Size {
      if are_together(before, one, other) { are_together(after, one, other) }
    }
  }
}

// Each of the rival groups stays together. The headings are in the order of their first lines.
pub fn arrange(found: Search, rival_groups: [Group]) -> List<Group> {
  claim are_apart(result) and keeps_together(rival_groups, result)

  var groups = List<Group>()
  for at, group in rival_groups {
    invariant are_apart(groups) and keeps_together(rival_groups[..at], groups)

    groups = merge(groups, group)
  }

  explanations = found.explanations.map(explanation => weighings_of(explanation.faults).sorted())
  if found.is_complete { return in_order(join_dependent(groups, explanations)) }

  // A mix of two explanations may be missing just because it wasn't tried. So this joins only the
  // suspects that were seen to change together.
  for other in explanations { groups = merge(groups, differences(explanations[0], other)) }

  in_order(groups)
}

fn in_order(groups: [Group]) -> List<Group> {
  claim keeps_together(groups, result)
  claim if are_apart(groups) { are_apart(result) }

  groups.sorted()
}

// Joins as few groups as it takes for any choice in one to go with any choice in the others.
// Comparing them in pairs wouldn't do, since a choice can depend on two others together. So this
// adds one group at a time, and joins it with each heading that's then no longer free of the rest.
fn join_dependent(groups: [Group], explanations: [Group]) -> List<Group> {
  claim are_apart(result) and keeps_together(groups, result)

  var headings = List<Group>(), so_far = Set<Size>()
  for at, group in groups {
    invariant are_apart(headings) and keeps_together(groups[..at], headings)

    so_far.extend(group)
    together = choice_count(explanations, weighing => so_far.has(weighing))
    var joined = copy group
    for heading in headings {
      invariant every weighing in group { joined.has(weighing) }

      inside = choice_count(explanations, weighing => heading.has(weighing))
      outside =
        choice_count(explanations, weighing => so_far.has(weighing) and not heading.has(weighing))
      if inside * outside != together { joined.extend(heading) }
    }

    headings = merge(headings, joined)
  }

  headings
}

// In how many different ways do the explanations choose among some of the weighings?
fn choice_count(explanations: [Group], is_included: fn(Size) -> Bool) -> Size {
  Set.of(explanations.map(explanation => explanation.filter(each => is_included(each)))).size
}

fn differences(one: Group, other: Group) -> Group {
  one.filter(each => not other.has(each)) + other.filter(each => not one.has(each))
}

// Adds a group of suspects, and joins it with those that share a weighing with it.
fn merge(groups: [Group], added: [Size]) -> List<Group> {
  // Joining groups neither loses a suspect nor adds one.
  claim every weighing: Size {
    result.any(group => group.has(weighing))
      == (added.has(weighing) or groups.any(group => group.has(weighing)))
  }

  claim if are_apart(groups) { are_apart(result) }
  claim keeps_together(groups + [added], result)

  var joined = copy added, merged = List<Group>()
  for index, group in groups {
    invariant keeps_together(groups[..index], merged + [joined])
    invariant every weighing: Size {
      if added.has(weighing) {
        merged.count(each => each.has(weighing)) == 0
      } else {
        merged.count(each => each.has(weighing)) + (if joined.has(weighing) { 1 } else { 0 })
          <= groups[..index].count(each => each.has(weighing))
      }
    }

    if group.any(weighing => added.has(weighing)) {
      joined.extend(group.filter(weighing => not added.has(weighing)))
    } else {
      merged.push(group)
    }
  }

  if not joined.is_empty() { merged.push(joined.sorted()) }
  merged
}
