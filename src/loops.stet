// Finds the loops that money could never leave.
import graph
import ./records { Name }
import ./splits { Split }

// Returns the projects that are in a closed loop, which is a group that passes all of its money
// round among its members. A project that only feeds such a group isn't in it.
pub fn closed(splits: Map<Name, Split>) -> Set<Name> {
  var keeps_nothing = List<Name>(), edges = List<(Name, Name)>()
  for project, split in splits {
    if split.total < 100 { continue }
    keeps_nothing.push(project)
    for recipient in split.recipients { edges.push((project, recipient)) }
  }

  var found = Set<Name>()
  for group in graph.strongly_connected_components(keeps_nothing, edges) {
    members = Set.of(group)
    if group.all(project => passes_all_to(members, splits.get(project))) { found.add_all(members) }
  }

  found
}

fn passes_all_to(members: Set<Name>, split: read Split?) -> Bool {
  split is some(chosen) and chosen.total == 100 and chosen.recipients.all(to => members.has(to))
}
