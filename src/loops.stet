// Finds the loops that money could never leave.
import graph
import ./records { Name }
import ./splits { Split }

// A closed loop is a group that passes all of its money round among its members. A project that
// only feeds such a group isn't in it. They're looked for only where money goes, since a few gifts
// reach few of the projects.
pub type Loops { searched: Set<Name> = Set(), pub readonly closed: Set<Name> = Set() }

pub fn Loops.new() -> Loops { Loops {} }

// After this, `closed` has the project if it's in a closed loop. `splits` is the same in each call.
pub fn Loops.search(edit self, start: Name, splits: Map<Name, Split>) {
  if not @is_new_candidate(start, splits) { return }

  // An earlier search went on to all that it could reach, so no loop is only partly in this one.
  // No project joins the list twice, so it's never longer than `splits`.
  var keeps_nothing: List<Name> = [start], edges = List<(Name, Name)>()
  for at in 0..splits.size {
    project = copy (keeps_nothing.get(at) else break)
    for recipient in splits[project].recipients {
      edges.push((project, recipient))
      if @is_new_candidate(recipient, splits) { keeps_nothing.push(recipient) }
    }
  }

  for group in graph.strongly_connected_components(keeps_nothing, edges) {
    members = Set.of(group)
    if group.all(project => passes_all_to(members, splits.get(project))) {
      @closed.add_all(members)
    }
  }
}

// This is true once for each project that keeps nothing.
fn Loops.is_new_candidate(edit self, project: Name, splits: Map<Name, Split>) -> Bool {
  splits.get(project)?.total == 100 and @searched.add(project)
}

fn passes_all_to(members: Set<Name>, split: read Split?) -> Bool {
  split is some(chosen) and chosen.total == 100 and chosen.recipients.all(to => members.has(to))
}
