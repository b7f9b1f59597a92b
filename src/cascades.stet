// Links evictions into cascades, in which relocating one container pushed out the next.
import graph
import ./cluster { Cluster, Eviction }
import ./service { ContainerId }

// `parent` is the position of the step whose victim's replacement is blamed for this one.
pub data Step { eviction: Eviction, parent: Size? }

// Evictions that have one origin, in order of time.
pub data Group { steps: List<Step> }

pub fn Group.is_cascade(self) -> Bool { @steps.any(step => step.parent is not none) }

data Position { group: Size, step: Size }

// Puts each eviction in one group. The groups are in the order that they began.
pub fn group_evictions(cluster: Cluster) -> List<Group> {
  parents = find_parents(cluster)
  origins = find_origins(cluster.evictions, parents)
  var groups = List<Group>(), positions = List<Position>()
  for index, eviction in cluster.evictions {
    parent = parents[index].map(earlier => positions[earlier])
    group = parent?.group else positions.get(origins[index])?.group else groups.size
    if group == groups.size { groups.push(Group { steps: [] }) }
    positions.push(Position { group, step: groups[group].steps.size })
    groups[group].steps.push(Step { eviction, parent: parent?.step })
  }

  groups
}

// Returns, for each eviction, the position of the earlier one that led to it.
fn find_parents(cluster: Cluster) -> List<Size?> {
  var parents = List<Size?>(), index_by_victim = Map<ContainerId, Size>()
  for index, eviction in cluster.evictions {
    parents.push(
      if displaced(cluster, eviction) is some(id) { index_by_victim.get(id) } else { none }
    )
    index_by_victim[eviction.victim] = index
  }

  parents
}

// Returns, for each eviction, the position of the first one in its group. An eviction belongs with
// its parent, and with the others that one container pushed out in one overload. Those can begin
// apart, if the log has the first of them just before the parent, in the same instant.
fn find_origins(evictions: [Eviction], parents: [Size?]) -> List<Size> {
  var related = graph.UnionFind(), first_by_offense = Map<(ContainerId, Int), Size>()
  for index, eviction in evictions {
    if parents[index] is some(parent) { _ = related.union(parent, index) }
    culprit = eviction.cause.culprit() else continue
    first = first_by_offense.get_or_insert((culprit.id, culprit.overload.number), index)
    _ = related.union(first, index)
  }

  related.labels(evictions.size)
}

// Returns the predecessor of the container that's blamed, if the move is what did the harm. A
// replacement often starts small and fills up, so growth counts too while the move is recent.
fn displaced(cluster: Cluster, eviction: Eviction) -> ContainerId? {
  culprit = try eviction.cause.culprit()
  container = cluster.container(culprit.id)
  time_since_move = culprit.overload.since - container.placed_at
  if eviction.cause is :growth(_) and time_since_move > cluster.window { return none }

  ContainerId { service: culprit.id.service, index: try container.predecessor }
}
