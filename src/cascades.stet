// Links evictions into cascades, in which relocating one container pushed out the next.
import graph
import ./cluster { Cluster, Eviction }
import ./service { ContainerId }

// `parent` is the position of the step whose victim's replacement is blamed for this one.
pub data Step { eviction: Eviction, parent: Size? }

// Evictions that are linked, or that one container caused in one overload, in order of time.
pub data Group { steps: List<Step> }

pub fn Group.is_cascade(self) -> Bool { @steps.any(step => step.parent is not none) }

data Position { group: Size, step: Size }

// Puts each eviction in one group. The groups are in the order that they began.
pub fn group_evictions(cluster: Cluster) -> List<Group> {
  // No eviction is lost, repeated or made up.
  claim every eviction: Eviction {
    times_listed(result, eviction) == cluster.evictions.count_of(eviction)
  }

  // A step's parent is an earlier step, whose victim's replacement is blamed for it.
  claim every group in result { has_sound_links(cluster, group.steps) }

  parents = find_parents(cluster)
  firsts = find_firsts(cluster.evictions, parents)
  var groups = List<Group>(), positions = List<Position>()
  for index, eviction in cluster.evictions {
    invariant every earlier, position in positions {
      position.group < groups.size
        and position.step < groups[position.group].steps.size
        and groups[position.group].steps[position.step].eviction == cluster.evictions[earlier]
    }

    invariant every other: Eviction {
      times_listed(groups, other) == cluster.evictions[..index].count_of(other)
    }

    parent = parents[index].map(earlier => positions[earlier])
    group = parent?.group else positions.get(firsts[index])?.group else groups.size
    if group == groups.size { groups.push(Group { steps: [] }) }
    positions.push(Position { group, step: groups[group].steps.size })
    groups[group].steps.push(Step { eviction, parent: parent?.step })
  }

  groups
}

spec fn times_listed(groups: [Group], eviction: Eviction) -> Int {
  groups.sum(group => group.steps.count(step => step.eviction == eviction))
}

spec fn has_sound_links(cluster: Cluster, steps: [Step]) -> Bool {
  every position, step in steps {
    if step.parent is some(parent) {
      parent < position and led_to(cluster, steps[parent].eviction, step.eviction)
    }
  }
}

// Whether the first victim's replacement is blamed for the second eviction: for arriving, or for
// growth that overloaded the machine within the window of its move.
pub spec fn led_to(cluster: Cluster, first: Eviction, second: Eviction) -> Bool {
  service = cluster.services.get(first.victim.service) else return false
  successor = service.containers.get(first.victim.index)?.successor else return false
  replacement = service.containers.get(successor) else return false
  id = ContainerId { service: first.victim.service, index: successor }
  match second.cause {
    :arrival(culprit) => culprit.id == id
    :growth(culprit) =>
      culprit.id == id and culprit.overload.since - replacement.placed_at <= cluster.window
    :limit_cut(_) | :shared(_, _, _, _) | :unknown => false
  }
}

// Returns, for each eviction, the position of the earlier one that led to it.
pub fn find_parents(cluster: Cluster) -> List<Size?> {
  claim result.size == cluster.evictions.size and are_parents(cluster, result)

  var parents = List<Size?>(), index_by_victim = Map<ContainerId, Size>()
  for index, eviction in cluster.evictions {
    invariant parents.size == index and are_parents(cluster, parents)
    invariant every id, earlier in index_by_victim {
      earlier < index and cluster.evictions[earlier].victim == id
    }

    invariant every earlier in 0..index { index_by_victim.has(cluster.evictions[earlier].victim) }

    parents.push(
      if displaced(cluster, eviction) is some(id) { index_by_victim.get(id) } else { none }
    )
    index_by_victim[eviction.victim] = index
  }

  parents
}

// Whether each link is sound, and none is missing.
pub spec fn are_parents(cluster: Cluster, parents: [Size?]) -> Bool {
  evictions = cluster.evictions
  parents.size <= evictions.size and every index, parent in parents {
    if parent is some(earlier) {
      earlier < index and led_to(cluster, evictions[earlier], evictions[index])
    } else {
      every earlier in 0..index { not led_to(cluster, evictions[earlier], evictions[index]) }
    }
  }
}

// Returns, for each eviction, the position of the first one in its group. An eviction belongs with
// its parent, and with the others that one container pushed out in one overload. Those can begin
// apart, if the replacement started early and the log has the first of them before the parent.
fn find_firsts(evictions: [Eviction], parents: [Size?]) -> List<Size> {
  var related = graph.UnionFind(), first_by_offense = Map<(ContainerId, Int), Size>()
  for index, eviction in evictions {
    if parents[index] is some(parent) { _ = related.union(parent, index) }
    culprit = eviction.cause.culprit() else continue
    first = first_by_offense.get_or_insert((culprit.id, culprit.overload.number), index)
    _ = related.union(first, index)
  }

  related.labels(evictions.size)
}

// Returns the predecessor of the container that's blamed, if the move is what did the harm.
fn displaced(cluster: Cluster, eviction: Eviction) -> ContainerId? {
  id = try blamed_for_move(cluster, eviction)
  ContainerId { ..id, index: try cluster.container(id).predecessor }
}

// Returns the container that's blamed, if its placement is what did the harm. A container often
// starts small and fills up, so growth counts too while the move is recent.
pub fn blamed_for_move(cluster: Cluster, eviction: Eviction) -> ContainerId? {
  culprit = try eviction.cause.culprit()
  time_since_move = culprit.overload.since - cluster.container(culprit.id).placed_at
  if eviction.cause is :growth(_) and time_since_move > cluster.window { return none }

  culprit.id
}
