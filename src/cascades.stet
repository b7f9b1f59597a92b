// Links evictions into cascades, in which relocating one container pushed out the next.
import ./cluster { Cluster, Eviction }
import ./service { ContainerId }

// `parent` is the position of the step whose victim's replacement is blamed for this one.
pub data Step { eviction: Eviction, parent: Size? }

// Evictions that have one origin, in order of time.
pub data Group { steps: List<Step> }

pub fn Group.is_cascade(self) -> Bool { @steps.any(step => step.parent is not none) }

data Position { group: Size, step: Size }

// Puts each eviction in one group. The groups are in the order that they began.
pub fn group_evictions(cluster: Cluster) -> List<Group> {
  var groups = List<Group>()
  var position_by_victim = Map<ContainerId, Position>()
  var group_by_offense = Map<(ContainerId, Int), Size>()
  for eviction in cluster.evictions {
    parent = if displaced(cluster, eviction) is some(id) {
      position_by_victim.get(id)
    } else {
      none
    }

    var group = parent?.group else groups.size

    // One arrival may push out several tenants, and they belong together.
    if eviction.cause.culprit() is some(culprit) {
      siblings = group_by_offense.get_or_insert((culprit.id, culprit.overload.number), group)
      if parent is none { group = siblings }
    }

    if group == groups.size { groups.push(Group { steps: [] }) }
    step = groups[group].steps.size
    groups[group].steps.push(Step { eviction, parent: parent?.step })
    position_by_victim[eviction.victim] = Position { group, step }
  }

  groups
}

// Returns the predecessor of the container that's blamed, if the move is what did the harm. A
// replacement often starts small and fills up, so growth counts too while the move is recent.
fn displaced(cluster: Cluster, eviction: Eviction) -> ContainerId? {
  culprit = try eviction.cause.culprit()
  container = cluster.container(culprit.id)
  time_since_move = culprit.overload.since - container.placed_at
  if eviction.cause is :growth(_) and time_since_move > cluster.window { return none }

  ContainerId { service: culprit.id.service, index: try container.predecessor }
}
