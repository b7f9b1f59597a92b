// Traces evictions, and time below strength, back to where they began.
import ./cascades { led_to }
import ./cluster { Cluster, Eviction }
import ./events { is_opening_placement }
import ./service { ContainerId, Service }

pub type Origin =
  | upgrades(service: Text)
  | crashes(service: Text)
  | early_replacements(service: Text)
  | scaling(service: Text)
  | growth(service: Text)
  | lowered_limit(machine: Text)
  | crowding(machine: Text)
  | unknown

// No two origins have the same wording.
pub fn Origin.wording(self) -> Text {
  match self {
    :upgrades(service) => "upgrades of {service}"
    :crashes(service) => "crashes of {service}"
    :early_replacements(service) => "early replacements of {service}"
    :scaling(service) => "scaling of {service}"
    :growth(service) => "growth of {service}"
    :lowered_limit(machine) => "lowered limit on {machine}"
    :crowding(machine) => "crowding on {machine}"
    :unknown => "unknown"
  }
}

pub data Traced { origin: Origin, is_knock_on: Bool }

// Returns the origin of each eviction, in the order of the log.
pub fn trace_evictions(cluster: Cluster) -> List<Traced> {
  claim result.size == cluster.evictions.size

  // An eviction is a knock-on exactly if an earlier one led to it, and then has that one's origin.
  claim follows_links(cluster, result)

  var traced = List<Traced>()
  for index, parent in cascades.find_parents(cluster) {
    invariant traced.size == index and follows_links(cluster, traced)

    origin = if parent is some(earlier) {
      traced[earlier].origin
    } else {
      own_origin(cluster, cluster.evictions[index])
    }

    traced.push(Traced { origin, is_knock_on: parent is not none })
  }

  traced
}

spec fn follows_links(cluster: Cluster, traced: [Traced]) -> Bool {
  evictions = cluster.evictions
  traced.size <= evictions.size and every index, later in traced {
    later.is_knock_on
        == (any earlier in 0..index { led_to(cluster, evictions[earlier], evictions[index]) })
      and every earlier in 0..index {
        if led_to(cluster, evictions[earlier], evictions[index]) {
          later.origin == traced[earlier].origin
        }
      }
  }
}

// Returns the origin of an eviction that no other led to.
fn own_origin(cluster: Cluster, eviction: Eviction) -> Origin {
  if cascades.blamed_for_move(cluster, eviction) is some(id)
      and not is_opening_placement(cluster.container(id).placed_at, cluster.opened_at) {
    return why_started(cluster, id)
  }

  machine = cluster.container(eviction.victim).machine
  match eviction.cause {
    :arrival(_) => panic("a container that's blamed for arriving is new")
    :growth(culprit) => :growth(cluster.services[culprit.id.service].name)
    :limit_cut(_) => :lowered_limit(machine)
    :shared(_, _, _, _) => :crowding(machine)
    :unknown => :unknown
  }
}

fn why_started(cluster: Cluster, id: ContainerId) -> Origin {
  service = cluster.services[id.service]

  // If the predecessor was evicted, that wasn't earlier in the log, or this would be a knock-on.
  why_needed(service, cluster.container(id).predecessor, _ => :early_replacements(service.name))
}

// Returns the origin of a time below strength in which `vacancy` was the service's oldest.
pub fn shortage_origin(
  cluster: Cluster,
  service: Size,
  vacancy: Size?,
  origin_by_victim: Map<ContainerId, Origin>,
) -> Origin {
  why_needed(
    cluster.services[service],
    vacancy,
    index => origin_by_victim[ContainerId { service, index }],
  )
}

// Returns why a service needed another copy. `lost` is the position of the container whose place
// was to be filled, if there was one, and `if_evicted` gives the answer if that was evicted.
fn why_needed(service: Service, lost: Size?, if_evicted: fn(Size) -> Origin) -> Origin {
  index = lost else return :scaling(service.name)
  match service.containers[index].death?.reason {
    :upgrade => :upgrades(service.name)
    :crash => :crashes(service.name)
    :evicted => if_evicted(index)
    :scale_down | none => panic("only a death that wasn't a scaling down leaves a place to fill")
  }
}
