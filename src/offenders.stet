// Finds the services that keep overloading machines.
import ./cluster { Cluster }

pub data Offender {
  service: Text,
  // The machine and the number of each overload that the service is blamed for, in order.
  overloads: Set<(Text, Int)> = Set(),
  evicted_by_arrival: Int = 0,
  evicted_by_growth: Int = 0,
}

pub fn Offender.evictions(self) -> Int { @evicted_by_arrival + @evicted_by_growth }

// Returns the machines that it overloaded, each once, in the order that it got to them.
pub fn Offender.machines(self) -> List<Text> {
  Set.of(@overloads.map(((machine, _)) => machine)).keys()
}

// Returns the services that are blamed for two overloads or more, worst first. One overload is one
// offense, however many tenants it pushes out.
pub fn repeat_offenders(cluster: Cluster) -> List<Offender> {
  var offenders = cluster.services.map(service => Offender { service: service.name })
  for eviction in cluster.evictions {
    culprit = eviction.cause.culprit() else continue
    edit offender = offenders[culprit.id.service]
    _ = offender.overloads.add((cluster.container(culprit.id).machine, culprit.overload.number))
    if eviction.cause is :arrival(_) {
      offender.evicted_by_arrival += 1
    } else {
      offender.evicted_by_growth += 1
    }
  }

  offenders.retain(offender => offender.overloads.size >= 2)
  offenders.sort_by(
    offender => (-offender.overloads.size, -offender.evictions(), offender.service[..])
  )
  offenders
}
