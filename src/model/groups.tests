// The model's cascades and repeat offenders.
import ./causes { Ouster }
import ./takeovers { Takeover, takeovers_of }
import ./timeline { services }
import ./world { World }

// Returns, for each eviction, the position of the earlier one that led to it.
pub fn parents_of(world: World) -> List<Int?> {
  replacements = List.filled_by(services, service => takeovers_of(world, service).joins)
  var parents = List<Int?>()
  for index, ouster in world.evictions {
    parents.push(world.evictions[..index].find_where(earlier => {
      blame = ouster.blame() else return false
      delay = world.pictures[blame.overload].minute - world.pictures[blame.pod.born].minute
      join = Takeover { dead: earlier.victim.name, taker: blame.pod.name }
      replacements[blame.pod.service].has(join) and (blame.is_arrival or delay <= world.log.window)
    }))
  }

  parents
}

fn are_siblings(a: Ouster, b: Ouster) -> Bool {
  a.blame() is some(first)
    and b.blame() is some(second)
    and first.pod.name == second.pod.name
    and first.overload == second.overload
}

// `parent` is a position in the same group.
pub data Link { ouster: Ouster, parent: Int? }

// Returns the evictions that are connected as parents or siblings, in the order of the log.
pub fn groups_of(world: World) -> List<List<Link>> {
  parents = parents_of(world)
  var groups = List<List<Int>>()
  for index, ouster in world.evictions {
    var joined: List<Int> = [index], apart = List<List<Int>>()
    for group in groups {
      if group.any(
        other => parents[index] == other or are_siblings(ouster, world.evictions[other])
      ) {
        joined.extend(group)
      } else {
        apart.push(group)
      }
    }

    groups = apart + [joined.sorted()]
  }

  groups.sorted().map(group => group.map(index => Link {
    ouster: world.evictions[index],
    parent: group.find_where(other => parents[index] == other),
  }))
}

pub data Record {
  service: Int,
  overloads: Int,
  by_arrival: Int,
  by_growth: Int,
  machines: List<Text>,
}

// Returns the records of the repeat offenders, worst first.
pub fn offenders_of(world: World) -> List<Record> {
  var records = List<Record>()
  for service in 0..services {
    blames = world.evictions
      .filter_map(ouster => ouster.blame())
      .filter(blame => blame.pod.service == service)
    records.push(Record {
      service,
      overloads: Set.of(blames.map(blame => blame.overload)).size,
      by_arrival: blames.count(blame => blame.is_arrival),
      by_growth: blames.count(blame => not blame.is_arrival),
      machines: Set.of(blames.map(blame => "m{blame.pod.machine}")).keys(),
    })
  }

  records
    .filter(record => record.overloads >= 2)
    .sorted_by(record => (-record.overloads, -record.by_arrival - record.by_growth))
}
