// The origin that the model gives each eviction, and each minute below strength.
import ./causes { Blame }
import ./groups { parents_of }
import ./pictures { is_opening }
import ./takeovers { takeovers_of }
import ./timeline { fate_of, minutes, services }
import ./world { World }

// Returns each eviction's origin, and whether it's a knock-on.
pub fn origins_of(world: World) -> List<(Text, Bool)> {
  parents = parents_of(world)
  List.filled_by(world.evictions.size, index => {
    var root = index
    while parents[root] is some(parent) { root = parent }
    machine = world.evictions[root].victim.machine
    origin: Text = match world.evictions[root].why {
      :blamed(blame) => blamed_origin(world, blame)
      :limit(_) => "lowered limit on m{machine}"
      :shared(_, _, _, _) => "crowding on m{machine}"
      :unknown => "unknown"
    }

    (origin, root != index)
  })
}

fn blamed_origin(world: World, blame: Blame) -> Text {
  pod = blame.pod
  age = world.pictures[blame.overload].minute - world.pictures[pod.born].minute
  is_new =
    (blame.is_arrival or age <= world.log.window) and not is_opening(world.pictures, pod.born)
  if not is_new { return "growth of s{pod.service}" }

  joins = takeovers_of(world, pod.service).joins.keys()
  join = joins.first_where(pair => pair.taker == pod.name) else return "scaling of s{pod.service}"
  match fate_of(world.log.events, join.dead) {
    :upgrade => "upgrades of s{pod.service}"
    :crash => "crashes of s{pod.service}"
    else => "early replacements of s{pod.service}"
  }
}

// An eviction, or else one minute below strength.
pub data Loss { origin: Text, service: Int, minute: Int, is_eviction: Bool, is_knock_on: Bool }

pub fn losses_of(world: World) -> List<Loss> {
  traced = origins_of(world)
  var losses = List<Loss>()
  for index, ouster in world.evictions {
    (origin, is_knock_on) = traced[index]
    service = ouster.victim.service
    losses.push(Loss { origin, service, minute: ouster.minute, is_eviction: true, is_knock_on })
  }

  for service in 0..services {
    oldest_waiting = takeovers_of(world, service).oldest_waiting
    for minute in 0..minutes {
      if not world.after(minute).is_short(service) { continue }
      var origin = "scaling of s{service}"
      if oldest_waiting.last_where(((since, _)) => since <= minute) is some((_, some(dead))) {
        origin = match fate_of(world.log.events, dead) {
          :upgrade => "upgrades of s{service}"
          :crash => "crashes of s{service}"
          else => traced[
            world.evictions.find_where(ouster => ouster.victim.name == dead)
              else panic("{dead} was evicted")
          ].0
        }
      }

      losses.push(Loss { origin, service, minute, is_eviction: false, is_knock_on: false })
    }
  }

  losses
}
