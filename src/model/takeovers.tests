// Which container took which one's place, as the model has it.
import ./pictures { Picture, Pod, is_opening }
import ./timeline { Fate, Timeline, fate_of, placement_of }
import ./world { World }

pub data Takeover { dead: Text, taker: Text }

// A cover is a spare that took a place without counting as a replacement.
pub data Takeovers {
  joins: Set<Takeover> = Set(),
  covers: Set<Takeover> = Set(),
  oldest_waiting: List<(Int, Text?)> = [],  // The minute, and the oldest vacancy after each event.
}

// Returns each container of the service whose name counts, with the placement that named it.
pub fn names_that_count(log: Timeline, service: Int) -> Map<Text, Text> {
  var namers = Map<Text, Text>()
  for index, event in log.events {
    :place(namer) = event.action else continue
    named = namer.replaces else continue
    earlier = log.events[..index]
    if namer.service == service
        and placement_of(earlier, named)?.service == service
        and fate_of(earlier, named) != :scale_down
        and not namers.has(named) {
      namers[named] = namer.name
    }
  }

  namers
}

// Whether the log has the container evicted, upgraded or crashed.
pub fn is_lost(log: Timeline, name: Str) -> Bool {
  fate_of(log.events, name) is some(fate) and fate != :scale_down
}

pub fn takeovers_of(world: World, service: Int) -> Takeovers {
  var found = Takeovers {}, waiting = List<Text>(), spares = List<Pod>()
  namers = names_that_count(world.log, service)
  for named, namer in namers {
    if is_lost(world.log, named) { _ = found.joins.add(Takeover { dead: named, taker: namer }) }
  }

  for index, now in world.pictures {
    surplus = now.pods.count(pod => pod.service == service) - now.wanted[service]
    action = world.log.events[index].action
    if action is :place(placed) and placed.service == service {
      if placed.replaces is some(named) and namers.get(named) == placed.name {
        waiting.retain(name => name != named)
      } else if not waiting.is_empty() {
        oldest = waiting.remove(0)
        if not namers.has(oldest) {
          _ = found.joins.add(Takeover { dead: oldest, taker: placed.name })
        }
      }

      if surplus > 0 { spares.push(now.pods[now.pods.size - 1]) }
    } else if action is :kill(dead, fate)
        and placement_of(world.log.events, dead)?.service == service {
      if spares.any(pod => pod.name == dead) {
        spares.retain(pod => pod.name != dead)
      } else if not spares.is_empty() {
        spare = spares.remove(0)
        is_free = not namers.has(dead) and not namers.values().has(spare.name)
        edit kind = if is_free and is_timely(world, spare, now, fate) {
          found.joins
        } else {
          found.covers
        }

        _ = kind.add(Takeover { dead, taker: spare.name })
      } else if fate != :scale_down {
        waiting.push(dead)
      }
    }

    waiting.truncate(max(-surplus, 0))
    spares = copy spares.last_items(max(surplus, 0))
    found.oldest_waiting.push((now.minute, waiting.first()))
  }

  found
}

// Whether a spare was placed at a time to replace the container whose kill led to the picture
// `now`.
fn is_timely(world: World, spare: Pod, now: Picture, fate: Fate) -> Bool {
  lead = world.log.minute_length * (now.minute - world.pictures[spare.born].minute)
  is_early_replacement = fate is :evicted
    and lead <= 60s
    and now.changed_machine != spare.machine
    and not is_opening(world.pictures, spare.born)
  fate != :scale_down and (fate is :upgrade or lead == 0s or is_early_replacement)
}
