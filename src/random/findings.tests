// Compares what each part of the program finds in a random log with what the model finds.
import ../blame { Cause }
import ../cascades
import ../cluster { Cluster }
import ../model/causes { Why }
import ../model/groups { Record, groups_of, offenders_of }
import ../model/losses { origins_of }
import ../model/takeovers { Takeover, takeovers_of }
import ../model/timeline { minutes, services }
import ../offenders
import ../origins
import ./generator { random_world }

// The model and the program have their own types for a cause, so both are put into the same words.
fn modeled_cause(why: Why) -> Text {
  match why {
    :blamed(blame) =>
      "{if blame.is_arrival { "arrival" } else { "growth" }} {blame.pod.name} {blame.bytes}"
    :limit(from) => "limit {from}"
    :shared(arrived, grown, cut_from, is_from_start) =>
      "shared {arrived} {grown} {cut_from else -1} {is_from_start}"
    :unknown => "unknown"
  }
}

fn found_cause(found: Cluster, cause: Cause) -> Text {
  match cause {
    :arrival(culprit) => "arrival {found.container(culprit.id).name} {culprit.bytes}"
    :growth(culprit) => "growth {found.container(culprit.id).name} {culprit.bytes}"
    :limit_cut(from) => "limit {from}"
    :shared(arrived, grown, cut_from, is_from_start) =>
      "shared {arrived} {grown} {cut_from else -1} {is_from_start}"
    :unknown => "unknown"
  }
}

test "the evictions and their causes match the model's" (seed: u64) {
  world = random_world(seed)
  found = world.log.replay()
  expected = world.evictions.map(ouster => "{ouster.victim.name}: {modeled_cause(ouster.why)}")
  expect expected == found.evictions.map(
    eviction => "{found.container(eviction.victim).name}: {found_cause(found, eviction.cause)}"
  )
}

test "the replacements match the model's" (seed: u64) {
  world = random_world(seed)
  for index, service in world.log.replay().services {
    found = service.containers.filter_map(container => {
      Takeover { dead: container.name, taker: service.containers[try container.successor].name }
    })

    expect Set.of(found) == takeovers_of(world, index).joins
  }
}

test "the groups of evictions, and every link in them, match the model's" (seed: u64) {
  world = random_world(seed)
  found = world.log.replay()
  expected = groups_of(world)
    .map(group => group.map(link => "{link.ouster.victim.name}<{link.parent else -1}"))
  expect expected == cascades.group_evictions(found).map(group => {
    group.steps.map(step => "{found.container(step.eviction.victim).name}<{step.parent else -1}")
  })
}

test "the repeat offenders and their order match the model's" (seed: u64) {
  world = random_world(seed)
  found = offenders.repeat_offenders(world.log.replay())
  expect offenders_of(world) == found.map(offender => Record {
    service: offender.service[1..].to_int() else panic("a service's name ends in its number"),
    overloads: offender.overloads.size,
    by_arrival: offender.evicted_by_arrival,
    by_growth: offender.evicted_by_growth,
    machines: offender.machines(),
  })
}

test "time below strength matches a count of the minutes" (seed: u64) {
  world = random_world(seed)
  found = world.log.replay()
  for service in 0..services {
    var short_minutes = 0
    for minute in 0..minutes {
      if world.after(minute).is_short(service) { short_minutes += 1 }
    }

    spells = found.services[service].shortages.spells(found.end)
    expect spells.sum(spell => spell.length().micros())
      == (world.log.minute_length * short_minutes).micros()
  }
}

test "each eviction's origin matches the model's" (seed: u64) {
  world = random_world(seed)
  found = origins.trace_evictions(world.log.replay())
  expect origins_of(world) == found.map(traced => (traced.origin.wording(), traced.is_knock_on))
}
