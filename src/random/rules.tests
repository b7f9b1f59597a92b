// Checks rules on random logs by reading the log's own events, or by comparing two runs, to catch a
// mistake that the program and the model share. A few ask the model which evictions to look at.
import random
import time
import ../cascades
import ../model/causes { Ouster, last_fit_of }
import ../model/takeovers { is_lost, names_that_count }
import ../model/timeline { Event, Placement, Timeline, placement_of, services }
import ../model/world { World }
import ../report
import ./generator { name_predecessors, random_log, random_world }

// Replacements.

test "a predecessor is dead, wasn't scaled down, and is replaced once" (seed: u64) {
  log = random_log(seed)
  for number, service in log.replay().services {
    namers = names_that_count(log, number)
    var replaced = Set<Int>()
    for container in service.containers {
      index = container.predecessor else continue
      predecessor = service.containers[index]
      expect replaced.add(index)
      expect predecessor.name.starts_with(service.name) and container.name.starts_with(service.name)
      death = predecessor.death else panic("{predecessor.name} is still running")
      expect death.reason != :scale_down
      if namers.get(predecessor.name) == container.name { continue }

      // A guess can't start long before the death.
      may_be_early = death.reason == :evicted and container.machine != predecessor.machine
      grace = if may_be_early { 60s } else { 0s }
      expect death.reason == :upgrade or death.at - grace <= container.placed_at
    }
  }
}

// This reads only the log's own events, so it holds whatever the rules for guessing are.
test "a name that counts is believed, and no guess contradicts it" (seed: u64) {
  log = random_log(seed)
  for number, service in log.replay().services {
    namers = names_that_count(log, number)
    for container in service.containers {
      if namers.get(container.name) is some(namer) {
        expect container.successor.map(index => copy service.containers[index].name)
          == if is_lost(log, container.name) { namer } else { none }
      }

      for named, namer in namers {
        if namer != container.name { continue }
        expect container.predecessor.map(index => copy service.containers[index].name)
          == if is_lost(log, named) { named } else { none }
      }
    }
  }
}

// This compares two replays, so it holds whatever the model's rules are.
test "naming predecessors changes no eviction, no blame and no time below strength" (seed: u64) {
  log = random_log(seed).without_names()
  var with_names = copy log, rng = random.new(seed)
  name_predecessors(edit with_names, edit rng)
  plain = log.replay()
  named = with_names.replay()
  expect named.evictions == plain.evictions
  expect named.services.map(service => service.shortages.spells(named.end))
    == plain.services.map(service => service.shortages.spells(plain.end))
}

// Random logs never use a name twice. So this gives each container the first short name that's
// free, whatever its service, and compares that log with one that spells out whom each `replaces`
// means.
test "a name that's used again means the last container that had it" (seed: u64) {
  world = random_world(seed)
  var reused = Timeline { ..world.log, writes_null: true }
  var spelled_out = copy reused
  var holders = Map<Text, Text>(), short_names = Map<Text, Text>()
  for index, event in world.log.events {
    match event.action {
      :limit(_, _) | :scale(_, _) => {}
      :sample(name, memory) => reused.events[index].action = :sample(short_names[name], memory)
      :kill(name, fate) => reused.events[index].action = :kill(short_names[name], fate)
      :place(placed) => {
        is_taken = List.filled_by(
          20,
          n => world.pictures[index].pods.any(pod => holders.get("c{n}") == pod.name),
        )
        name = "c{is_taken.find(false) else panic("at most 11 containers run at once")}"
        replaces = placed.replaces.map(other => copy (short_names.get(other) else "nobody"))
        meant = replaces.map(short_name => holders.get(short_name)) else none
        reused.events[index].action = :place(Placement { ..placed, name, replaces })
        spelled_out.events[index].action = :place(Placement { ..placed, replaces: meant })
        holders[name] = placed.name
        short_names[placed.name] = name
      }
    }
  }

  expect reused.replayed_joins() == spelled_out.replayed_joins()
}

// Causes.

// This reads the log's own events, so it holds whatever the model's rules for blame are.
test "a container is only said to have arrived with the memory of its placement" (seed: u64) {
  log = random_log(seed)
  for line in report.overview(log.replay()).lines() {
    ["cause:", name, _, "arrived", "with", bytes, ..] = line.words().list() else continue
    placement = placement_of(log.events, name) else panic("{name} was placed")
    expect "{placement.memory}" == bytes
  }
}

// This too reads only the log's own events.
test "a container that was running when the log began is never said to have arrived" (seed: u64) {
  log = random_log(seed)
  text = report.overview(log.replay())
  opened = log.events.first_where(event => event.action is :place(_))?.minute
  for event in log.events.filter(event => event.minute == opened) {
    :place(pod) = event.action else continue
    expect not text.contains("cause: {pod.name} (s{pod.service}) arrived")
  }
}

// Returns the limits that the victim's machine had, from when it last fitted until it was judged.
fn limits_before(world: World, ouster: Ouster) -> List<Int> {
  pictures = world.pictures[..ouster.judged + 1]
  machine = ouster.victim.machine
  pictures[last_fit_of(pictures, machine)..].map(picture => picture.limits[machine])
}

test "an eviction that's blamed on no container names any limit that was taken away" (seed: u64) {
  world = random_world(seed)
  lines = report.overview(world.log.replay()).lines()
  for ouster in world.evictions {
    if ouster.blame() is not none { continue }
    heading = lines.find_where(line => line.contains("Z  {ouster.victim.name} ("))
      else panic("every eviction is reported")
    limits = limits_before(world, ouster)
    highest = limits.max() else panic("a machine has a limit")
    if highest > limits[limits.size - 1] {
      expect lines[heading + 1].ends_with("limit was lowered from {highest} B")
    } else {
      expect not lines[heading + 1].contains("lowered")
    }
  }
}

// This compares two replays, so it holds whatever the rules for blame are.
test "an eviction just after an overload has the cause that one just before its end would" (
  seed: u64,
) {
  world = random_world(seed)
  found = world.log.replay()
  for index, ouster in world.evictions {
    if ouster.minutes_since_over is none { continue }
    end = world.log.events[ouster.judged + 1].minute
    kill = Event { minute: end, action: :kill(ouster.victim.name, :evicted) }
    events = world.log.events[..ouster.judged + 1] + [kill]
    sooner = Timeline { ..world.log, events }.replay().evictions
    expect sooner.last() is some(last) and last.used > last.limit
    expect found.evictions[index].cause == sooner.last()?.cause
  }
}

fn sampled_name(event: Event) -> Text? {
  if event.action is :sample(name, _) { name } else { none }
}

test "samples that were taken together give one report, in any order" (seed: u64) {
  log = random_log(seed)
  var reordered = Timeline { ..log, events: [] }
  for run in log.events.chunks_by(event => (event.minute, event.action is :sample(_, _))) {
    // The sort is stable, so other events keep their order, and so do one container's samples.
    reordered.events.append(run.sorted_by(event => sampled_name(event) else ""))
  }

  expect report.overview(reordered.replay()) == report.overview(log.replay())
}

// Cascades and origins.

test "each eviction is reported once, after the one whose replacement caused it" (seed: u64) {
  found = random_log(seed).replay()
  text = report.overview(found)
  expect text.count(" evicted from ") == found.evictions.size
  for eviction in found.evictions {
    name = found.container(eviction.victim).name
    expect text.count("Z  {name} (") == 1
  }

  for group in cascades.group_evictions(found) {
    for position, step in group.steps {
      parent = step.parent else continue
      culprit = step.eviction.cause.culprit() else panic("a linked step has a culprit")
      victim = group.steps[parent].eviction.victim
      expect parent < position and victim.service == culprit.id.service
      expect found.container(victim).successor == culprit.id.index
    }
  }
}

// This reads only the two outputs, so it holds whatever the rules for origins are.
test "the origins' rows add up to the report's evictions and time below strength" (seed: u64) {
  found = random_log(seed).replay()
  overview = report.overview(found)
  strengths = overview.cut_text("TIME BELOW STRENGTH\n").1 else panic("the report has that section")
  var evictions = 0, below = 0s
  for row in strengths.lines()[1..=services] {
    [name, total, ..] = row.words().list() else panic("a service has a total")
    own = (overview.count("({name}) evicted from"), duration(total))
    expect sum_of_rows(report.origins(found, found.find_service(name))) == own
    evictions += own.0
    below += own.1
  }

  expect sum_of_rows(report.origins(found, none)) == (evictions, below)
}

fn duration(text: Str) -> Duration { time.parse_duration(text) else panic("{text} is a duration") }

// Adds up the evictions and the time in a table of origins, and checks its last row against them.
fn sum_of_rows(text: Str) -> (Int, Duration) {
  var sum = (0, 0s)
  for line in text.lines()[1..] {
    cells = line.split_text("  ").map(cell => cell.trim()).filter(cell => not cell.is_empty())
    amounts = (cells[1].to_int() else panic("{cells[1]} is a count"), duration(cells[3]))
    if cells[0] == "total" {
      expect amounts == sum
    } else {
      sum = (sum.0 + amounts.0, sum.1 + amounts.1)
    }
  }

  sum
}
