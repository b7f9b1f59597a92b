// Checks the rules on random logs, against a slow model that keeps a full picture of the cluster
// after every event. The model calls none of the program's code.
import random
import time
import ./cascades
import ./model/pictures { Picture, Pod, is_opening, pictures_of }
import ./model/timeline {
  Action, Event, Fate, Placement, Timeline, fate_of, minutes, placement_of, services,
}
import ./offenders
import ./origins
import ./random/generator { name_predecessors, random_log }
import ./report

// `overload` is the position of the first picture in which the machine was over its limit.
pub data Blame { pod: Pod, bytes: Int, is_arrival: Bool, overload: Int }

pub type Why =
  | blamed(Blame)
  | limit(from: Int)
  | shared(arrived: Int, grown: Int, cut_from: Int?, is_from_start: Bool)
  | unknown

// `judged` is the position of the picture that `why` is about. `minutes_since_over` is set if
// that's from an overload that had ended.
pub data Ouster {
  victim: Pod,
  minute: Int,
  used: Int,
  limit: Int,
  why: Why,
  judged: Int,
  minutes_since_over: Int?,
}

pub data World { log: Timeline, pictures: List<Picture>, evictions: List<Ouster> }

fn Ouster.blame(self) -> Blame? {
  if @why is :blamed(blame) { blame } else { none }
}

fn Ouster.text(self) -> Text {
  why: Text = match @why {
    :blamed(blame) =>
      "{if blame.is_arrival { "arrival" } else { "growth" }} {blame.pod.name} {blame.bytes}"
    :limit(from) => "limit {from}"
    :shared(arrived, grown, cut_from, is_from_start) =>
      "shared {arrived} {grown} {cut_from else -1}{if is_from_start { " from start" } else { "" }}"
    :unknown => "unknown"
  }

  "{@victim.name}: {why}"
}

// Returns the picture after all of that minute's events.
pub fn World.after(self, minute: Int) -> read Picture {
  @pictures.last_where(picture => picture.minute == minute) else panic("every minute has an event")
}

pub fn World.new(log: Timeline) -> World {
  pictures = pictures_of(log)
  World { log, pictures, evictions: evictions_of(log, pictures) }
}

pub fn random_world(seed: u64) -> World { World(random_log(seed)) }

// Judges each eviction from the pictures before it.
fn evictions_of(log: Timeline, pictures: [Picture]) -> List<Ouster> {
  var evictions = List<Ouster>()
  for index, event in log.events {
    :kill(name, :evicted) = event.action else continue
    evictions.push(judge(log, pictures[..index], name, event.minute))
  }

  evictions
}

fn judge(log: Timeline, pictures: [Picture], name: Str, minute: Int) -> Ouster {
  now = pictures[pictures.size - 1]
  victim = now.pods[now.find(name)]
  last_over = just_ended_overload(pictures, victim, minute, log.minute_length)
  judged = last_over else pictures.size - 1
  Ouster {
    victim,
    minute,
    used: now.used(victim.machine),
    limit: now.limits[victim.machine],
    why: cause(pictures[..judged + 1], victim.machine, log.window, log.minute_length),
    judged,
    minutes_since_over: last_over.map(over => minute - pictures[over + 1].minute),
  }
}

// Returns the position of the last picture in which the victim's machine was over its limit, if the
// victim is in it, and the overload has ended in the last 60 seconds.
fn just_ended_overload(
  pictures: [Picture],
  victim: Pod,
  minute: Int,
  minute_length: Duration,
) -> Int? {
  for index, picture in reverse pictures {
    if picture.excess(victim.machine) <= 0 or is_mid_scrape(pictures, index, victim.machine) {
      continue
    }

    end = try pictures.get(index + 1)
    is_recent = minute_length * (minute - end.minute) <= 60s
    return if is_recent and picture.pods.any(pod => pod.name == victim.name) { index } else { none }
  }

  none
}

// Returns the position of the last picture in which the machine was within its limit.
fn last_fit_of(pictures: [Picture], machine: Int) -> Int {
  for index, picture in reverse pictures {
    if picture.excess(machine) <= 0 and not is_mid_scrape(pictures, index, machine) { return index }
  }

  panic("a machine starts empty")
}

// Whether a picture falls between two samples of one minute, so that the machine never was like it.
fn is_mid_scrape(pictures: [Picture], index: Int, machine: Int) -> Bool {
  pictures[..index + 1].last_where(picture => picture.changed_machine == machine) is some(before)
    and pictures[index + 1..].first_where(picture => picture.changed_machine == machine)
      is some(after)
    and before.is_after_sample
    and after.is_after_sample
    and before.minute == after.minute
}

fn cause(pictures: [Picture], machine: Int, window: Int, minute_length: Duration) -> Why {
  now = pictures[pictures.size - 1]
  excess = now.excess(machine)
  if excess <= 0 { return :unknown }

  last_fit = last_fit_of(pictures, machine)
  overload = last_fit + 1
  tenants = now.pods.filter(pod => pod.machine == machine)
  arrivals = tenants.filter(pod => pod.born > last_fit and not is_opening(pictures, pod.born))
  if arrivals.first_where(pod => pod.memory >= excess) is some(pod) {
    return :blamed(Blame { pod, bytes: pod.memory, is_arrival: true, overload })
  }

  old_limit = pictures[last_fit..].map(picture => picture.limits[machine]).max()
    else panic("there's a last picture")
  if now.used(machine) <= old_limit { return :limit(old_limit) }

  start = pictures[overload].minute - window
  top = tenants.max_by(pod => (growth(pictures, pod, start), pod.born))
    else panic("an overloaded machine has a tenant")
  bytes = growth(pictures, top, start)
  recent = tenants.filter(pod => {
    age = minute_length * (pictures[overload].minute - pictures[pod.born].minute)
    age <= 5m and not is_opening(pictures, pod.born)
  })

  if recent.max_by(pod => (pod.memory, pod.born)) is some(pod)
      and pod.memory >= excess
      and pod.memory > 4 * bytes {
    return :blamed(Blame { pod, bytes: pod.memory, is_arrival: true, overload })
  }

  if bytes >= excess {
    return :blamed(Blame { pod: top, bytes, is_arrival: false, overload })
  }

  arrived = arrivals.sum(pod => min(pod.memory, pod.placed_with))
  grown = arrivals.sum(pod => max(pod.memory - pod.placed_with, 0))
    + tenants.filter(pod => not arrivals.has(pod)).sum(pod => growth(pictures, pod, start))
  cut_from = if old_limit == now.limits[machine] { none } else { old_limit }
  :shared(arrived, grown, cut_from, is_opening(pictures, overload))
}

fn growth(pictures: [Picture], pod: Pod, start: Int) -> Int {
  var lowest = pod.memory
  for index, picture in pictures {
    if pictures.get(index + 1) is some(next) and next.minute < start { continue }
    for past in picture.pods {
      if past.name == pod.name { lowest = min(lowest, past.memory) }
    }
  }

  pod.memory - lowest
}

test "the evictions and their causes match the model's" (seed: u64) {
  world = random_world(seed)
  found = world.log.replay()
  expect world.evictions.map(ouster => ouster.text()) == found.evictions.map(eviction => {
    why: Text = match eviction.cause {
      :arrival(culprit) => "arrival {found.container(culprit.id).name} {culprit.bytes}"
      :growth(culprit) => "growth {found.container(culprit.id).name} {culprit.bytes}"
      :limit_cut(from) => "limit {from}"
      :shared(arrived, grown, cut_from, is_from_start) => "shared {arrived} {grown} {cut_from else -1}{if is_from_start { " from start" } else { "" }}"
      :unknown => "unknown"
    }

    "{found.container(eviction.victim).name}: {why}"
  })
}

test "time below strength matches a count of the minutes" (seed: u64) {
  world = random_world(seed)
  found = world.log.replay()
  for service in 0..services {
    var short_minutes = 0
    for minute in 0..minutes {
      if world.after(minute).is_short(service) { short_minutes += 1 }
    }

    spells = found.services[service].shortages.spells(found.end)
    expect spells.sum(spell => spell.length().micros())
      == (world.log.minute_length * short_minutes).micros()
  }
}

pub data Takeover { dead: Text, taker: Text }

// A cover is a spare that took a place without counting as a replacement.
pub data Takeovers {
  joins: Set<Takeover> = Set(),
  covers: Set<Takeover> = Set(),
  oldest_waiting: List<(Int, Text?)> = [],  // The minute, and the oldest vacancy after each event.
}

// Returns each container of the service whose name counts, with the placement that named it.
fn names_that_count(log: Timeline, service: Int) -> Map<Text, Text> {
  var namers = Map<Text, Text>()
  for index, event in log.events {
    :place(namer) = event.action else continue
    named = namer.replaces else continue
    earlier = log.events[..index]
    if namer.service == service
        and placement_of(earlier, named)?.service == service
        and fate_of(earlier, named) != :scale_down
        and not namers.has(named) {
      namers[named] = namer.name
    }
  }

  namers
}

// Whether the log has the container evicted, upgraded or crashed.
fn is_lost(log: Timeline, name: Str) -> Bool {
  fate_of(log.events, name) is some(fate) and fate != :scale_down
}

pub fn takeovers(world: World, service: Int) -> Takeovers {
  var found = Takeovers {}, waiting = List<Text>(), spares = List<Pod>()
  namers = names_that_count(world.log, service)
  for named, namer in namers {
    if is_lost(world.log, named) { _ = found.joins.add(Takeover { dead: named, taker: namer }) }
  }

  for index, now in world.pictures {
    surplus = now.pods.count(pod => pod.service == service) - now.wanted[service]
    action = world.log.events[index].action
    if action is :place(placed) and placed.service == service {
      if placed.replaces is some(named) and namers.get(named) == placed.name {
        waiting.retain(name => name != named)
      } else if not waiting.is_empty() {
        oldest = waiting.remove(0)
        if not namers.has(oldest) {
          _ = found.joins.add(Takeover { dead: oldest, taker: placed.name })
        }
      }

      if surplus > 0 { spares.push(now.pods[now.pods.size - 1]) }
    } else if action is :kill(dead, fate)
        and placement_of(world.log.events, dead)?.service == service {
      if spares.any(pod => pod.name == dead) {
        spares.retain(pod => pod.name != dead)
      } else if not spares.is_empty() {
        spare = spares.remove(0)
        is_free = not namers.has(dead) and not namers.values().has(spare.name)
        edit kind = if is_free and is_timely(world, spare, now, fate) {
          found.joins
        } else {
          found.covers
        }

        _ = kind.add(Takeover { dead, taker: spare.name })
      } else if fate != :scale_down {
        waiting.push(dead)
      }
    }

    waiting.truncate(max(-surplus, 0))
    spares = copy spares.last_items(max(surplus, 0))
    found.oldest_waiting.push((now.minute, waiting.first()))
  }

  found
}

// Whether a spare was placed at a time to replace the container whose kill led to the picture
// `now`.
fn is_timely(world: World, spare: Pod, now: Picture, fate: Fate) -> Bool {
  lead = world.log.minute_length * (now.minute - world.pictures[spare.born].minute)
  is_early_replacement = fate is :evicted
    and lead <= 60s
    and now.changed_machine != spare.machine
    and not is_opening(world.pictures, spare.born)
  fate != :scale_down and (fate is :upgrade or lead == 0s or is_early_replacement)
}

test "the replacements match the model's" (seed: u64) {
  world = random_world(seed)
  for index, service in world.log.replay().services {
    found = service.containers.filter_map(container => {
      Takeover { dead: container.name, taker: service.containers[try container.successor].name }
    })

    expect Set.of(found) == takeovers(world, index).joins
  }
}

test "a predecessor is dead, wasn't scaled down, and is replaced once" (seed: u64) {
  world = random_world(seed)
  for number, service in world.log.replay().services {
    namers = names_that_count(world.log, number)
    var replaced = Set<Int>()
    for container in service.containers {
      index = container.predecessor else continue
      predecessor = service.containers[index]
      expect replaced.add(index)
      expect predecessor.name.starts_with(service.name) and container.name.starts_with(service.name)
      death = predecessor.death else panic("{predecessor.name} is still running")
      expect death.reason != :scale_down
      if namers.get(predecessor.name) == container.name { continue }

      // A guess can't start long before the death.
      may_be_early = death.reason == :evicted and container.machine != predecessor.machine
      grace = if may_be_early { 60s } else { 0s }
      expect death.reason == :upgrade or death.at - grace <= container.placed_at
    }
  }
}

// This reads only the log's own lines, so it holds whatever the rules for guessing are.
test "a name that counts is believed, and no guess contradicts it" (seed: u64) {
  world = random_world(seed)
  for number, service in world.log.replay().services {
    namers = names_that_count(world.log, number)
    for container in service.containers {
      if namers.get(container.name) is some(namer) {
        expect container.successor.map(index => copy service.containers[index].name)
          == if is_lost(world.log, container.name) { namer } else { none }
      }

      for named, namer in namers {
        if namer != container.name { continue }
        expect container.predecessor.map(index => copy service.containers[index].name)
          == if is_lost(world.log, named) { named } else { none }
      }
    }
  }
}

// This compares two replays, so it holds whatever the model's rules are.
test "naming predecessors changes no eviction, no blame and no time below strength" (seed: u64) {
  log = random_log(seed).without_names()
  var with_names = copy log, rng = random.new(seed)
  name_predecessors(edit with_names, edit rng)
  plain = log.replay()
  named = with_names.replay()
  expect named.evictions == plain.evictions
  expect named.services.map(service => service.shortages.spells(named.end))
    == plain.services.map(service => service.shortages.spells(plain.end))
}

fn predecessors(log: Timeline) -> List<List<Size?>> {
  log.replay().services.map(service => service.containers.map(container => container.predecessor))
}

// The model never uses a name twice. So this gives each container the first short name that's free,
// whatever its service, and compares that log with one that spells out whom each `replaces` means.
test "a name that's used again means the last container that had it" (seed: u64) {
  world = random_world(seed)
  var reused = Timeline { ..world.log, writes_null: true }
  var spelled_out = copy reused
  var holders = Map<Text, Text>(), short_names = Map<Text, Text>()
  for index, event in world.log.events {
    match event.action {
      :limit(_, _) | :scale(_, _) => {}
      :sample(name, memory) => reused.events[index].action = :sample(short_names[name], memory)
      :kill(name, fate) => reused.events[index].action = :kill(short_names[name], fate)
      :place(placed) => {
        is_taken = List.filled_by(
          20,
          n => world.pictures[index].pods.any(pod => holders.get("c{n}") == pod.name),
        )
        name = "c{is_taken.find(false) else panic("at most 11 containers run at once")}"
        replaces = placed.replaces.map(other => copy (short_names.get(other) else "nobody"))
        meant = replaces.map(short_name => holders.get(short_name)) else none
        reused.events[index].action = :place(Placement { ..placed, name, replaces })
        spelled_out.events[index].action = :place(Placement { ..placed, replaces: meant })
        holders[name] = placed.name
        short_names[placed.name] = name
      }
    }
  }

  expect predecessors(reused) == predecessors(spelled_out)
}

test "each eviction is reported once, after the one whose replacement caused it" (seed: u64) {
  found = random_log(seed).replay()
  text = report.overview(found)
  expect text.count(" evicted from ") == found.evictions.size
  for eviction in found.evictions {
    name = found.container(eviction.victim).name
    expect text.count("Z  {name} (") == 1
  }

  for group in cascades.group_evictions(found) {
    for position, step in group.steps {
      parent = step.parent else continue
      culprit = step.eviction.cause.culprit() else panic("a linked step has a culprit")
      victim = group.steps[parent].eviction.victim
      expect parent < position and victim.service == culprit.id.service
      expect found.container(victim).successor == culprit.id.index
    }
  }
}

// This reads the log's own lines, so it holds whatever the model's rules for blame are.
test "a container is only said to have arrived with the memory of its placement" (seed: u64) {
  world = random_world(seed)
  for line in report.overview(world.log.replay()).lines() {
    ["cause:", name, _, "arrived", "with", bytes, ..] = line.words().list() else continue
    placement = placement_of(world.log.events, name) else panic("{name} was placed")
    expect "{placement.memory}" == bytes
  }
}

// This too reads only the log's own lines.
test "a container that was running when the log began is never said to have arrived" (seed: u64) {
  world = random_world(seed)
  text = report.overview(world.log.replay())
  opened = world.log.events.first_where(event => event.action is :place(_))?.minute
  for event in world.log.events.filter(event => event.minute == opened) {
    :place(pod) = event.action else continue
    expect not text.contains("cause: {pod.name} (s{pod.service}) arrived")
  }
}

// Returns the limits that the victim's machine had, from when it last fitted until it was judged.
fn World.limits_before(self, ouster: Ouster) -> List<Int> {
  pictures = @pictures[..ouster.judged + 1]
  machine = ouster.victim.machine
  pictures[last_fit_of(pictures, machine)..].map(picture => picture.limits[machine])
}

test "an eviction that's blamed on no container names any limit that was taken away" (seed: u64) {
  world = random_world(seed)
  lines = report.overview(world.log.replay()).lines()
  for ouster in world.evictions {
    if ouster.blame() is not none { continue }
    heading = lines.find_where(line => line.contains("Z  {ouster.victim.name} ("))
      else panic("every eviction is reported")
    limits = world.limits_before(ouster)
    highest = limits.max() else panic("a machine has a limit")
    if highest > limits[limits.size - 1] {
      expect lines[heading + 1].ends_with("limit was lowered from {highest} B")
    } else {
      expect not lines[heading + 1].contains("lowered")
    }
  }
}

// This compares two replays, so it holds whatever the rules for blame are.
test "an eviction just after an overload has the cause that one just before its end would" (
  seed: u64,
) {
  world = random_world(seed)
  found = world.log.replay()
  for index, ouster in world.evictions {
    if ouster.minutes_since_over is none { continue }
    end = world.log.events[ouster.judged + 1].minute
    kill = Event { minute: end, action: :kill(ouster.victim.name, :evicted) }
    events = world.log.events[..ouster.judged + 1] + [kill]
    sooner = Timeline { ..world.log, events }.replay().evictions
    expect sooner.last() is some(last) and last.used > last.limit
    expect found.evictions[index].cause == sooner.last()?.cause
  }
}

fn sampled_name(event: Event) -> Text? {
  if event.action is :sample(name, _) { name } else { none }
}

test "samples that were taken together give one report, in any order" (seed: u64) {
  log = random_log(seed)
  var reordered = Timeline { ..log, events: [] }
  for run in log.events.chunks_by(event => (event.minute, event.action is :sample(_, _))) {
    // The sort is stable, so other events keep their order, and so do one container's samples.
    reordered.events.append(run.sorted_by(event => sampled_name(event) else ""))
  }

  expect report.overview(reordered.replay()) == report.overview(log.replay())
}

// Returns, for each eviction, the position of the earlier one that led to it.
fn World.parents(self) -> List<Int?> {
  replacements = List.filled_by(services, service => takeovers(self, service).joins)
  var parents = List<Int?>()
  for index, ouster in @evictions {
    parents.push(@evictions[..index].find_where(earlier => {
      blame = ouster.blame() else return false
      delay = @pictures[blame.overload].minute - @pictures[blame.pod.born].minute
      join = Takeover { dead: earlier.victim.name, taker: blame.pod.name }
      replacements[blame.pod.service].has(join) and (blame.is_arrival or delay <= @log.window)
    }))
  }

  parents
}

fn are_siblings(a: Ouster, b: Ouster) -> Bool {
  a.blame() is some(first)
    and b.blame() is some(second)
    and first.pod.name == second.pod.name
    and first.overload == second.overload
}

// `parent` is a position in the same group.
pub data Link { ouster: Ouster, parent: Int? }

// Returns the evictions that are connected as parents or siblings, in the order of the log.
pub fn World.groups(self) -> List<List<Link>> {
  parents = @parents()
  var groups = List<List<Int>>()
  for index, ouster in @evictions {
    var joined: List<Int> = [index], apart = List<List<Int>>()
    for group in groups {
      if group.any(other => parents[index] == other or are_siblings(ouster, @evictions[other])) {
        joined.extend(group)
      } else {
        apart.push(group)
      }
    }

    groups = apart + [joined.sorted()]
  }

  groups.sorted().map(group => group.map(index => Link {
    ouster: @evictions[index],
    parent: group.find_where(other => parents[index] == other),
  }))
}

test "the groups of evictions, and every link in them, match the model's" (seed: u64) {
  world = random_world(seed)
  found = world.log.replay()
  expected = world.groups()
    .map(group => group.map(link => "{link.ouster.victim.name}<{link.parent else -1}"))
  expect expected == cascades.group_evictions(found).map(group => {
    group.steps.map(step => "{found.container(step.eviction.victim).name}<{step.parent else -1}")
  })
}

pub data Record {
  service: Int,
  overloads: Int,
  by_arrival: Int,
  by_growth: Int,
  machines: List<Text>,
}

// Returns the records of the repeat offenders, worst first.
pub fn World.offenders(self) -> List<Record> {
  var records = List<Record>()
  for service in 0..services {
    blames =
      @evictions.filter_map(ouster => ouster.blame()).filter(blame => blame.pod.service == service)
    records.push(Record {
      service,
      overloads: Set.of(blames.map(blame => blame.overload)).size,
      by_arrival: blames.count(blame => blame.is_arrival),
      by_growth: blames.count(blame => not blame.is_arrival),
      machines: Set.of(blames.map(blame => "m{blame.pod.machine}")).keys(),
    })
  }

  records
    .filter(record => record.overloads >= 2)
    .sorted_by(record => (-record.overloads, -record.by_arrival - record.by_growth))
}

test "the repeat offenders and their order match the model's" (seed: u64) {
  world = random_world(seed)
  found = offenders.repeat_offenders(world.log.replay())
  expect world.offenders() == found.map(offender => Record {
    service: offender.service[1..].to_int() else panic("a service's name ends in its number"),
    overloads: offender.overloads.size,
    by_arrival: offender.evicted_by_arrival,
    by_growth: offender.evicted_by_growth,
    machines: offender.machines(),
  })
}

fn World.blamed_origin(self, blame: Blame) -> Text {
  pod = blame.pod
  age = @pictures[blame.overload].minute - @pictures[pod.born].minute
  is_new = (blame.is_arrival or age <= @log.window) and not is_opening(@pictures, pod.born)
  if not is_new { return "growth of s{pod.service}" }

  joins = takeovers(self, pod.service).joins.keys()
  join = joins.first_where(pair => pair.taker == pod.name) else return "scaling of s{pod.service}"
  match fate_of(@log.events, join.dead) {
    :upgrade => "upgrades of s{pod.service}"
    :crash => "crashes of s{pod.service}"
    else => "early replacements of s{pod.service}"
  }
}

// Returns each eviction's origin, and whether it's a knock-on.
fn World.origins(self) -> List<(Text, Bool)> {
  parents = @parents()
  List.filled_by(@evictions.size, index => {
    var root = index
    while parents[root] is some(parent) { root = parent }
    machine = @evictions[root].victim.machine
    origin: Text = match @evictions[root].why {
      :blamed(blame) => @blamed_origin(blame)
      :limit(_) => "lowered limit on m{machine}"
      :shared(_, _, _, _) => "crowding on m{machine}"
      :unknown => "unknown"
    }

    (origin, root != index)
  })
}

// An eviction, or else one minute below strength.
pub data Loss { origin: Text, service: Int, minute: Int, is_eviction: Bool, is_knock_on: Bool }

pub fn World.losses(self) -> List<Loss> {
  traced = @origins()
  var losses = List<Loss>()
  for index, ouster in @evictions {
    (origin, is_knock_on) = traced[index]
    service = ouster.victim.service
    losses.push(Loss { origin, service, minute: ouster.minute, is_eviction: true, is_knock_on })
  }

  for service in 0..services {
    oldest_waiting = takeovers(self, service).oldest_waiting
    for minute in 0..minutes {
      if not @after(minute).is_short(service) { continue }
      var origin = "scaling of s{service}"
      if oldest_waiting.last_where(((since, _)) => since <= minute) is some((_, some(dead))) {
        origin = match fate_of(@log.events, dead) {
          :upgrade => "upgrades of s{service}"
          :crash => "crashes of s{service}"
          else => traced[
            @evictions.find_where(ouster => ouster.victim.name == dead)
              else panic("{dead} was evicted")
          ].0
        }
      }

      losses.push(Loss { origin, service, minute, is_eviction: false, is_knock_on: false })
    }
  }

  losses
}

// This reads only the two outputs, so it holds whatever the rules for origins are.
test "the origins' rows add up to the report's evictions and time below strength" (seed: u64) {
  found = random_log(seed).replay()
  overview = report.overview(found)
  strengths = overview.cut_text("TIME BELOW STRENGTH\n").1 else panic("the report has that section")
  var evictions = 0, below = 0s
  for row in strengths.lines()[1..=services] {
    [name, total, ..] = row.words().list() else panic("a service has a total")
    own = (overview.count("({name}) evicted from"), duration(total))
    expect sum_of_rows(report.origins(found, found.find_service(name))) == own
    evictions += own.0
    below += own.1
  }

  expect sum_of_rows(report.origins(found, none)) == (evictions, below)
}

fn duration(text: Str) -> Duration { time.parse_duration(text) else panic("{text} is a duration") }

// Adds up the evictions and the time in a table of origins, and checks its last row against them.
fn sum_of_rows(text: Str) -> (Int, Duration) {
  var sum = (0, 0s)
  for line in text.lines()[1..] {
    cells = line.split_text("  ").map(cell => cell.trim()).filter(cell => not cell.is_empty())
    amounts = (cells[1].to_int() else panic("{cells[1]} is a count"), duration(cells[3]))
    if cells[0] == "total" {
      expect amounts == sum
    } else {
      sum = (sum.0 + amounts.0, sum.1 + amounts.1)
    }
  }

  sum
}

test "each eviction's origin matches the model's" (seed: u64) {
  world = random_world(seed)
  found = origins.trace_evictions(world.log.replay())
  expect world.origins() == found.map(traced => (traced.origin.wording(), traced.is_knock_on))
}

test "the random logs have every kind of origin" {
  found = List.filled_by(60, seed => random_world(u64(seed)).origins()).flat_map(list => list)
  kinds = ["upgrades", "crashes", "early", "scaling", "growth", "lowered", "crowding", "unknown"]
  expect kinds.all(kind => found.count(((origin, _)) => origin.starts_with(kind)) >= 5)
}

test "the random logs have every kind of cause, and cascades" {
  var causes = "", cascade_count = 0
  for seed in 0..20 {
    world = random_world(u64(seed))
    causes.add(world.evictions.map(ouster => ouster.text()).join(" "))
    cascade_count += cascades.group_evictions(world.log.replay()).count(group => group.is_cascade())
  }

  kinds = ["arrival", "growth", "limit", "shared", "from start", "unknown"]
  expect kinds.all(kind => causes.count(kind) >= 5)
  expect cascade_count >= 20
}

test "the random logs have arrivals that are blamed though they fitted" {
  worlds = List.filled_by(200, seed => random_world(u64(seed)))
  blames = worlds.flat_map(world => world.evictions.filter_map(ouster => ouster.blame()))
  expect blames.count(blame => blame.is_arrival and blame.pod.born < blame.overload) >= 20
}

test "the random logs have evictions after overloads that were ended in every way" {
  endings = List.filled_by(60, seed => random_world(u64(seed))).flat_map(world => {
    world.evictions
      .filter(ouster => ouster.minutes_since_over is not none)
      .map(ouster => world.log.events[ouster.judged + 1].action)
  })

  expect endings.count(action => action is :limit(_, _)) >= 5
  expect endings.count(action => action is :sample(_, _)) >= 5
  expect endings.count(action => action is :kill(_, :evicted)) >= 5
  expect endings.count(action => action is :kill(_, :crash)) >= 5
}

test "the random logs have early replacements and covers" {
  reports = List.filled_by(60, seed => report.overview(random_log(u64(seed)).replay())).join("")
  kinds = ["placed 20s earlier", "placed 1m0s earlier", "covered by"]
  expect kinds.all(kind => reports.count(kind) >= 5)
}

test "the random logs have names that change the joins, and logs with no names" {
  drawn = List.filled_by(40, seed => random_log(u64(seed)))
  expect drawn.count(log => predecessors(log) != predecessors(log.without_names())) >= 10
  expect drawn.count(log => log == log.without_names()) >= 10
}
