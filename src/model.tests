// A slow model of the rules, which keeps a full picture of the cluster after every event. It calls
// none of the program's code.
import ./model/pictures { Picture, Pod, is_opening, pictures_of }
import ./model/timeline { Fate, Timeline, fate_of, minutes, placement_of, services }

// `overload` is the position of the first picture in which the machine was over its limit.
pub data Blame { pod: Pod, bytes: Int, is_arrival: Bool, overload: Int }

pub type Why =
  | blamed(Blame)
  | limit(from: Int)
  | shared(arrived: Int, grown: Int, cut_from: Int?, is_from_start: Bool)
  | unknown

// `judged` is the position of the picture that `why` is about. `minutes_since_over` is set if
// that's from an overload that had ended.
pub data Ouster {
  victim: Pod,
  minute: Int,
  used: Int,
  limit: Int,
  why: Why,
  judged: Int,
  minutes_since_over: Int?,
}

pub data World { log: Timeline, pictures: List<Picture>, evictions: List<Ouster> }

pub fn Ouster.blame(self) -> Blame? {
  if @why is :blamed(blame) { blame } else { none }
}

// Returns the picture after all of that minute's events.
pub fn World.after(self, minute: Int) -> read Picture {
  @pictures.last_where(picture => picture.minute == minute) else panic("every minute has an event")
}

pub fn World.new(log: Timeline) -> World {
  pictures = pictures_of(log)
  World { log, pictures, evictions: evictions_of(log, pictures) }
}

// Judges each eviction from the pictures before it.
fn evictions_of(log: Timeline, pictures: [Picture]) -> List<Ouster> {
  var evictions = List<Ouster>()
  for index, event in log.events {
    :kill(name, :evicted) = event.action else continue
    evictions.push(judge(log, pictures[..index], name, event.minute))
  }

  evictions
}

fn judge(log: Timeline, pictures: [Picture], name: Str, minute: Int) -> Ouster {
  now = pictures[pictures.size - 1]
  victim = now.pods[now.find(name)]
  last_over = just_ended_overload(pictures, victim, minute, log.minute_length)
  judged = last_over else pictures.size - 1
  Ouster {
    victim,
    minute,
    used: now.used(victim.machine),
    limit: now.limits[victim.machine],
    why: cause(pictures[..judged + 1], victim.machine, log.window, log.minute_length),
    judged,
    minutes_since_over: last_over.map(over => minute - pictures[over + 1].minute),
  }
}

// Returns the position of the last picture in which the victim's machine was over its limit, if the
// victim is in it, and the overload has ended in the last 60 seconds.
fn just_ended_overload(
  pictures: [Picture],
  victim: Pod,
  minute: Int,
  minute_length: Duration,
) -> Int? {
  for index, picture in reverse pictures {
    if picture.excess(victim.machine) <= 0 or is_mid_scrape(pictures, index, victim.machine) {
      continue
    }

    end = try pictures.get(index + 1)
    is_recent = minute_length * (minute - end.minute) <= 60s
    return if is_recent and picture.pods.any(pod => pod.name == victim.name) { index } else { none }
  }

  none
}

// Returns the position of the last picture in which the machine was within its limit.
pub fn last_fit_of(pictures: [Picture], machine: Int) -> Int {
  for index, picture in reverse pictures {
    if picture.excess(machine) <= 0 and not is_mid_scrape(pictures, index, machine) { return index }
  }

  panic("a machine starts empty")
}

// Whether a picture falls between two samples of one minute, so that the machine never was like it.
fn is_mid_scrape(pictures: [Picture], index: Int, machine: Int) -> Bool {
  pictures[..index + 1].last_where(picture => picture.changed_machine == machine) is some(before)
    and pictures[index + 1..].first_where(picture => picture.changed_machine == machine)
      is some(after)
    and before.is_after_sample
    and after.is_after_sample
    and before.minute == after.minute
}

fn cause(pictures: [Picture], machine: Int, window: Int, minute_length: Duration) -> Why {
  now = pictures[pictures.size - 1]
  excess = now.excess(machine)
  if excess <= 0 { return :unknown }

  last_fit = last_fit_of(pictures, machine)
  overload = last_fit + 1
  tenants = now.pods.filter(pod => pod.machine == machine)
  arrivals = tenants.filter(pod => pod.born > last_fit and not is_opening(pictures, pod.born))
  if arrivals.first_where(pod => pod.memory >= excess) is some(pod) {
    return :blamed(Blame { pod, bytes: pod.memory, is_arrival: true, overload })
  }

  old_limit = pictures[last_fit..].map(picture => picture.limits[machine]).max()
    else panic("there's a last picture")
  if now.used(machine) <= old_limit { return :limit(old_limit) }

  start = pictures[overload].minute - window
  top = tenants.max_by(pod => (growth(pictures, pod, start), pod.born))
    else panic("an overloaded machine has a tenant")
  bytes = growth(pictures, top, start)
  recent = tenants.filter(pod => {
    age = minute_length * (pictures[overload].minute - pictures[pod.born].minute)
    age <= 5m and not is_opening(pictures, pod.born)
  })

  if recent.max_by(pod => (pod.memory, pod.born)) is some(pod)
      and pod.memory >= excess
      and pod.memory > 4 * bytes {
    return :blamed(Blame { pod, bytes: pod.memory, is_arrival: true, overload })
  }

  if bytes >= excess {
    return :blamed(Blame { pod: top, bytes, is_arrival: false, overload })
  }

  arrived = arrivals.sum(pod => min(pod.memory, pod.placed_with))
  grown = arrivals.sum(pod => max(pod.memory - pod.placed_with, 0))
    + tenants.filter(pod => not arrivals.has(pod)).sum(pod => growth(pictures, pod, start))
  cut_from = if old_limit == now.limits[machine] { none } else { old_limit }
  :shared(arrived, grown, cut_from, is_opening(pictures, overload))
}

fn growth(pictures: [Picture], pod: Pod, start: Int) -> Int {
  var lowest = pod.memory
  for index, picture in pictures {
    if pictures.get(index + 1) is some(next) and next.minute < start { continue }
    for past in picture.pods {
      if past.name == pod.name { lowest = min(lowest, past.memory) }
    }
  }

  pod.memory - lowest
}

pub data Takeover { dead: Text, taker: Text }

// A cover is a spare that took a place without counting as a replacement.
pub data Takeovers {
  joins: Set<Takeover> = Set(),
  covers: Set<Takeover> = Set(),
  oldest_waiting: List<(Int, Text?)> = [],  // The minute, and the oldest vacancy after each event.
}

// Returns each container of the service whose name counts, with the placement that named it.
pub fn names_that_count(log: Timeline, service: Int) -> Map<Text, Text> {
  var namers = Map<Text, Text>()
  for index, event in log.events {
    :place(namer) = event.action else continue
    named = namer.replaces else continue
    earlier = log.events[..index]
    if namer.service == service
        and placement_of(earlier, named)?.service == service
        and fate_of(earlier, named) != :scale_down
        and not namers.has(named) {
      namers[named] = namer.name
    }
  }

  namers
}

// Whether the log has the container evicted, upgraded or crashed.
pub fn is_lost(log: Timeline, name: Str) -> Bool {
  fate_of(log.events, name) is some(fate) and fate != :scale_down
}

pub fn takeovers(world: World, service: Int) -> Takeovers {
  var found = Takeovers {}, waiting = List<Text>(), spares = List<Pod>()
  namers = names_that_count(world.log, service)
  for named, namer in namers {
    if is_lost(world.log, named) { _ = found.joins.add(Takeover { dead: named, taker: namer }) }
  }

  for index, now in world.pictures {
    surplus = now.pods.count(pod => pod.service == service) - now.wanted[service]
    action = world.log.events[index].action
    if action is :place(placed) and placed.service == service {
      if placed.replaces is some(named) and namers.get(named) == placed.name {
        waiting.retain(name => name != named)
      } else if not waiting.is_empty() {
        oldest = waiting.remove(0)
        if not namers.has(oldest) {
          _ = found.joins.add(Takeover { dead: oldest, taker: placed.name })
        }
      }

      if surplus > 0 { spares.push(now.pods[now.pods.size - 1]) }
    } else if action is :kill(dead, fate)
        and placement_of(world.log.events, dead)?.service == service {
      if spares.any(pod => pod.name == dead) {
        spares.retain(pod => pod.name != dead)
      } else if not spares.is_empty() {
        spare = spares.remove(0)
        is_free = not namers.has(dead) and not namers.values().has(spare.name)
        edit kind = if is_free and is_timely(world, spare, now, fate) {
          found.joins
        } else {
          found.covers
        }

        _ = kind.add(Takeover { dead, taker: spare.name })
      } else if fate != :scale_down {
        waiting.push(dead)
      }
    }

    waiting.truncate(max(-surplus, 0))
    spares = copy spares.last_items(max(surplus, 0))
    found.oldest_waiting.push((now.minute, waiting.first()))
  }

  found
}

// Whether a spare was placed at a time to replace the container whose kill led to the picture
// `now`.
fn is_timely(world: World, spare: Pod, now: Picture, fate: Fate) -> Bool {
  lead = world.log.minute_length * (now.minute - world.pictures[spare.born].minute)
  is_early_replacement = fate is :evicted
    and lead <= 60s
    and now.changed_machine != spare.machine
    and not is_opening(world.pictures, spare.born)
  fate != :scale_down and (fate is :upgrade or lead == 0s or is_early_replacement)
}

// Returns, for each eviction, the position of the earlier one that led to it.
fn World.parents(self) -> List<Int?> {
  replacements = List.filled_by(services, service => takeovers(self, service).joins)
  var parents = List<Int?>()
  for index, ouster in @evictions {
    parents.push(@evictions[..index].find_where(earlier => {
      blame = ouster.blame() else return false
      delay = @pictures[blame.overload].minute - @pictures[blame.pod.born].minute
      join = Takeover { dead: earlier.victim.name, taker: blame.pod.name }
      replacements[blame.pod.service].has(join) and (blame.is_arrival or delay <= @log.window)
    }))
  }

  parents
}

fn are_siblings(a: Ouster, b: Ouster) -> Bool {
  a.blame() is some(first)
    and b.blame() is some(second)
    and first.pod.name == second.pod.name
    and first.overload == second.overload
}

// `parent` is a position in the same group.
pub data Link { ouster: Ouster, parent: Int? }

// Returns the evictions that are connected as parents or siblings, in the order of the log.
pub fn World.groups(self) -> List<List<Link>> {
  parents = @parents()
  var groups = List<List<Int>>()
  for index, ouster in @evictions {
    var joined: List<Int> = [index], apart = List<List<Int>>()
    for group in groups {
      if group.any(other => parents[index] == other or are_siblings(ouster, @evictions[other])) {
        joined.extend(group)
      } else {
        apart.push(group)
      }
    }

    groups = apart + [joined.sorted()]
  }

  groups.sorted().map(group => group.map(index => Link {
    ouster: @evictions[index],
    parent: group.find_where(other => parents[index] == other),
  }))
}

pub data Record {
  service: Int,
  overloads: Int,
  by_arrival: Int,
  by_growth: Int,
  machines: List<Text>,
}

// Returns the records of the repeat offenders, worst first.
pub fn World.offenders(self) -> List<Record> {
  var records = List<Record>()
  for service in 0..services {
    blames =
      @evictions.filter_map(ouster => ouster.blame()).filter(blame => blame.pod.service == service)
    records.push(Record {
      service,
      overloads: Set.of(blames.map(blame => blame.overload)).size,
      by_arrival: blames.count(blame => blame.is_arrival),
      by_growth: blames.count(blame => not blame.is_arrival),
      machines: Set.of(blames.map(blame => "m{blame.pod.machine}")).keys(),
    })
  }

  records
    .filter(record => record.overloads >= 2)
    .sorted_by(record => (-record.overloads, -record.by_arrival - record.by_growth))
}

fn World.blamed_origin(self, blame: Blame) -> Text {
  pod = blame.pod
  age = @pictures[blame.overload].minute - @pictures[pod.born].minute
  is_new = (blame.is_arrival or age <= @log.window) and not is_opening(@pictures, pod.born)
  if not is_new { return "growth of s{pod.service}" }

  joins = takeovers(self, pod.service).joins.keys()
  join = joins.first_where(pair => pair.taker == pod.name) else return "scaling of s{pod.service}"
  match fate_of(@log.events, join.dead) {
    :upgrade => "upgrades of s{pod.service}"
    :crash => "crashes of s{pod.service}"
    else => "early replacements of s{pod.service}"
  }
}

// Returns each eviction's origin, and whether it's a knock-on.
pub fn World.origins(self) -> List<(Text, Bool)> {
  parents = @parents()
  List.filled_by(@evictions.size, index => {
    var root = index
    while parents[root] is some(parent) { root = parent }
    machine = @evictions[root].victim.machine
    origin: Text = match @evictions[root].why {
      :blamed(blame) => @blamed_origin(blame)
      :limit(_) => "lowered limit on m{machine}"
      :shared(_, _, _, _) => "crowding on m{machine}"
      :unknown => "unknown"
    }

    (origin, root != index)
  })
}

// An eviction, or else one minute below strength.
pub data Loss { origin: Text, service: Int, minute: Int, is_eviction: Bool, is_knock_on: Bool }

pub fn World.losses(self) -> List<Loss> {
  traced = @origins()
  var losses = List<Loss>()
  for index, ouster in @evictions {
    (origin, is_knock_on) = traced[index]
    service = ouster.victim.service
    losses.push(Loss { origin, service, minute: ouster.minute, is_eviction: true, is_knock_on })
  }

  for service in 0..services {
    oldest_waiting = takeovers(self, service).oldest_waiting
    for minute in 0..minutes {
      if not @after(minute).is_short(service) { continue }
      var origin = "scaling of s{service}"
      if oldest_waiting.last_where(((since, _)) => since <= minute) is some((_, some(dead))) {
        origin = match fate_of(@log.events, dead) {
          :upgrade => "upgrades of s{service}"
          :crash => "crashes of s{service}"
          else => traced[
            @evictions.find_where(ouster => ouster.victim.name == dead)
              else panic("{dead} was evicted")
          ].0
        }
      }

      losses.push(Loss { origin, service, minute, is_eviction: false, is_knock_on: false })
    }
  }

  losses
}
