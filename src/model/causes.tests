// The model's evictions, and what it blames for each.
import ./pictures { Picture, Pod, is_opening }
import ./timeline { Timeline }

// `overload` is the position of the first picture in which the machine was over its limit.
pub data Blame { pod: Pod, bytes: Int, is_arrival: Bool, overload: Int }

pub type Why =
  | blamed(Blame)
  | limit(from: Int)
  | shared(arrived: Int, grown: Int, cut_from: Int?, is_from_start: Bool)
  | unknown

// An eviction. `judged` is the position of the picture that `why` is about. `minutes_since_over` is
// set if that's from an overload that had ended.
pub data Ouster {
  victim: Pod,
  minute: Int,
  used: Int,
  limit: Int,
  why: Why,
  judged: Int,
  minutes_since_over: Int?,
}

pub fn Ouster.blame(self) -> Blame? {
  if @why is :blamed(blame) { blame } else { none }
}

// Judges each eviction from the pictures before it.
pub fn evictions_of(log: Timeline, pictures: [Picture]) -> List<Ouster> {
  var evictions = List<Ouster>()
  for index, event in log.events {
    :kill(name, :evicted) = event.action else continue
    evictions.push(judge(log, pictures[..index], name, event.minute))
  }

  evictions
}

fn judge(log: Timeline, pictures: [Picture], name: Str, minute: Int) -> Ouster {
  now = pictures[pictures.size - 1]
  victim = now.pods[now.find(name)]
  last_over = just_ended_overload(pictures, victim, minute, log.minute_length)
  judged = last_over else pictures.size - 1
  Ouster {
    victim,
    minute,
    used: now.used(victim.machine),
    limit: now.limits[victim.machine],
    why: cause(pictures[..judged + 1], victim.machine, log.window, log.minute_length),
    judged,
    minutes_since_over: last_over.map(over => minute - pictures[over + 1].minute),
  }
}

// Returns the position of the last picture in which the victim's machine was over its limit, if the
// victim is in it, and the overload has ended in the last 60 seconds.
fn just_ended_overload(
  pictures: [Picture],
  victim: Pod,
  minute: Int,
  minute_length: Duration,
) -> Int? {
  for index, picture in reverse pictures {
    if picture.excess(victim.machine) <= 0 or is_mid_scrape(pictures, index, victim.machine) {
      continue
    }

    end = try pictures.get(index + 1)
    is_recent = minute_length * (minute - end.minute) <= 60s
    return if is_recent and picture.pods.any(pod => pod.name == victim.name) { index } else { none }
  }

  none
}

// Returns the position of the last picture in which the machine was within its limit.
pub fn last_fit_of(pictures: [Picture], machine: Int) -> Int {
  for index, picture in reverse pictures {
    if picture.excess(machine) <= 0 and not is_mid_scrape(pictures, index, machine) { return index }
  }

  panic("a machine starts empty")
}

// Whether a picture falls between two samples of one minute, so that the machine never was like it.
fn is_mid_scrape(pictures: [Picture], index: Int, machine: Int) -> Bool {
  pictures[..index + 1].last_where(picture => picture.changed_machine == machine) is some(before)
    and pictures[index + 1..].first_where(picture => picture.changed_machine == machine)
      is some(after)
    and before.is_after_sample
    and after.is_after_sample
    and before.minute == after.minute
}

fn cause(pictures: [Picture], machine: Int, window: Int, minute_length: Duration) -> Why {
  now = pictures[pictures.size - 1]
  excess = now.excess(machine)
  if excess <= 0 { return :unknown }

  last_fit = last_fit_of(pictures, machine)
  overload = last_fit + 1
  tenants = now.pods.filter(pod => pod.machine == machine)
  arrivals = tenants.filter(pod => pod.born > last_fit and not is_opening(pictures, pod.born))
  if arrivals.first_where(pod => pod.memory >= excess) is some(pod) {
    return :blamed(Blame { pod, bytes: pod.memory, is_arrival: true, overload })
  }

  old_limit = pictures[last_fit..].map(picture => picture.limits[machine]).max()
    else panic("there's a last picture")
  if now.used(machine) <= old_limit { return :limit(old_limit) }

  start = pictures[overload].minute - window
  top = tenants.max_by(pod => (growth(pictures, pod, start), pod.born))
    else panic("an overloaded machine has a tenant")
  bytes = growth(pictures, top, start)
  recent = tenants.filter(pod => {
    age = minute_length * (pictures[overload].minute - pictures[pod.born].minute)
    age <= 5m and not is_opening(pictures, pod.born)
  })

  if recent.max_by(pod => (pod.memory, pod.born)) is some(pod)
      and pod.memory >= excess
      and pod.memory > 4 * bytes {
    return :blamed(Blame { pod, bytes: pod.memory, is_arrival: true, overload })
  }

  if bytes >= excess {
    return :blamed(Blame { pod: top, bytes, is_arrival: false, overload })
  }

  arrived = arrivals.sum(pod => min(pod.memory, pod.placed_with))
  grown = arrivals.sum(pod => max(pod.memory - pod.placed_with, 0))
    + tenants.filter(pod => not arrivals.has(pod)).sum(pod => growth(pictures, pod, start))
  cut_from = if old_limit == now.limits[machine] { none } else { old_limit }
  :shared(arrived, grown, cut_from, is_opening(pictures, overload))
}

fn growth(pictures: [Picture], pod: Pod, start: Int) -> Int {
  var lowest = pod.memory
  for index, picture in pictures {
    if pictures.get(index + 1) is some(next) and next.minute < start { continue }
    for past in picture.pods {
      if past.name == pod.name { lowest = min(lowest, past.memory) }
    }
  }

  pod.memory - lowest
}
