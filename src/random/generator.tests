// Draws small, busy logs that neither contradict themselves nor use a name twice.
import random
import ../model/pictures { Picture }
import ../model/timeline { Action, Event, Fate, Placement, Timeline, machines, minutes, services }
import ../model/world { World }

// The choices for how long one of the model's minutes lasts in the log.
const minute_lengths = [20s, 1m, 10m]

// The choices for --window, in the model's minutes.
const windows = [0, 1, 3, 6, 12, minutes]

// A log that's being drawn.
type Draft {
  log: Timeline,
  is_steady: Bool,  // Whether memory changes only a little from one sample to the next.
  minute: Int = 0,
  now: Picture = Picture {},
}

pub fn random_log(seed: u64) -> Timeline {
  var rng = random.new(seed)
  window = windows[rng.below(windows.size)]
  minute_length = minute_lengths[rng.below(minute_lengths.size)]
  var draft = Draft { log: Timeline { minute_length, window }, is_steady: rng.below(3) == 0 }
  for machine in 0..machines { draft.add(:limit(machine, 12)) }
  for service in 0..services { draft.add(:scale(service, 2)) }

  // Some logs are spread out, and in others a great deal happens within one instant.
  most_at_once = [4, 4, 12][rng.below(3)]

  // The first placement may come after the first line, and some logs begin in mid-incident.
  first_busy_minute = rng.below(2)
  extra_at_first = [0, 12][rng.below(2)]
  for minute in 0..=minutes {
    draft.minute = minute
    draft.draw_settings(edit rng)
    if minute < first_busy_minute { continue }

    count = rng.below(most_at_once + 1)
      + if minute == first_busy_minute { extra_at_first } else { 0 }
    for _ in 0..count { draft.draw_event(edit rng) }
  }

  if rng.below(2) == 0 { name_predecessors(edit draft.log, edit rng) }
  draft.log
}

// A random log, with what the model makes of it.
pub fn random_world(seed: u64) -> World { World(random_log(seed)) }

fn Draft.add(edit self, action: Action) {
  event = Event { minute: @minute, action }
  @now.apply(event, @log.events.size)
  @log.events.push(event)
}

// There's always a `scale`, even if it changes nothing, so that every minute has an event.
fn Draft.draw_settings(edit self, edit rng: random.Rng) {
  if rng.below(4) == 0 {
    machine = rng.below(machines)
    @add(:limit(machine, 6 + rng.below(10)))
  }

  service = rng.below(services)
  @add(:scale(service, if rng.below(6) == 0 { rng.below(6) } else { @now.wanted[service] }))
}

// Any event may happen at any time, but half of them are pointed, since that's how cascades come
// about.
fn Draft.draw_event(edit self, edit rng: random.Rng) {
  is_pointed = rng.below(2) == 0
  if rng.below(11) >= @now.pods.size { return @draw_placement(is_pointed, edit rng) }

  chosen = rng.below(@now.pods.size)
  if rng.below(2) == 0 {
    @draw_samples(chosen, is_pointed, edit rng)
  } else {
    @draw_kill(chosen, is_pointed, edit rng)
  }
}

// A pointed placement is of a service that's short, if any is.
fn Draft.draw_placement(edit self, is_pointed: Bool, edit rng: random.Rng) {
  var service = rng.below(services)
  for other in 0..services {
    if is_pointed and not @now.is_short(service) { service = other }
  }

  machine = rng.below(machines)
  memory = rng.below(9)
  @add(:place(Placement { name: "s{service}-{@log.events.size}", service, machine, memory }))
}

// Pointed samples cover the chosen container's whole machine.
fn Draft.draw_samples(edit self, chosen: Int, is_pointed: Bool, edit rng: random.Rng) {
  first = @now.pods[chosen]
  sampled = @now.pods.filter(pod => pod == first or (is_pointed and pod.machine == first.machine))
  for pod in sampled {
    memory = if @is_steady { max(pod.memory + rng.below(3) - 1, 0) } else { rng.below(9) }
    @add(:sample(pod.name, memory))
  }
}

// A pointed kill is on a machine that's over its limit, if any is.
fn Draft.draw_kill(edit self, chosen: Int, is_pointed: Bool, edit rng: random.Rng) {
  victim = @now.pods.find_where(pod => is_pointed and @now.excess(pod.machine) > 0) else chosen
  fate = [Fate.evicted, :evicted, :evicted, :upgrade, :scale_down, :crash][rng.below(6)]
  @add(:kill(@now.pods[victim].name, fate))
}

// Has most placements name a predecessor. That's often one of the service's latest dead or its
// latest placed, but may be any container in the log, even one that's placed later.
pub fn name_predecessors(edit log: Timeline, edit rng: random.Rng) {
  everyone = log.events.filter_map(event => event.placement())
  var placed = List<Placement>(), dead = List<Placement>()
  for edit event in log.events {
    if event.action is :kill(name, _) { dead.append(placed.filter(pod => pod.name == name)) }
    if edit event.action is :place(placement) {
      if rng.below(4) != 0 {
        own = (if rng.below(3) == 0 { placed[..] } else { dead[..] }).filter(
          other => other.service == placement.service
        )
        choices = if rng.below(3) == 0 { everyone[..] } else { own.last_items(3) }
        placement.replaces = rng.choice(choices)?.name else "nobody"
      }

      placed.push(placement)
    }
  }
}
