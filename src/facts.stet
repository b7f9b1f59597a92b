// What a log says, worked out in the plainest way. The claims in cluster.stet compare a replay with
// this, so it mustn't share any of the replay's logic. None of it is built.
part proofs/facts

import ./events { Entry, Event, Kill }

// A container that has been placed and not yet killed, with its latest memory.
pub data Live { service: Text, machine: Text, placed_at: Moment, memory: Int }

// A machine that was over its limit, and how things stood just before it changed at `until`.
pub spec data Strain { until: Moment, running: SpecMap<Text, Live>, limit: Int }

// A kill whose reason is `evicted`, and how things stood just before it.
pub spec data Evicted {
  kill: Kill,
  running: SpecMap<Text, Live>,
  limits: SpecMap<Text, Int>,
  opened_at: Moment?,
  strain: Strain?,  // The last of the victim's machine, counting the kill as a change.
}

pub spec data Facts {
  running: SpecMap<Text, Live>,
  limits: SpecMap<Text, Int>,
  wanted: SpecMap<Text, Int>,
  strains: SpecMap<Text, Strain>,     // Each machine's last.
  sampled_at: SpecMap<Text, Moment>,  // For the machines whose latest change is a sample.
  evicted: List<Evicted>,
  opened_at: Moment?,  // The time of the first placement.
}

pub spec fn no_facts() -> Facts {
  Facts {
    running: SpecMap<Text, Live>(),
    limits: SpecMap<Text, Int>(),
    wanted: SpecMap<Text, Int>(),
    strains: SpecMap<Text, Strain>(),
    sampled_at: SpecMap<Text, Moment>(),
    evicted: [],
    opened_at: none,
  }
}

pub spec fn facts_of(log: [Entry]) -> Facts {
  last = log.last() else return no_facts()
  facts_of(log[..log.size - 1]).after(last.event)
}

pub spec fn Facts.after(self, event: Event) -> Facts {
  match event {
    :limit(limit) => {
      limits = @limits.with_entry(limit.machine, limit.memory.bytes)
      Facts { ..@changing(limit.machine, limit.at), limits }
    }
    :scale(scale) => Facts { ..self, wanted: @wanted.with_entry(scale.service, scale.replicas) }
    :place(place) => {
      live = Live {
        service: place.service,
        machine: place.machine,
        placed_at: place.at,
        memory: place.memory.bytes,
      }

      opened_at = @opened_at else place.at
      running = @running.with_entry(place.container, live)
      Facts { ..@changing(place.machine, place.at), running, opened_at }
    }
    :sample(sample) => {
      before = @running.get(sample.container) else return self
      live = Live { ..before, memory: sample.memory.bytes }

      // One instant's samples count as one change.
      is_same_change = @sampled_at.get(live.machine) == sample.at
      Facts {
        ..self,
        running: @running.with_entry(sample.container, live),
        strains: if is_same_change { @strains } else { @changing(live.machine, sample.at).strains },
        sampled_at: @sampled_at.with_entry(live.machine, sample.at),
      }
    }
    :kill(kill) => {
      victim = @running.get(kill.container) else return self
      changed = @changing(victim.machine, kill.at)
      evicted = if kill.reason is :evicted {
        strain = changed.strains.get(victim.machine)
        @evicted
          + [Evicted { kill, running: @running, limits: @limits, opened_at: @opened_at, strain }]
      } else {
        @evicted
      }

      Facts { ..changed, running: @running.without(kill.container), evicted }
    }
  }
}

// Notes that a machine is about to change.
pub spec fn Facts.changing(self, machine: Text, at: Moment) -> Facts {
  strains = if @limits.get(machine) is some(limit) and memory_on(@running, machine) > limit {
    @strains.with_entry(machine, Strain { until: at, running: @running, limit })
  } else {
    @strains
  }

  Facts { ..self, strains, sampled_at: @sampled_at.without(machine) }
}

// Whether the event can't come next, or would give a machine more memory than can be counted.
pub spec fn Facts.rules_out(self, event: Event) -> Bool {
  match event {
    :limit(_) | :scale(_) => false
    :place(place) => @running.has(place.container)
      or not @wanted.has(place.service)
      or not @limits.has(place.machine)
      or memory_on(@running, place.machine) + place.memory.bytes > Int.max_value()
    :sample(sample) => @running.get(sample.container) is some(live)
      and memory_on(@running, live.machine) - live.memory + sample.memory.bytes > Int.max_value()
    :kill(kill) => not @running.has(kill.container)
  }
}

pub spec fn is_consistent(log: [Entry]) -> Bool {
  every at, entry in log { not facts_of(log[..at]).rules_out(entry.event) }
}

pub spec fn copies_of(running: SpecMap<Text, Live>, service: Str) -> Int {
  running.entry_list().count(entry => entry.value.service == service)
}

pub spec fn Facts.is_short(self, service: Text) -> Bool {
  copies_of(@running, service) < (@wanted.get(service) else 0)
}

// Adds up the gaps between events in which the service ran fewer containers than it wanted.
pub spec fn micros_short(log: [Entry], service: Text) -> Int {
  claim facts_of(log).wanted.has(service) or result == 0

  if log.size < 2 { return 0 }
  before = log[..log.size - 1]
  gap = log[log.size - 1].event.at().micros() - log[log.size - 2].event.at().micros()
  micros_short(before, service) + if facts_of(before).is_short(service) { gap } else { 0 }
}

// Adds up the latest memory of the containers that are running on a machine.
pub spec fn memory_on(running: SpecMap<Text, Live>, machine: Str) -> Int {
  running.entry_list().sum(entry => share(entry.value, machine))
}

pub spec fn share(live: Live?, machine: Str) -> Int {
  if live is some(tenant) and tenant.machine == machine { tenant.memory } else { 0 }
}
