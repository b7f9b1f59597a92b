// Replays a log, to rebuild every service and machine.
import ./blame { Cause, Culprit }
import ./events { BadLine, Entry, Event, Kill, Limit, Place, Sample, Scale, Source }
import ./facts {
  Evicted, Facts, Live, Strain, copies_of, facts_of, is_consistent, memory_on, micros_short,
  no_facts,
}
import ./flashback { Flashback }
import ./machine { Machine, TooMuchMemory }
import ./service { Container, ContainerId, Death, Service }

data Running { id: ContainerId, machine: Size }

// `used` and `limit` are the machine's, just before the eviction.
pub data Eviction {
  at: Moment,
  victim: ContainerId,
  used: Int,
  limit: Int,
  cause: Cause,
  overload_ended: Moment?,  // Set only if the cause is from an overload that had already ended.
}

pub type Cluster {
  pub readonly window: Duration,              // How far back growth is measured.
  pub readonly end: Moment = Moment.epoch(),  // The time of the last event, if there is one.
  pub readonly services: List<Service> = [],
  pub readonly machines: List<Machine> = [],
  pub readonly evictions: List<Eviction> = [],
  // Metrics often lag a kill, so a sample with no running container doesn't spoil a log.
  pub readonly stray_samples: List<Source> = [],
  // The time of the earliest placement. All in that instant are the log's opening placements.
  pub readonly opened_at: Moment? = none,
  service_by_name: Map<Text, Size> = Map(),
  machine_by_name: Map<Text, Size> = Map(),
  running_by_name: Map<Text, Running> = Map(),
  // The last container that was placed under each name that some `replaces` gives. Other names are
  // left out, so that a log without the field doesn't pay to remember its dead.
  latest_by_name: Map<Text, ContainerId?>,
  facts: ProofOnly<Facts> = proof_only(no_facts()),  // What the log has said so far.
}
  // The services are the log's, and want and run as many containers as it says.
  claim every name, index in @service_by_name {
    index < @services.size and @services[index].name == name
  }
  claim every name: Text { @service_by_name.has(name) == @facts.wanted.has(name) }
  claim every index, service in @services { @service_by_name.get(service.name) == index }
  claim every service in @services { @facts.wanted.get(service.name) == service.wanted }
  claim every service in @services { service.running == copies_of(@facts.running, service.name) }
  // The running containers are the log's.
  claim every name: Text { @running_by_name.has(name) == @facts.running.has(name) }
  claim every name, running in @running_by_name {
    is_live(@services, running.id, name, @facts.running)
      and container_in(@services, running.id).death is none
  }
  // A name that `replaces` gives leads only to a container that has it.
  claim every name, latest in @latest_by_name {
    if latest is some(id) {
      is_known(@services, id) and container_in(@services, id).name == name
    }
  }
  // The machines are the log's, with its latest limits.
  claim every name: Text { @machine_by_name.has(name) == @facts.limits.has(name) }
  claim every name, index in @machine_by_name {
    index < @machines.size and @machines[index].name == name
  }
  claim every index, machine in @machines { @machine_by_name.get(machine.name) == index }
  claim every machine in @machines { @facts.limits.get(machine.name) == machine.limit }
  // Every running container is a tenant of its machine, with its latest memory.
  claim every name, running in @running_by_name {
    running.machine < @machines.size
      and @facts.running.get(name) is some(live)
      and @machines[running.machine].name == live.machine
      and @machines[running.machine].tenants.get(running.id)?.memory == live.memory
  }
  // And a machine has no other tenants.
  claim every index, machine in @machines {
    every id, _ in machine.tenants {
      is_known(@services, id)
        and @running_by_name.get(container_in(@services, id).name) == Running { id, machine: index }
    }
  }
  claim every machine in @machines { machine.used == memory_on(@facts.running, machine.name) }
  // The log opens at its first placement, and each tenant has the time of its own.
  claim @opened_at == @facts.opened_at and (@opened_at is not none or @running_by_name.is_empty())
  claim every name, running in @running_by_name {
    @machines.get(running.machine) is some(machine)
      and machine.tenants.get(running.id)?.placed_at == @facts.running.get(name)?.placed_at
  }
  // What a machine remembers of its last overload is what the log says.
  claim every machine in @machines { machine.sampled_at() == @facts.sampled_at.get(machine.name) }
  claim every machine in @machines { remembers_strain(@services, machine, @facts) }
  claim every machine in @machines { machine.excuses_opening(@opened_at) }
  // The evictions are the log's, and each one's victim died of it.
  claim @evictions.size == @facts.evicted.size
  claim every index, eviction in @evictions {
    has_victim(@services, eviction, @facts.evicted[index])
  }
  claim every index, eviction in @evictions { has_load(eviction, @facts.evicted[index]) }
  // Nobody is evicted twice.
  claim every index, eviction in @evictions {
    every earlier in 0..index { @evictions[earlier].victim != eviction.victim }
  }
  // A cause is about the last moment that the machine was over its limit, at most 60 seconds
  // before. There always is one if it's still over.
  claim every index, eviction in @evictions { is_timely(eviction, @facts.evicted[index]) }
  // An arrival is blamed only if the machine would then have been within its limit without it.
  claim every index, eviction in @evictions {
    if eviction.cause is :arrival(culprit) {
      would_fit_without(@services, culprit, @facts.evicted[index])
    }
  }
  // A container from the log's opening placements is never blamed for arriving.
  claim every index, eviction in @evictions {
    if eviction.cause is :arrival(culprit) {
      came_after_opening(@services, culprit.id, @facts.evicted[index])
    }
  }

data Contradiction { problem: Text }

pub fn replay(entries: [Entry], window: Duration) -> Cluster {
  proved require events.is_in_order(entries)

  claim if succeeds {
    result.evictions.size == entries.count(entry => is_eviction(entry.event))
  }

  // With the claims on Cluster, this ties the result to the log.
  claim if succeeds {
    identical(result.facts, facts_of(entries)) and result.window == window
  }

  // A log is refused only if it contradicts itself, and then at the first event that does.
  claim succeeds == is_consistent(entries)
  claim if fails BadLine(bad) {
    any at, entry in entries {
      bad.source == entry.source
        and facts_of(entries[..at]).rules_out(entry.event)
        and is_consistent(entries[..at])
    }
  }

  // A service's time below strength is the time that it ran fewer containers than it wanted.
  claim if succeeds { result.has_shortages_of(entries) }

  var cluster = Cluster { window, latest_by_name: names_replaced(entries) }
  for at, entry in entries {
    invariant identical(cluster.facts, facts_of(entries[..at]))
    invariant is_consistent(entries[..at])
    invariant cluster.has_shortages_of(entries[..at])

    cluster.apply(entry.event, entry.source) catch e {
      problem: Text = match e {
        Contradiction(contradiction) => contradiction.problem
        TooMuchMemory(_) => "the machine's tenants add up to more memory than can be counted"
      }

      fail BadLine { source: entry.source, problem }
    }
  }

  cluster
}

fn names_replaced(entries: [Entry]) -> Map<Text, ContainerId?> {
  claim every _, latest in result { latest is none }

  var names = Map<Text, ContainerId?>()
  for entry in entries {
    if entry.event is :place(place) and place.replaces is some(name) { names[name.value] = none }
  }

  names
}

pub fn Cluster.container(self, id: ContainerId) -> read Container {
  @services[id.service].containers[id.index]
}

// Returns the position of the service with this name, if a `scale` has named it.
pub fn Cluster.find_service(self, name: Str) -> Size? {
  claim result == @services.find_where(service => service.name == name)

  @service_by_name.get(name)
}

fn Cluster.apply(edit self, event: Event, source: Source) {
  // Upgrades and scaling down never count as evictions, and nor does any other kind of event.
  claim if not is_eviction(event) { @evictions == old @evictions }
  claim if succeeds and is_eviction(event) { @evictions.size == old @evictions.size + 1 }
  claim if succeeds { identical(@facts, (old @facts).after(event)) }
  claim fails == (old @facts).rules_out(event)
  claim @end == event.at()
  claim if succeeds { keeps_shortages(@services, old @services, event.at()) }

  @end = event.at()
  match event {
    :limit(limit) => @set_limit(limit)
    :scale(scale) => @scale(scale)
    :place(place) => @place(place)
    :sample(sample) => @sample(sample, source)
    :kill(kill) => @kill(kill)
  }
}

fn Cluster.set_limit(edit self, limit: Limit) {
  claim identical(@facts, (old @facts).after(:limit(limit)))

  index = @machine_by_name.get_or_insert(limit.machine, @machines.size)
  if index == @machines.size {
    prove every name, live in @facts.running {
      @running_by_name.has(name) and live.machine != limit.machine
    }

    prove memory_on(@facts.running, limit.machine) == 0
    @machines.push(Machine(limit.machine, limit.memory.bytes, @window))
  }

  @machines[index].set_limit(limit.memory.bytes, limit.at)
  @facts = proof_only(@facts.after(:limit(limit)))
}

fn Cluster.scale(edit self, scale: Scale) {
  claim identical(@facts, (old @facts).after(:scale(scale)))
  claim keeps_shortages(@services, old @services, scale.at)

  index = @service_by_name.get_or_insert(scale.service, @services.size)
  if index == @services.size { @services.push(Service(scale.service)) }
  @services[index].scale(scale.replicas, scale.at)
  @facts = proof_only(@facts.after(:scale(scale)))
}

fn Cluster.place(edit self, place: Place) {
  claim fails == (old @facts).rules_out(:place(place))
  claim if succeeds { identical(@facts, (old @facts).after(:place(place))) }
  claim if succeeds { keeps_shortages(@services, old @services, place.at) }

  // A container joins the service that the log names, which is the only one that it can link to.
  claim if succeeds {
    @running_by_name.get(place.container) is some(running)
      and @services[running.id.service].name == place.service
      and @container(running.id).name == place.container
      and @container(running.id).placed_at == place.at
  }

  if @running_by_name.has(place.container) {
    fail Contradiction { problem: "container {place.container} is already running" }
  }

  service = @service_by_name.get(place.service)
    else fail Contradiction { problem: "service {place.service} has had no scale event yet" }
  machine = @machine_by_name.get(place.machine)
    else fail Contradiction { problem: "machine {place.machine} has had no limit event yet" }

  named = @find_named(place, service)

  // The machine goes first, since it may refuse.
  id = ContainerId { service, index: @services[service].containers.size }
  @machines[machine].admit(id, place.memory.bytes, place.at)
  prove remembers_strain(@services, @machines[machine], @facts.after(:place(place)))
  _ = @services[service].place(place.container, place.machine, place.at, named)
  proof strains_survive(old @services, @services)
  if edit @latest_by_name.get(place.container) is some(latest) { latest = id }
  @running_by_name[place.container] = Running { id, machine }
  @opened_at = @opened_at else place.at
  proof facts.memory_after(@facts, :place(place))
  proof facts.copies_after(@facts, :place(place))
  @facts = proof_only(@facts.after(:place(place)))
}

// Returns the position of the container that `replaces` means, if it's in the placement's service.
fn Cluster.find_named(self, place: Place, service: Size) -> Size? {
  id = try @latest_by_name[try place.replaces?.value]
  if id.service == service { id.index } else { none }
}

fn Cluster.sample(edit self, sample: Sample, source: Source) {
  claim fails == (old @facts).rules_out(:sample(sample))
  claim if succeeds { identical(@facts, (old @facts).after(:sample(sample))) }

  running = @running_by_name.get(sample.container) else return @stray_samples.push(source)
  @machines[running.machine].measure(running.id, sample.memory.bytes, sample.at)
  proof facts.memory_after(@facts, :sample(sample))
  proof facts.copies_after(@facts, :sample(sample))
  @facts = proof_only(@facts.after(:sample(sample)))
}

fn Cluster.kill(edit self, kill: Kill) {
  claim fails == (old @facts).rules_out(:kill(kill))
  claim if succeeds { identical(@facts, (old @facts).after(:kill(kill))) }
  claim if succeeds { keeps_shortages(@services, old @services, kill.at) }
  claim kill.reason is :evicted or @evictions == old @evictions

  // A death keeps the kill's reason, which decides how it's counted and whether it can be replaced.
  claim if succeeds {
    (old @running_by_name).get(kill.container) is some(running)
      and @container(running.id).death == Death { at: kill.at, reason: kill.reason }
  }

  Running { id, machine } = @running_by_name.swap_remove(kill.container)
    else fail Contradiction { problem: "container {kill.container} isn't running" }

  edit host = @machines[machine]
  used = host.used
  host.release(id, kill.at)
  if kill.reason is :evicted {
    (cause, over_until) = host.explain(id, kill.at, @opened_at)
    @evictions.push(Eviction {
      at: kill.at,
      victim: id,
      used,
      limit: host.limit,
      cause,
      overload_ended: if used > host.limit { none } else { over_until },
    })
  }

  prove remembers_strain(@services, @machines[machine], @facts.after(:kill(kill)))

  @services[id.service].kill(id.index, Death { at: kill.at, reason: kill.reason }, @opened_at)
  proof strains_survive(old @services, @services)
  proof facts.memory_after(@facts, :kill(kill))
  proof facts.copies_after(@facts, :kill(kill))
  @facts = proof_only(@facts.after(:kill(kill)))
}

// The rest of this file defines the terms that the claims use.

spec fn is_known(services: [Service], id: ContainerId) -> Bool {
  id.service < services.size and id.index < services[id.service].containers.size
}

spec fn container_in(services: [Service], id: ContainerId) -> Container {
  require is_known(services, id)

  services[id.service].containers[id.index]
}

// Whether `id` has the name, the service and the machine of a running container.
spec fn is_live(
  services: [Service],
  id: ContainerId,
  name: Str,
  running: SpecMap<Text, Live>,
) -> Bool {
  is_known(services, id)
    and container_in(services, id).name == name
    and running.get(name) is some(live)
    and services[id.service].name == live.service
    and container_in(services, id).machine == live.machine
}

spec fn has_victim(services: [Service], eviction: Eviction, evicted: Evicted) -> Bool {
  is_live(services, eviction.victim, evicted.kill.container, evicted.running)
    and eviction.at == evicted.kill.at
    and container_in(services, eviction.victim).death == Death { at: eviction.at, reason: :evicted }
}

// Whether the eviction has the use and the limit that the log gives its victim's machine.
spec fn has_load(eviction: Eviction, evicted: Evicted) -> Bool {
  evicted.running.get(evicted.kill.container) is some(victim)
    and eviction.used == memory_on(evicted.running, victim.machine)
    and evicted.limits.get(victim.machine) == eviction.limit
}

spec fn remembers_strain(services: [Service], machine: Machine, facts: Facts) -> Bool {
  then = machine.flashback else return true
  facts.strains.get(machine.name) is some(strain)
    and is_strain(services, machine.name, then, strain)
}

// Nothing that happens to a container later changes where it once ran.
proof fn strains_survive(before: [Service], after: [Service]) {
  require every id: ContainerId {
    if is_known(before, id) {
      is_known(after, id)
        and after[id.service].name == before[id.service].name
        and container_in(after, id).name == container_in(before, id).name
        and container_in(after, id).machine == container_in(before, id).machine
    }
  }

  claim every machine: Text, then: Flashback, strain: Strain {
    if is_strain(before, machine, then, strain) { is_strain(after, machine, then, strain) }
  }
}

// Whether the two agree about a machine that was over its limit, and about each of its tenants.
spec fn is_strain(services: [Service], machine: Str, then: Flashback, strain: Strain) -> Bool {
  then.until == strain.until
    and then.limit == strain.limit
    and then.used == memory_on(strain.running, machine)
    and every id, tenant in then.tenants {
      is_known(services, id)
        and is_live(services, id, container_in(services, id).name, strain.running)
        and strain.running.get(container_in(services, id).name) is some(live)
        and live.machine == machine
        and live.memory == tenant.memory
        and live.placed_at == tenant.placed_at
    }
}

spec fn is_timely(eviction: Eviction, evicted: Evicted) -> Bool {
  is_over = eviction.used > eviction.limit
  if eviction.cause is :unknown { return not is_over and eviction.overload_ended is none }

  evicted.strain is some(strain)
    and (eviction.overload_ended is none) == is_over
    and (eviction.overload_ended else eviction.at) == strain.until
    and eviction.at - strain.until <= 60s
}

// Whether the culprit was running on the victim's machine when the log last had that over its
// limit, and has it within it if the culprit is left out.
spec fn would_fit_without(services: [Service], culprit: Culprit, evicted: Evicted) -> Bool {
  if not is_known(services, culprit.id) { return false }
  name = container_in(services, culprit.id).name
  victim = evicted.running.get(evicted.kill.container) else return false
  strain = evicted.strain else return false
  live = strain.running.get(name) else return false
  is_live(services, culprit.id, name, strain.running)
    and live.machine == victim.machine
    and live.memory == culprit.bytes
    and memory_on(strain.running.without(name), victim.machine) <= strain.limit
    and memory_on(strain.running, victim.machine) > strain.limit
}

// Whether the log has the container placed in another instant than its first placement's.
spec fn came_after_opening(services: [Service], id: ContainerId, evicted: Evicted) -> Bool {
  is_known(services, id)
    and evicted.strain is some(strain)
    and strain.running.get(container_in(services, id).name) is some(live)
    and evicted.opened_at is some(opened_at)
    and live.placed_at != opened_at
}

spec fn Cluster.has_shortages_of(self, log: [Entry]) -> Bool {
  last = log.last() else return @services.is_empty()
  @end == last.event.at() and every service in @services {
    service.shortages.began_by(@end)
      and service.shortages.micros_until(@end) == micros_short(log, service.name)
  }
}

// Whether each service keeps its name and its past shortages, and a new one has had none.
spec fn keeps_shortages(services: [Service], before: [Service], at: Moment) -> Bool {
  services.size >= before.size and every index, service in services {
    if before.get(index) is some(earlier) {
      service.name == earlier.name and service.shortages.continues(earlier.shortages, at)
    } else {
      service.shortages.began_by(at) and service.shortages.micros_until(at) == 0
    }
  }
}

spec fn is_eviction(event: Event) -> Bool { event is :kill(kill) and kill.reason is :evicted }
