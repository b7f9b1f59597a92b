// A service's containers, and which of them replaced which.
import ./events { Reason, Replicas }
import ./shortages { Shortages }
import ./vacancies { Vacancies }

// How long before an eviction is logged its replacement may start, while the victim shuts down.
const max_head_start = 60s

// Positions in the cluster's list of services, and in that service's list of containers.
pub data ContainerId { service: Size, index: Size }

pub data Death { at: Moment, reason: Reason }

// A container's links are positions in its own service's list, so they can't lead to another
// service.
pub data Container {
  name: Text,
  machine: Text,
  placed_at: Moment,
  death: Death? = none,
  predecessor: Size? = none,
  successor: Size? = none,
  cover: Size? = none,  // The spare that took its place, if that doesn't count as a replacement.
}

pub type Service {
  pub readonly name: Text,
  pub readonly containers: List<Container> = [],
  pub readonly wanted: Replicas = 0,
  pub readonly running: Int = 0,
  pub readonly shortages: Shortages = Shortages(),
  // There are never more than the service is short by, so a later scale-up isn't mistaken for a
  // replacement.
  vacancies: Vacancies = Vacancies(),
  // Spares were placed above strength, as in an upgrade that starts the new copy first. They're
  // the running containers from `spares_from` on, and never more than the service is over by.
  spares_from: Size = 0,
  spare_count: Int = 0,
}
  // The links agree in both directions, so nobody replaces two containers or is replaced twice.
  claim every index, container in @containers {
    if container.predecessor is some(predecessor) {
      predecessor < @containers.size and @containers[predecessor].successor == index
    }
  }
  claim every index, container in @containers {
    if container.successor is some(successor) {
      successor < @containers.size and @containers[successor].predecessor == index
    }
  }
  // A replacement was placed after its predecessor, so a chain can't run in a circle.
  claim every index, container in @containers { (container.successor else index + 1) > index }
  // A container that's still running, or that was scaled down, is never shown as replaced.
  claim every container in @containers { container.successor is none or is_replaceable(container) }
  claim every index: Size {
    if @vacancies.has(index) { awaits_replacement(@containers, index) }
  }
  claim @vacancies.size <= max(@wanted - @running, 0)
  claim @running == @containers.count(container => container.death is none)
  claim @shortages.is_short() == (@running < @wanted)
  claim @shortages.vacancy == @vacancies.oldest()

spec fn is_replaceable(container: Container) -> Bool {
  container.death is some(death) and death.reason != :scale_down
}

spec fn awaits_replacement(containers: [Container], index: Size) -> Bool {
  index < containers.size
    and is_replaceable(containers[index])
    and containers[index].successor is none
}

// Whether the two differ only in their links.
spec fn is_same_life(a: Container, b: Container) -> Bool {
  a.name == b.name and a.machine == b.machine and a.placed_at == b.placed_at and a.death == b.death
}

pub fn Service.new(name: Str) -> Service { Service { name } }

pub fn Service.scale(edit self, replicas: Replicas, at: Moment) {
  claim @wanted == replicas and @name == old @name and @shortages.continues(old @shortages, at)

  @vacancies.limit_to(replicas - @running)
  @wanted = replicas
  @shortages.record(at, @running < @wanted, @vacancies.oldest())
  while @spare_count > max(@running - @wanted, 0) { _ = @promote_spare() }
}

// Adds a container, and returns its position. It replaces the one at `named`, if that can be
// replaced, and otherwise fills the oldest vacancy if there is one.
pub fn Service.place(edit self, name: Str, machine: Str, at: Moment, named: Size? = none) -> Size {
  require if named is some(index) { index < @containers.size }
  claim result == old @containers.size and @containers.size == result + 1
  claim if named is some(index) and awaits_replacement(old @containers, index) {
    @containers[result].predecessor == index
  } else {
    @containers[result].predecessor == (old @vacancies).oldest()
  }

  // If the predecessor had a vacancy, that's the only one to close. Any other closes only if there
  // would be more than the copies that are missing.
  claim if @containers[result].predecessor is some(filled) and (old @vacancies).has(filled) {
    every other: Size {
      @vacancies.has(other) == (other != filled and (old @vacancies).has(other))
    }
  } else {
    @vacancies.size == min(old @vacancies.size, max(@wanted - @running, 0))
  }

  claim is_same_life(@containers[result], Container { name, machine, placed_at: at })
  claim every i in 0..result { is_same_life(@containers[i], (old @containers)[i]) }
  claim @running == old @running + 1 and @shortages.continues(old @shortages, at)

  chosen = @choose_predecessor(named)
  index = @containers.size
  @containers.push(Container { name, machine, placed_at: at })
  @running += 1
  if @running > @wanted { @spare_count += 1 } else { @spares_from = @containers.size }
  if chosen is some(predecessor) {
    join(edit @containers, predecessor, index)
    @vacancies.close(predecessor)
  }

  @vacancies.limit_to(@wanted - @running)  // A named predecessor may have had no vacancy.
  @shortages.record(at, @running < @wanted, @vacancies.oldest())
  index
}

fn Service.choose_predecessor(self, named: Size?) -> Size? {
  if named is some(index) and can_be_replaced(@containers[index]) { return index }
  @vacancies.oldest()
}

fn can_be_replaced(container: Container) -> Bool {
  death = container.death else return false
  death.reason != :scale_down and container.successor is none
}

// `opened_at` is the time of the log's opening placements.
pub fn Service.kill(edit self, index: Size, death: Death, opened_at: Moment?) {
  require index < @containers.size, @containers[index].death is none
  claim @running == old @running - 1 and @shortages.continues(old @shortages, death.at)
  claim @containers.size == old @containers.size
  claim is_same_life(@containers[index], Container { ..(old @containers)[index], death })
  claim every i in 0..@containers.size {
    i == index or is_same_life(@containers[i], (old @containers)[i])
  }

  @containers[index].death = death
  @running -= 1
  @shortages.record(death.at, @running < @wanted, @vacancies.oldest())
  if index >= @spares_from {
    @spare_count -= 1
  } else if @spare_count > 0 {
    spare = @promote_spare()
    if was_placed_for(@containers[spare], @containers[index], death, opened_at) {
      join(edit @containers, index, spare)
    } else {
      @containers[index].cover = spare
    }
  } else if death.reason != :scale_down and @vacancies.size < @wanted - @running {
    @vacancies.add(index)
    @shortages.record(death.at, true, @vacancies.oldest())
  }
}

// Makes the oldest spare a regular container, and returns its position.
fn Service.promote_spare(edit self) -> Size {
  var spare = @spares_from
  while @containers[spare].death is not none { spare += 1 }
  @spares_from = spare + 1
  @spare_count -= 1
  spare
}

// Returns the positions of a container and of each one that took over from it, in turn.
pub fn Service.succession(self, first: Size) -> List<Size> {
  var chain: List<Size> = [first], last = first
  while @containers[last].successor is some(next) {
    chain.push(next)
    last = next
  }

  chain
}

// An upgrade is known well ahead of time, and an eviction a little. A crash isn't, but a log's
// clock may be too coarse to show that a replacement came after the death that it answered.
fn was_placed_for(spare: Container, dead: Container, death: Death, opened_at: Moment?) -> Bool {
  if spare.predecessor is not none { return false }  // Its placement named another container.

  head_start = death.at - spare.placed_at

  // An opening placement doesn't say when its container really started.
  may_be_early = spare.machine != dead.machine and spare.placed_at != opened_at
  match death.reason {
    :upgrade => true
    :evicted => head_start == 0s or (may_be_early and head_start <= max_head_start)
    :crash => head_start == 0s
    :scale_down => false
  }
}

fn join(edit containers: [Container], predecessor: Size, successor: Size) {
  containers[predecessor].successor = successor
  containers[successor].predecessor = predecessor
}
