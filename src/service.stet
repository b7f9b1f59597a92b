// A service's containers, and which of them replaced which.
import ./events { Reason, Replicas, is_opening_placement }
import ./shortages { Shortages }
import ./vacancies { Vacancies }

// How long before an eviction is logged its replacement may start, while the victim shuts down.
const max_head_start = 60s

// Positions in the cluster's list of services, and in that service's list of containers.
pub data ContainerId { service: Size, index: Size }

pub data Death { at: Moment, reason: Reason }

// A container's links are positions in its own service's list, so they can't lead to another
// service.
pub data Container {
  name: Text,
  machine: Text,
  placed_at: Moment,
  death: Death? = none,
  predecessor: Size? = none,
  successor: Size? = none,
  cover: Size? = none,  // The spare that took its place, if that wasn't guessed to replace it.
  // The two ends of a `replaces` that counts. They're joined only once the named one is dead.
  named: Size? = none,
  named_by: Size? = none,
}

// Spares were placed above strength, as in an upgrade that starts the new copy first. They're the
// running containers from position `from` on, and never more than the service is over by.
data Spares { from: Size = 0, count: Int = 0 }

pub type Service {
  pub readonly name: Text,
  pub readonly containers: List<Container> = [],
  pub readonly wanted: Replicas = 0,
  pub readonly running: Int = 0,
  pub readonly shortages: Shortages = Shortages(),
  // There are never more than the service is short by, so a later scale-up isn't mistaken for a
  // replacement.
  vacancies: Vacancies = Vacancies(),
  spares: Spares = Spares {},
}
  // The links agree in both directions, so nobody replaces two containers or is replaced twice.
  claim every index, container in @containers {
    if container.predecessor is some(predecessor) {
      predecessor < @containers.size and @containers[predecessor].successor == index
    }
  }
  claim every index, container in @containers {
    if container.successor is some(successor) {
      successor < @containers.size and @containers[successor].predecessor == index
    }
  }
  // A replacement was placed after its predecessor, so a chain can't run in a circle.
  claim every index, container in @containers { (container.successor else index + 1) > index }
  // A container that's still running, or that was scaled down, is never shown as replaced.
  claim every container in @containers { container.successor is none or is_replaceable(container) }
  // A named container is replaced by the one that named it as soon as it can be, and by no other.
  claim every index, container in @containers {
    if container.named_by is some(namer) {
      index < namer < @containers.size
        and @containers[namer].named == index
        and container.successor == if is_replaceable(container) { namer } else { none }
    }
  }
  // And the one that named it replaces no other.
  claim every index, container in @containers {
    if container.named is some(named) {
      named < index
        and @containers[named].named_by == index
        and (container.predecessor else named) == named
    }
  }
  claim every method {
    @containers.size >= old @containers.size
      and every index, container in old @containers { @containers[index].named == container.named }
  }
  // No guess has been made yet about a spare, or about a container that has a vacancy.
  claim every index, container in @containers {
    index < @spares.from or container.predecessor is none or container.named is not none
  }
  claim every index: Size {
    if @vacancies.has(index) { may_be_vacant(@containers, index) }
  }
  claim @vacancies.size <= max(@wanted - @running, 0)
  claim @running == @containers.count(container => container.death is none)
  claim @shortages.is_short() == (@running < @wanted)
  claim @shortages.vacancy == @vacancies.oldest()

spec fn is_replaceable(container: Container) -> Bool {
  container.death is some(death) and death.reason != :scale_down
}

spec fn may_be_vacant(containers: [Container], index: Size) -> Bool {
  index < containers.size
    and is_replaceable(containers[index])
    and (containers[index].successor is none or containers[index].named_by is not none)
}

// Whether a `replaces` that means this container counts.
spec fn counts(container: Container) -> Bool {
  container.named_by is none and (container.death is none or is_replaceable(container))
}

// Whether the two differ only in their links.
spec fn is_same_life(a: Container, b: Container) -> Bool {
  a.name == b.name and a.machine == b.machine and a.placed_at == b.placed_at and a.death == b.death
}

pub fn Service.new(name: Str) -> Service { Service { name } }

pub fn Service.scale(edit self, replicas: Replicas, at: Moment) {
  claim @wanted == replicas and @name == old @name and @shortages.continues(old @shortages, at)

  @vacancies.limit_to(replicas - @running)
  @wanted = replicas
  while @spares.count > max(@running - @wanted, 0) { _ = @spares.promote(@containers) }
  @shortages.record(at, @running < @wanted, @vacancies.oldest())
}

// Adds a container, and returns its position. It fills the vacancy of the one at `named`, if that
// name counts, and otherwise the oldest.
pub fn Service.place(edit self, name: Str, machine: Str, at: Moment, named: Size? = none) -> Size {
  require if named is some(index) { index < @containers.size }
  claim result == old @containers.size and @containers.size == result + 1
  claim if named is some(index) and counts((old @containers)[index]) {
    @containers[result].named == index
  } else if (old @vacancies).oldest() is some(oldest) and @containers[oldest].named_by is none {
    @containers[result].named is none and @containers[result].predecessor == oldest
  } else {
    @containers[result].named is none and @containers[result].predecessor is none
  }

  // If it fills a vacancy, that's the only one to close. Any other closes only if there would be
  // more than the copies that are missing.
  claim if (@containers[result].named else (old @vacancies).oldest()) is some(filled)
      and (old @vacancies).has(filled) {
    every other: Size {
      @vacancies.has(other) == (other != filled and (old @vacancies).has(other))
    }
  } else {
    @vacancies.size == min(old @vacancies.size, max(@wanted - @running, 0))
  }

  claim is_same_life(@containers[result], Container { name, machine, placed_at: at })
  claim every i in 0..result { is_same_life(@containers[i], (old @containers)[i]) }
  claim @running == old @running + 1 and @shortages.continues(old @shortages, at)

  index = @containers.size
  @containers.push(Container { name, machine, placed_at: at })
  @running += 1
  if @running > @wanted { @spares.count += 1 } else { @spares.from = @containers.size }
  if named is some(predecessor) and can_be_named(@containers[predecessor]) {
    believe(edit @containers, predecessor, index)
    @vacancies.close(predecessor)
  } else if @vacancies.oldest() is some(oldest) {
    if @containers[oldest].named_by is none { join(edit @containers, oldest, index) }
    @vacancies.close(oldest)
  }

  @vacancies.limit_to(@wanted - @running)  // A named predecessor may have had no vacancy.
  @shortages.record(at, @running < @wanted, @vacancies.oldest())
  index
}

fn can_be_named(container: Container) -> Bool {
  container.named_by is none and container.death?.reason != :scale_down
}

// Takes a placement's word for its predecessor, in place of any guess.
fn believe(edit containers: [Container], named: Size, namer: Size) {
  containers[namer].named = named
  containers[named].named_by = namer
  if containers[named].successor is some(guessed) { containers[guessed].predecessor = none }
  if containers[named].death is not none { join(edit containers, named, namer) }
}

// `opened_at` is the time of the log's opening placements.
pub fn Service.kill(edit self, index: Size, death: Death, opened_at: Moment?) {
  require index < @containers.size, @containers[index].death is none
  claim @running == old @running - 1 and @shortages.continues(old @shortages, death.at)
  claim @containers.size == old @containers.size
  claim is_same_life(@containers[index], Container { ..(old @containers)[index], death })
  claim every i in 0..@containers.size {
    i == index or is_same_life(@containers[i], (old @containers)[i])
  }

  @containers[index].death = death
  if @containers[index].named_by is some(namer) and death.reason != :scale_down {
    join(edit @containers, index, namer)
  }

  @running -= 1
  if index >= @spares.from {
    @spares.count -= 1
  } else if @spares.count > 0 {
    spare = @spares.promote(@containers)
    if was_placed_for(@containers[spare], @containers[index], death, opened_at) {
      join(edit @containers, index, spare)
    } else {
      @containers[index].cover = spare
    }
  } else if death.reason != :scale_down and @vacancies.size < @wanted - @running {
    @vacancies.add(index)
  }

  @shortages.record(death.at, @running < @wanted, @vacancies.oldest())
}

// Makes the oldest spare a regular container, and returns its position.
fn Spares.promote(edit self, containers: [Container]) -> Size {
  var spare = @from
  while containers[spare].death is not none { spare += 1 }
  @from = spare + 1
  @count -= 1
  spare
}

// Returns the positions of a container and of each one that took over from it, in turn.
pub fn Service.succession(self, first: Size) -> List<Size> {
  var chain: List<Size> = [first], last = first
  while @containers[last].successor is some(next) {
    chain.push(next)
    last = next
  }

  chain
}

// An upgrade is known well ahead of time, and an eviction a little. A crash isn't, but a log's
// clock may be too coarse to show that a replacement came after the death that it answered.
fn was_placed_for(spare: Container, dead: Container, death: Death, opened_at: Moment?) -> Bool {
  if spare.named is not none or dead.named_by is not none { return false }

  head_start = death.at - spare.placed_at

  // An opening placement doesn't say when its container really started.
  may_be_early =
    spare.machine != dead.machine and not is_opening_placement(spare.placed_at, opened_at)
  match death.reason {
    :upgrade => true
    :evicted => head_start == 0s or (may_be_early and head_start <= max_head_start)
    :crash => head_start == 0s
    :scale_down => false
  }
}

fn join(edit containers: [Container], predecessor: Size, successor: Size) {
  containers[predecessor].successor = successor
  containers[successor].predecessor = predecessor
}
