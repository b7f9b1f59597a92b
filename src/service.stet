// A service's containers, and which of them replaced which.
import sorted { SortedSet }
import ./events { Reason, Replicas }
import ./shortages { Shortages }

// Positions in the cluster's list of services, and in that service's list of containers.
pub data ContainerId { service: Size, index: Size }

pub data Death { at: Moment, reason: Reason }

// A container's links are positions in its own service's list, so they can't lead to another
// service.
pub data Container {
  name: Text,
  machine: Text,
  placed_at: Moment,
  death: Death? = none,
  predecessor: Size? = none,
  successor: Size? = none,
}

pub type Service {
  pub readonly name: Text,
  pub readonly containers: List<Container> = [],
  pub readonly wanted: Replicas = 0,
  pub readonly running: Int = 0,
  pub readonly shortages: Shortages = Shortages(),
  // Dead containers that await a replacement, in the order that they died. There are never more
  // than the service is short by, so a later scale-up isn't mistaken for a replacement.
  vacancies: Deque<Size> = Deque(),
  // Containers that were placed above strength, as in an upgrade that starts the new copy first.
  // There are never more than the service is over by.
  spares: SortedSet<Size> = SortedSet(),
}

pub fn Service.new(name: Str) -> Service { Service { name } }

pub fn Service.scale(edit self, replicas: Replicas, at: Moment) {
  @wanted = replicas
  @shortages.record(at, @running < @wanted)
  while @vacancies.size > max(@wanted - @running, 0) { @vacancies.pop_back() }
  while @spares.size() > max(@running - @wanted, 0) { _ = @spares.pop_first() }
}

// Adds a container, which fills the oldest vacancy if there is one, and returns its position.
pub fn Service.place(edit self, name: Str, machine: Str, at: Moment) -> Size {
  index = @containers.size
  @containers.push(Container { name, machine, placed_at: at })
  @running += 1
  @shortages.record(at, @running < @wanted)
  if @vacancies.pop_front() is some(predecessor) {
    join(edit @containers, predecessor, index)
  } else if @running > @wanted {
    _ = @spares.add(index)
  }

  index
}

pub fn Service.kill(edit self, index: Size, death: Death) {
  require index < @containers.size, @containers[index].death is none

  @containers[index].death = death
  @running -= 1
  @shortages.record(death.at, @running < @wanted)
  if @spares.remove(index) { return }

  if @spares.pop_first() is some(spare) {
    if was_placed_for(@containers[spare], death) { join(edit @containers, index, spare) }
  } else if death.reason != :scale_down and @vacancies.size < @wanted - @running {
    @vacancies.push_back(index)
  }
}

// Returns the positions of a container and of each one that took over from it, in turn.
pub fn Service.succession(self, first: Size) -> List<Size> {
  var chain: List<Size> = [first], last = first
  while @containers[last].successor is some(next) {
    chain.push(next)
    last = next
  }

  chain
}

// Only an upgrade is known ahead of time. But a log's clock may be too coarse to show that any
// other replacement came after the death that it answered.
fn was_placed_for(spare: Container, death: Death) -> Bool {
  match death.reason {
    :upgrade => true
    :evicted | :crash => spare.placed_at == death.at
    :scale_down => false
  }
}

fn join(edit containers: [Container], predecessor: Size, successor: Size) {
  containers[predecessor].successor = successor
  containers[successor].predecessor = predecessor
}
