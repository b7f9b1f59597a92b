// The places that one service's dead containers left, and that no placement has filled yet, oldest
// first. Each is known by the dead container's position in the service's list. That container may
// have a replacement already, if a placement named it while it was still running.

pub type Vacancies {
  pub readonly size: Int = 0,
  is_open: List<Bool> = [],  // By position. A Set is slower in a large outage.
  // A closed vacancy stays here until it reaches either end, since taking each one out of the
  // middle would take quadratic time after a large outage.
  queue: Deque<Size> = Deque(),
}
  claim @size == @is_open.count(is_open => is_open)
  // Every open vacancy is in the queue, and both of its ends are open.
  claim lists_all(@queue, @is_open)
  claim if @queue.first() is some(first) { @is_open[first] }
  claim if @queue.last() is some(last) { @is_open[last] }

spec fn lists_all(queue: Deque<Size>, is_open: [Bool]) -> Bool {
  (every i in 0..queue.size { queue[i] < is_open.size }) and every index in 0..is_open.size {
    if is_open[index] { queue.has(index) }
  }
}

pub fn Vacancies.new() -> Vacancies { Vacancies {} }

pub fn Vacancies.has(self, index: Size) -> Bool { @is_open.get(index) == true }

pub fn Vacancies.oldest(self) -> Size? {
  claim if result is some(index) { @has(index) } else { @size == 0 }

  @queue.first()
}

// A container dies only once, so `index` mustn't have been added before.
pub fn Vacancies.add(edit self, index: Size) {
  require not @has(index)
  claim @size == old @size + 1
  claim every other: Size { @has(other) == (other == index or (old self).has(other)) }

  @is_open.grow_to(index + 1, false)
  @is_open[index] = true
  @size += 1
  @queue.push_back(index)
}

// Closes the container's vacancy, if it has one open.
pub fn Vacancies.close(edit self, index: Size) {
  claim @size == old @size - if (old self).has(index) { 1 } else { 0 }
  claim every other: Size { @has(other) == (other != index and (old self).has(other)) }

  if not @has(index) { return }
  @is_open[index] = false
  @size -= 1
  while @queue.first() is some(first) and not @is_open[first] {
    invariant lists_all(@queue, @is_open)

    spec before = @queue
    @queue.pop_front()
    prove every i in 0..@queue.size { @queue[i] == before[i + 1] }
    prove every i in 1..before.size { before[i] == @queue[i - 1] }
  }

  while @queue.last() is some(last) and not @is_open[last] {
    invariant lists_all(@queue, @is_open)
    invariant if @queue.first() is some(first) { @is_open[first] }

    spec before = @queue
    @queue.pop_back()
    prove every i in 0..@queue.size { @queue[i] == before[i] }
  }
}

// Cancels the newest vacancies, until there are no more than the copies that are missing.
pub fn Vacancies.limit_to(edit self, missing: Int) {
  claim @size == min(old @size, max(missing, 0))
  claim every index: Size {
    if @has(index) { (old self).has(index) }
  }

  claim if old @size <= missing { identical(self, old self) }

  while @size > missing and @queue.last() is some(newest) { @close(newest) }
}
