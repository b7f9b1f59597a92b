// The dead containers of one service that await a replacement, in the order that they died. Each is
// known by its position in the service's list of containers.

pub type Vacancies {
  pub readonly size: Int = 0,
  is_open: List<Bool> = [],  // By position. A Set is slower in a large outage.
  // A closed vacancy stays here until it reaches either end, since taking each one out of the
  // middle would take quadratic time after a large outage.
  queue: Deque<Size> = Deque(),
}

pub fn Vacancies.new() -> Vacancies { Vacancies {} }

pub fn Vacancies.has(self, index: Size) -> Bool { @is_open.get(index) == true }

pub fn Vacancies.oldest(self) -> Size? { @queue.first() }

// A container dies only once, so `index` mustn't have been added before.
pub fn Vacancies.add(edit self, index: Size) {
  @is_open.grow_to(index + 1, false)
  @is_open[index] = true
  @size += 1
  @queue.push_back(index)
}

// Closes the container's vacancy, if it has one open.
pub fn Vacancies.close(edit self, index: Size) {
  if not @has(index) { return }
  @is_open[index] = false
  @size -= 1
  while @queue.first() is some(first) and not @is_open[first] { @queue.pop_front() }
  while @queue.last() is some(last) and not @is_open[last] { @queue.pop_back() }
}

// Cancels the newest vacancies, until there are no more than the copies that are missing.
pub fn Vacancies.limit_to(edit self, missing: Int) {
  while @size > missing and @queue.last() is some(newest) { @close(newest) }
}
