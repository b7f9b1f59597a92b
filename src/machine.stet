// A machine's tenants, and the memory that they use.
import ./events { ByteCount }
import ./service { ContainerId }

// A past reading of a tenant's memory, and when the next one superseded it.
pub data Reading { memory: ByteCount, until: Moment }

pub data Tenant {
  memory: ByteCount,
  placed_at: Moment,
  placed_with: ByteCount,
  arrival: Int,  // How many containers came to the machine before this one.
  // The past readings that are lower than every later one, oldest first.
  lows: List<Reading> = [],
}

// An unbroken stretch of time over the limit.
pub data Overload {
  number: Int,  // Tells a machine's overloads apart, since two may begin in one instant.
  since: Moment,
  highest_limit: ByteCount,  // Counting the one from just before it began.
  arrivals_before: Int,
}

// Samples that were taken in one instant, with no other change to the machine between them.
data Scrape { at: Moment, overload_before: Overload? }

pub data TooMuchMemory {}

pub type Machine {
  pub readonly name: Text,
  pub readonly limit: ByteCount,
  pub readonly tenants: Map<ContainerId, Tenant> = Map(),
  pub readonly used: ByteCount = 0,
  pub readonly overload: Overload? = none,
  arrivals: Int = 0,
  overloads: Int = 0,
  scrape: Scrape? = none,  // Set only while the latest change is a sample.
}
  claim @used == @tenants.values().sum(tenant => tenant.memory)
  claim (@overload is not none) == (@used > @limit)

// Whether `id` now has that memory, or is gone if it's none, and the other tenants are as before.
pub spec fn Machine.has_changed(self, before: Machine, id: ContainerId, memory: Int?) -> Bool {
  @tenants.get(id)?.memory == memory and every other: ContainerId {
    other == id or @tenants.get(other) == before.tenants.get(other)
  }
}

pub fn Machine.new(name: Str, limit: ByteCount) -> Machine { Machine { name, limit } }

pub fn Machine.set_limit(edit self, limit: ByteCount, at: Moment) {
  @overload = @overload_after(@overload, @used, limit, at)
  @scrape = none
  @limit = limit
}

pub fn Machine.admit(edit self, id: ContainerId, memory: ByteCount, at: Moment) {
  require not @tenants.has(id)
  claim fails == (old @used + memory > Int.max_value())
  claim if fails { identical(self, old self) }
  claim if succeeds {
    @used == old @used + memory and @has_changed(old self, id, memory)
  }

  used = @used.checked_add(memory) else fail TooMuchMemory {}
  @overload = @overload_after(@overload, used, @limit, at)
  @scrape = none
  @used = used
  @tenants[id] = Tenant { memory, placed_at: at, placed_with: memory, arrival: @arrivals }
  @arrivals += 1
}

pub fn Machine.measure(edit self, id: ContainerId, memory: ByteCount, at: Moment) {
  require @tenants.has(id)
  claim fails == (old @used - (old @tenants)[id].memory + memory > Int.max_value())
  claim if fails { identical(self, old self) }
  claim if succeeds {
    @used == old @used - (old @tenants)[id].memory + memory and @has_changed(old self, id, memory)
  }

  used = (@used - @tenants[id].memory).checked_add(memory) else fail TooMuchMemory {}

  // Only the whole scrape can end an overload, or the order of its samples would matter.
  scrape = if @scrape is some(ongoing) and ongoing.at == at {
    ongoing
  } else {
    Scrape { at, overload_before: @overload }
  }

  @overload = @overload_after(scrape.overload_before, used, @limit, at)
  @scrape = scrape
  @used = used
  @tenants[id].measure(memory, at)
}

pub fn Machine.release(edit self, id: ContainerId, at: Moment) {
  require @tenants.has(id)
  claim @used == old @used - (old @tenants)[id].memory and @has_changed(old self, id, none)

  used = @used - @tenants[id].memory
  @overload = @overload_after(@overload, used, @limit, at)
  @scrape = none
  @used = used
  _ = @tenants.swap_remove(id)
}

// Call this before a change is made, since an overload that begins records the state before it.
fn Machine.overload_after(
  edit self,
  before: Overload?,
  used: Int,
  limit: ByteCount,
  at: Moment,
) -> Overload? {
  if used <= limit { return none }
  if before is some(ongoing) {
    return Overload { ..ongoing, highest_limit: max(ongoing.highest_limit, limit) }
  }

  @overloads += 1
  Overload { number: @overloads, since: at, highest_limit: @limit, arrivals_before: @arrivals }
}

fn Tenant.measure(edit self, memory: ByteCount, at: Moment) {
  @lows.push(Reading { memory: @memory, until: at })
  while @lows.last() is some(low) and low.memory >= memory { _ = @lows.pop() }
  @memory = memory
}

// Returns how far the tenant's memory is above the lowest that it has been since `start`.
pub fn Tenant.growth_since(self, start: Moment) -> Int {
  lowest = @lows.get(@lows.partition_point(low => low.until < start)) else return 0
  @memory - lowest.memory
}
