// A container on a machine, with as much of its memory's history as it takes to measure growth.
import ./events { ByteCount }
import ./service { ContainerId }

// A past reading of a tenant's memory, and when the next one superseded it.
pub data Reading { memory: ByteCount, until: Moment }

pub data Tenant {
  memory: ByteCount,
  placed_at: Moment,
  placed_with: ByteCount,
  arrival: Int,  // How many containers came to the machine before this one.
  version: Int,  // The machine's, just after this one arrived or was last measured.
  // The past readings that are lower than every later one, oldest first.
  lows: List<Reading> = [],
}

pub type Tenants = Map<ContainerId, Tenant>

pub fn Tenant.measure(edit self, memory: ByteCount, at: Moment, version: Int) {
  claim self == Tenant { ..old self, memory, version, lows: @lows }

  @lows.push(Reading { memory: @memory, until: at })
  while @lows.last() is some(low) and low.memory >= memory { _ = @lows.pop() }
  @memory = memory
  @version = version
}

// Returns how far the tenant's memory is above the lowest that it has been since `start`.
pub fn Tenant.growth_since(self, start: Moment) -> Int {
  lowest = @lows.get(@lows.partition_point(low => low.until < start)) else return 0
  @memory - lowest.memory
}
