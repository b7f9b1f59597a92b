// Decides what used up a machine's memory.
import ./machine { Machine, Overload, Tenant }
import ./service { ContainerId }

// An arrival that fitted can be blamed if it came no longer than this before the overload, and
// holds more than this many times the largest growth.
const max_arrival_age = 5m
const growth_multiple = 4

pub data Culprit {
  id: ContainerId,
  bytes: Int,  // Its growth, or for an arrival, all of its memory at the eviction.
  placed_with: Int,
  overload: Overload,  // The one that it's blamed for.
}

pub type Cause =
  | arrival(Culprit)
  | growth(Culprit)
  | limit_cut(from: Int)
  // Nothing was enough by itself. `is_from_start` if the overload has lasted since the log opened.
  | shared(arrived: Int, grown: Int, limit_cut_from: Int?, is_from_start: Bool)
  | within_limit  // The log doesn't show the machine running out.

pub fn Cause.culprit(self) -> Culprit? {
  match self {
    :arrival(culprit) | :growth(culprit) => culprit
    :limit_cut(_) | :shared(_, _, _, _) | :within_limit => none
  }
}

// Call this just before an eviction, while the victim is still a tenant. Growth is measured from
// `window` before the machine went over its limit. `opened_at` is the time of the log's opening
// placements.
pub fn diagnose(machine: Machine, window: Duration, opened_at: Moment?) -> Cause {
  // An arrival is blamed only if the machine is over its limit, and the other tenants would fit.
  claim if result is :arrival(culprit) {
    machine.tenants.has(culprit.id)
      and culprit.bytes == machine.tenants[culprit.id].memory
      and total(machine) > machine.limit
      and total(machine) - machine.tenants[culprit.id].memory <= machine.limit
  }

  // It's never one of the opening placements.
  claim if result is :arrival(culprit) { machine.tenants.get(culprit.id)?.placed_at != opened_at }

  // And one is blamed whenever that's so of a later tenant that didn't fit.
  claim if machine.overload is some(overload) {
    every _, tenant in machine.tenants {
      if tenant.placed_at != opened_at
          and tenant.arrival >= overload.arrivals_before
          and total(machine) - tenant.memory <= machine.limit {
        result is :arrival(_)
      }
    }
  }

  // Nothing is blamed on a machine that has room.
  claim (result is :within_limit) == (total(machine) <= machine.limit)

  overload = machine.overload else return :within_limit
  if decisive_arrival(machine, overload, opened_at) is some(culprit) { return :arrival(culprit) }
  if machine.used <= overload.highest_limit { return :limit_cut(overload.highest_limit) }

  start = overload.since - window
  if recent_arrival(machine, overload, start, opened_at) is some(culprit) {
    return :arrival(culprit)
  }

  if decisive_growth(machine, overload, start) is some(culprit) { return :growth(culprit) }

  var arrived = 0, grown = 0
  for _, tenant in machine.tenants {
    if did_not_fit(tenant, overload, opened_at) {
      brought = min(tenant.placed_with, tenant.memory)
      arrived += brought
      grown += tenant.memory - brought
    } else {
      grown += tenant.growth_since(start)
    }
  }

  cut_from = if overload.highest_limit > machine.limit { overload.highest_limit } else { none }
  :shared(arrived, grown, cut_from, overload.since == opened_at)
}

spec fn total(machine: Machine) -> Int { machine.tenants.values().sum(tenant => tenant.memory) }

// Whether the machine has been over its limit ever since this tenant arrived. An opening placement
// isn't an arrival, since it stands for a container that was already running.
fn did_not_fit(tenant: Tenant, overload: Overload, opened_at: Moment?) -> Bool {
  tenant.placed_at != opened_at and tenant.arrival >= overload.arrivals_before
}

fn would_fit_without(machine: Machine, bytes: Int) -> Bool { machine.used - bytes <= machine.limit }

// Returns the first arrival that didn't fit, and without which the rest would.
fn decisive_arrival(machine: Machine, overload: Overload, opened_at: Moment?) -> Culprit? {
  claim result is not none or every _, tenant in machine.tenants {
    not did_not_fit(tenant, overload, opened_at) or machine.used - tenant.memory > machine.limit
  }

  var first: Culprit? = none, first_arrival = 0
  for id, tenant in machine.tenants {
    if not did_not_fit(tenant, overload, opened_at)
        or not would_fit_without(machine, tenant.memory) {
      continue
    }

    if first is none or tenant.arrival < first_arrival {
      first = Culprit { id, bytes: tenant.memory, placed_with: tenant.placed_with, overload }
      first_arrival = tenant.arrival
    }
  }

  first
}

// Returns the largest recent arrival, if the rest would fit without it and no growth comes near its
// size. A tie goes to the later one.
fn recent_arrival(
  machine: Machine,
  overload: Overload,
  start: Moment,
  opened_at: Moment?,
) -> Culprit? {
  var largest: Culprit? = none, largest_rank = (0, 0), most_growth = 0
  for id, tenant in machine.tenants {
    most_growth = max(most_growth, tenant.growth_since(start))
    if tenant.placed_at == opened_at or overload.since - tenant.placed_at > max_arrival_age {
      continue
    }

    if largest is none or (tenant.memory, tenant.arrival) > largest_rank {
      largest = Culprit { id, bytes: tenant.memory, placed_with: tenant.placed_with, overload }
      largest_rank = (tenant.memory, tenant.arrival)
    }
  }

  culprit = try largest
  dwarfs_growth = culprit.bytes > i128(most_growth) * growth_multiple
  if dwarfs_growth and would_fit_without(machine, culprit.bytes) { culprit } else { none }
}

// Returns the tenant that grew the most, if the machine would fit without that growth. A tie goes
// to the later arrival.
fn decisive_growth(machine: Machine, overload: Overload, start: Moment) -> Culprit? {
  var largest: Culprit? = none, largest_rank = (0, 0)
  for id, tenant in machine.tenants {
    bytes = tenant.growth_since(start)
    if not would_fit_without(machine, bytes) { continue }
    if largest is none or (bytes, tenant.arrival) > largest_rank {
      largest = Culprit { id, bytes, placed_with: tenant.placed_with, overload }
      largest_rank = (bytes, tenant.arrival)
    }
  }

  largest
}
