// A machine's tenants, and the memory that they use.
import ./blame { Cause, Overload }
import ./events { ByteCount }
import ./flashback { Flashback }
import ./service { ContainerId }
import ./tenant { Tenant, Tenants }

// Samples that were taken in one instant, with no other change to the machine between them.
data Scrape { at: Moment, overload_before: Overload? }

type Change =
  | set_limit(ByteCount)
  | admit(ContainerId, ByteCount)
  | measure(ContainerId, ByteCount)
  | release(ContainerId)

pub data TooMuchMemory {}

pub type Machine {
  pub readonly name: Text,
  pub readonly limit: ByteCount,
  pub readonly tenants: Tenants = Map(),
  pub readonly used: ByteCount = 0,
  overload: Overload? = none,
  window: Duration,  // How far back growth is measured.
  arrivals: Int = 0,
  overloads: Int = 0,
  version: Int = 0,        // This goes up with every change.
  scrape: Scrape? = none,  // Set only while the latest change is a sample.
  // The machine as it last was when over its limit.
  pub readonly flashback: Flashback? = none,
}
  claim @used == @tenants.values().sum(tenant => tenant.memory)
  claim (@overload is not none) == (@used > @limit)
  claim every _, tenant in @tenants { tenant.version <= @version }
  claim if @flashback is some(then) { then.version <= @version and then.can_rewind(@tenants) }

pub fn Machine.new(name: Str, limit: ByteCount, window: Duration) -> Machine {
  Machine { name, limit, window }
}

pub fn Machine.set_limit(edit self, limit: ByteCount, at: Moment) {
  claim @has_noted(old self, at) and @sampled_at() is none

  @apply(:set_limit(limit), @used, at)
}

pub fn Machine.admit(edit self, id: ContainerId, memory: ByteCount, at: Moment) {
  require not @tenants.has(id)
  claim fails == (old @used + memory > Int.max_value())
  claim if fails { identical(self, old self) }
  claim if succeeds {
    @used == old @used + memory and @has_changed(old self, id, memory)
  }

  claim if succeeds { @has_noted(old self, at) and @sampled_at() is none }

  used = @used.checked_add(memory) else fail TooMuchMemory {}
  @apply(:admit(id, memory), used, at)
}

pub fn Machine.measure(edit self, id: ContainerId, memory: ByteCount, at: Moment) {
  require @tenants.has(id)
  claim fails == (old @used - (old @tenants)[id].memory + memory > Int.max_value())
  claim if fails { identical(self, old self) }
  claim if succeeds {
    @used == old @used - (old @tenants)[id].memory + memory and @has_changed(old self, id, memory)
  }

  claim if succeeds {
    @sampled_at() == at
      and if (old self).sampled_at() == at {
        @has_flashback_of(old self)
      } else {
        @has_noted(old self, at)
      }
  }

  used = (@used - @tenants[id].memory).checked_add(memory) else fail TooMuchMemory {}
  @apply(:measure(id, memory), used, at)
}

pub fn Machine.release(edit self, id: ContainerId, at: Moment) {
  require @tenants.has(id)
  claim @used == old @used - (old @tenants)[id].memory and @has_changed(old self, id, none)
  claim @has_noted(old self, at) and @sampled_at() is none
  claim if old @used > @limit { @flashback is some(then) and then.has_saved(id) }

  @apply(:release(id), @used - @tenants[id].memory, at)
}

// Every change is made here. `used` is what the tenants will add up to. It's inline so that a
// sample doesn't pay for the other kinds of change.
inline fn Machine.apply(edit self, change: Change, used: ByteCount, at: Moment) {
  proved require @used_after(change) == used

  limit = if change is :set_limit(new_limit) { new_limit } else { @limit }
  is_sample = change is :measure(_, _)

  // Any change may end an overload, so the machine is remembered as it was. But a scrape counts as
  // one change, or the order of its samples would matter.
  var overload_before = @overload
  if is_sample and @scrape is some(ongoing) and ongoing.at == at {
    overload_before = ongoing.overload_before
  } else if @overload is some(overload) {
    @flashback = Flashback(at, @version, @used, @limit, overload, @window, @tenants)
  }

  @overload = @overload_after(overload_before, used, limit, at)
  @scrape = if is_sample { Scrape { at, overload_before } } else { none }
  @used = used
  @limit = limit
  @version += 1
  match change {
    :set_limit(_) => {}
    :admit(id, memory) => {
      @tenants[id] = Tenant {
        memory,
        placed_at: at,
        placed_with: memory,
        arrival: @arrivals,
        version: @version,
      }

      @arrivals += 1
    }
    :measure(id, memory) => {
      edit tenant = @tenants[id]
      if edit @flashback is some(then) { then.save(id, tenant) }
      tenant.measure(memory, at, @version)
    }
    :release(id) => {
      if edit @flashback is some(then) { then.save(id, @tenants[id]) }
      _ = @tenants.swap_remove(id)
    }
  }
}

// Returns the overload that a change to that use and limit would leave the machine in. One that
// begins is given the next number, and records the machine as it is before the change.
fn Machine.overload_after(
  edit self,
  before: Overload?,
  used: Int,
  limit: ByteCount,
  at: Moment,
) -> Overload? {
  if used <= limit { return none }
  if before is some(ongoing) {
    return Overload { ..ongoing, highest_limit: max(ongoing.highest_limit, limit) }
  }

  @overloads += 1
  Overload { number: @overloads, since: at, highest_limit: @limit, arrivals_before: @arrivals }
}

// Returns an eviction's cause, once its victim has been released, and the moment that it's about.
// That's just before the kill, or else just before the end of a recent overload that the victim was
// in.
pub fn Machine.explain(
  edit self,
  victim: ContainerId,
  at: Moment,
  opened_at: Moment?,
) -> (Cause, Moment?) {
  proved require opened_at is not none and @excuses_opening(opened_at)
  claim identical(self, Machine { ..old self, flashback: @flashback })
  claim @has_moment_of(old self) and @excuses_opening(opened_at)
  claim if old @flashback is some(then) and at - then.until <= 60s and then.has_saved(victim) {
    result.0 == @flashback?.cause and result.1 == then.until
  } else {
    result.0 is :unknown and result.1 is none
  }

  edit then = @flashback else return (:unknown, none)
  cause = then.explain(victim, at, @tenants, opened_at)
  (cause, if cause is :unknown { none } else { then.until })
}

// The rest of this file defines the terms that the claims use.

pub spec fn Machine.sampled_at(self) -> Moment? { @scrape?.at }

// What the tenants would add up to, or none if the change can't be made.
spec fn Machine.used_after(self, change: Change) -> Int? {
  match change {
    :set_limit(_) => @used
    :admit(id, memory) => if @tenants.has(id) { none } else { @used + memory }
    :measure(id, memory) => @used - (try @tenants.get(id)).memory + memory
    :release(id) => @used - (try @tenants.get(id)).memory
  }
}

// Whether `id` now has that memory, or is gone if it's none, and the other tenants are as before.
pub spec fn Machine.has_changed(self, before: Machine, id: ContainerId, memory: Int?) -> Bool {
  @tenants.get(id)?.memory == memory and every other: ContainerId {
    other == id or @tenants.get(other) == before.tenants.get(other)
  }
}

// Whether the machine has a new flashback if it was over its limit before a change, and otherwise
// its old one.
pub spec fn Machine.has_noted(self, before: Machine, at: Moment) -> Bool {
  if before.used <= before.limit { return @has_flashback_of(before) }
  @flashback is some(then)
    and then.cause is none
    and then.until == at
    and then.used == before.used
    and then.limit == before.limit
    and identical(then.tenants, before.tenants)
}

pub spec fn Machine.has_flashback_of(self, before: Machine) -> Bool {
  @has_moment_of(before) and @flashback?.cause == before.flashback?.cause
}

// Whether the two remember the same moment, or none.
pub spec fn Machine.has_moment_of(self, before: Machine) -> Bool {
  then = @flashback else return before.flashback is none
  before.flashback is some(earlier) and then.is_same_moment(earlier)
}

pub spec fn Machine.excuses_opening(self, opened_at: Moment?) -> Bool {
  then = @flashback else return true
  then.excuses_opening(opened_at)
}
