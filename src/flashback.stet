// Remembers the last moment that a machine was over its limit, to explain the evictions after it.
//
// Three types describe that moment:
// - A Flashback is what the replay keeps. Almost every change to an overloaded machine makes a new
//   one, so copying all the tenants would be slow. It saves a tenant only when that's about to
//   change, and relies on the machine for the others.
// - A blame.Scene lists every tenant. A Flashback makes one when an eviction needs a cause.
// - A facts.Strain is the same moment, worked out from the log alone. Only the proofs have it, and
//   cluster.stet claims that each machine's Flashback agrees with it.
import ./blame { Cause, Overload, Scene, Suspect }
import ./events { ByteCount }
import ./service { ContainerId }
import ./tenant { Tenant, Tenants }

// How long after an overload has ended it still explains an eviction.
const max_eviction_lag = 60s

// A machine as it was just before a change at `until`.
pub type Flashback {
  pub readonly until: Moment,
  pub readonly version: Int,  // The machine's, at that moment.
  pub readonly used: ByteCount,
  pub readonly limit: ByteCount,
  overload: Overload,
  window: Duration,           // How far back growth is measured.
  saved: List<Suspect> = [],  // The tenants that have changed or left since.
  // This is kept once it's been worked out, since a drain may ask for it many times.
  pub readonly cause: Cause? = none,
  // The whole copy that the code avoids making, for the claims to compare with.
  pub readonly tenants: ProofOnly<Tenants>,
}
  claim @used > @limit
  claim were_tenants(@saved, @tenants)
  claim @cause != :unknown
  claim if @cause is some(:arrival(culprit)) {
    @tenants.get(culprit.id)?.memory == culprit.bytes and @used - culprit.bytes <= @limit
  }

pub fn Flashback.new(
  until: Moment,
  version: Int,
  used: ByteCount,
  limit: ByteCount,
  overload: Overload,
  window: Duration,
  tenants: Tenants,
) -> Flashback {
  proved require used > limit

  Flashback { until, version, used, limit, overload, window, tenants: proof_only(tenants) }
}

// Keeps a tenant as it is, unless it has changed or arrived since that moment.
pub fn Flashback.save(edit self, id: ContainerId, tenant: Tenant) {
  proved require tenant.version > @version or @tenants.get(id) == tenant

  if @is_unchanged(tenant) { @saved.push(@suspect(id, tenant)) }
}

// Returns the cause of an eviction at `at`, whose victim has left the machine. It's unknown unless
// the victim was there at this moment, and that was recent. `now` is the machine's tenants.
pub fn Flashback.explain(
  edit self,
  victim: ContainerId,
  at: Moment,
  now: Tenants,
  opened_at: Moment?,
) -> Cause {
  proved require @can_rewind(now) and opened_at is not none and @excuses_opening(opened_at)
  claim @is_same_moment(old self) and @can_rewind(now) and @excuses_opening(opened_at)
  claim if at - @until <= 60s and @has_saved(victim) {
    result == @cause
  } else {
    result is :unknown
  }

  if at - @until > max_eviction_lag
      or @saved.find_last_where(suspect => suspect.id == victim) is none {
    return :unknown
  }

  cause = @cause else blame.diagnose(@scene(now), opened_at)
  @cause = cause
  cause
}

fn Flashback.scene(self, now: Tenants) -> Scene {
  proved require @can_rewind(now)
  claim result.overload == @overload and result.used == @used and result.limit == @limit
  claim were_tenants(result.suspects, @tenants)
    and every id, _ in @tenants { is_listed(result.suspects, id) }

  var suspects = copy @saved
  suspects.reserve(now.size)
  for id, tenant in now {
    invariant every other, _ in @tenants {
      is_listed(suspects, other)
        or (_rest.has(other) and now.get(other) is some(same) and same.version <= @version)
    }

    if @is_unchanged(tenant) { suspects.push(@suspect(id, tenant)) }
  }

  Scene { overload: @overload, used: @used, limit: @limit, suspects }
}

fn Flashback.is_unchanged(self, tenant: Tenant) -> Bool { tenant.version <= @version }

fn Flashback.suspect(self, id: ContainerId, tenant: Tenant) -> Suspect {
  Suspect {
    id,
    memory: tenant.memory,
    growth: tenant.growth_since(@overload.since - @window),
    placed_at: tenant.placed_at,
    placed_with: tenant.placed_with,
    arrival: tenant.arrival,
  }
}

// The rest of this file defines the terms that the claims use.

// Whether the tenants of that moment are the saved ones, and those of `now` that are no newer.
pub spec fn Flashback.can_rewind(self, now: Tenants) -> Bool {
  (every id, tenant in now { tenant.version > @version or @tenants.get(id) == tenant })
    and every id, _ in @tenants {
      @has_saved(id) or (now.get(id) is some(tenant) and tenant.version <= @version)
    }
}

pub spec fn Flashback.has_saved(self, id: ContainerId) -> Bool { is_listed(@saved, id) }

pub spec fn Flashback.is_same_moment(self, other: Flashback) -> Bool {
  @until == other.until
    and @version == other.version
    and @used == other.used
    and @limit == other.limit
    and identical(@tenants, other.tenants)
}

// Whether the cause that's been worked out, if any, blames no opening placement for arriving.
pub spec fn Flashback.excuses_opening(self, opened_at: Moment?) -> Bool {
  if @cause is some(:arrival(culprit)) {
    opened_at is not none and @tenants.get(culprit.id)?.placed_at != opened_at
  } else {
    true
  }
}

spec fn is_listed(suspects: [Suspect], id: ContainerId) -> Bool {
  any suspect in suspects { suspect.id == id }
}

spec fn were_tenants(suspects: [Suspect], tenants: Tenants) -> Bool {
  every suspect in suspects {
    tenants.get(suspect.id) is some(tenant)
      and tenant.memory == suspect.memory
      and tenant.placed_at == suspect.placed_at
      and tenant.arrival == suspect.arrival
  }
}
