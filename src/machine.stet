// A machine's tenants, and the memory that they use.
import ./blame { Cause, Overload, Scene, Suspect }
import ./events { ByteCount }
import ./service { ContainerId }
import ./tenant { Tenant }

// How long after an overload has ended it still explains an eviction.
const max_eviction_lag = 60s

// Samples that were taken in one instant, with no other change to the machine between them.
data Scrape { at: Moment, overload_before: Overload? }

// All of a scene, for the claims to compare it with.
pub data Snapshot { until: Moment, used: Int, limit: Int, tenants: Map<ContainerId, Tenant> }

pub data TooMuchMemory {}

pub type Machine {
  pub readonly name: Text,
  pub readonly limit: ByteCount,
  pub readonly tenants: Map<ContainerId, Tenant> = Map(),
  pub readonly used: ByteCount = 0,
  overload: Overload? = none,
  window: Duration,  // How far back growth is measured.
  arrivals: Int = 0,
  overloads: Int = 0,
  scrape: Scrape? = none,  // Set only while the latest change is a sample.
  // The machine as it last was when over its limit. A tenant is added to the suspects only when
  // it's about to change, since listing them all for every sample would be slow.
  scene: Scene? = none,
  scenes: Int = 0,
  // The scene's cause, once it's been worked out. A drain may ask for it many times.
  pub readonly cause: Cause? = none,
  pub readonly snapshot: ProofOnly<Snapshot?> = proof_only(none),
}
  claim @used == @tenants.values().sum(tenant => tenant.memory)
  claim (@overload is not none) == (@used > @limit)
  claim (@scene is none) == (@snapshot is none) and (@cause is none or @scene is not none)
  claim if @scene is some(scene) and @snapshot is some(then) {
    scene.until == then.until
      and scene.used == then.used
      and scene.limit == then.limit
      and then.used > then.limit
  }
  // The scene's tenants are its suspects, and those that haven't changed since.
  claim every _, tenant in @tenants { tenant.changed_after <= @scenes }
  claim if @scene is some(scene) and @snapshot is some(then) { were_tenants(scene.suspects, then) }
  claim if @snapshot is some(then) {
    every id, tenant in @tenants {
      tenant.changed_after == @scenes or then.tenants.get(id) == tenant
    }
  }
  claim if @scene is some(scene) and @snapshot is some(then) {
    every id, _ in then.tenants {
      is_listed(scene.suspects, id)
        or (@tenants.get(id) is some(tenant) and tenant.changed_after != @scenes)
    }
  }
  claim @cause != :unknown
  claim if @cause is some(:arrival(culprit)) and @snapshot is some(then) {
    then.tenants.get(culprit.id)?.memory == culprit.bytes
      and then.used - culprit.bytes <= then.limit
  }

spec fn is_listed(suspects: [Suspect], id: ContainerId) -> Bool {
  any suspect in suspects { suspect.id == id }
}

spec fn were_tenants(suspects: [Suspect], then: Snapshot) -> Bool {
  every suspect in suspects {
    then.tenants.get(suspect.id) is some(tenant)
      and tenant.memory == suspect.memory
      and tenant.placed_at == suspect.placed_at
      and tenant.arrival == suspect.arrival
  }
}

pub spec fn Machine.sampled_at(self) -> Moment? { @scrape?.at }

// Whether the machine has a new scene if it was over its limit before a change, and otherwise its
// old one.
pub spec fn Machine.has_noted(self, before: Machine, at: Moment) -> Bool {
  if before.used <= before.limit { return @has_scene_of(before) }
  @cause is none
    and @snapshot is some(then)
    and then.until == at
    and then.used == before.used
    and then.limit == before.limit
    and identical(then.tenants, before.tenants)
}

pub spec fn Machine.has_scene_of(self, before: Machine) -> Bool {
  identical(@snapshot, before.snapshot) and @cause == before.cause
}

// Whether the cause that's been worked out, if any, blames no opening placement for arriving.
pub spec fn Machine.excuses_opening(self, opened_at: Moment?) -> Bool {
  if @cause is some(:arrival(culprit)) and @snapshot is some(then) {
    opened_at is not none and then.tenants.get(culprit.id)?.placed_at != opened_at
  } else {
    true
  }
}

// Whether `id` now has that memory, or is gone if it's none, and the other tenants are as before.
pub spec fn Machine.has_changed(self, before: Machine, id: ContainerId, memory: Int?) -> Bool {
  @tenants.get(id)?.memory == memory and every other: ContainerId {
    other == id or @tenants.get(other) == before.tenants.get(other)
  }
}

pub fn Machine.new(name: Str, limit: ByteCount, window: Duration) -> Machine {
  Machine { name, limit, window }
}

pub fn Machine.set_limit(edit self, limit: ByteCount, at: Moment) {
  claim @has_noted(old self, at) and @sampled_at() is none

  @note_scene(at)
  @overload = @overload_after(@overload, @used, limit, at)
  @scrape = none
  @limit = limit
}

pub fn Machine.admit(edit self, id: ContainerId, memory: ByteCount, at: Moment) {
  require not @tenants.has(id)
  claim fails == (old @used + memory > Int.max_value())
  claim if fails { identical(self, old self) }
  claim if succeeds {
    @used == old @used + memory and @has_changed(old self, id, memory)
  }

  claim if succeeds { @has_noted(old self, at) and @sampled_at() is none }

  used = @used.checked_add(memory) else fail TooMuchMemory {}
  @note_scene(at)
  @overload = @overload_after(@overload, used, @limit, at)
  @scrape = none
  @used = used
  @tenants[id] = Tenant {
    memory,
    placed_at: at,
    placed_with: memory,
    arrival: @arrivals,
    changed_after: @scenes,
  }

  @arrivals += 1
}

pub fn Machine.measure(edit self, id: ContainerId, memory: ByteCount, at: Moment) {
  require @tenants.has(id)
  claim fails == (old @used - (old @tenants)[id].memory + memory > Int.max_value())
  claim if fails { identical(self, old self) }
  claim if succeeds {
    @used == old @used - (old @tenants)[id].memory + memory and @has_changed(old self, id, memory)
  }

  claim if succeeds {
    @sampled_at() == at
      and if (old self).sampled_at() == at {
        @has_scene_of(old self)
      } else {
        @has_noted(old self, at)
      }
  }

  used = (@used - @tenants[id].memory).checked_add(memory) else fail TooMuchMemory {}

  // Only the whole scrape can end an overload, or the order of its samples would matter.
  scrape = if @scrape is some(ongoing) and ongoing.at == at {
    ongoing
  } else {
    @note_scene(at)
    Scrape { at, overload_before: @overload }
  }

  @note_suspect(id)
  @overload = @overload_after(scrape.overload_before, used, @limit, at)
  @scrape = scrape
  @used = used
  @tenants[id].measure(memory, at)
}

pub fn Machine.release(edit self, id: ContainerId, at: Moment) {
  require @tenants.has(id)
  claim @used == old @used - (old @tenants)[id].memory and @has_changed(old self, id, none)
  claim @has_noted(old self, at) and @sampled_at() is none
  claim if old @used > @limit { @scene is some(scene) and is_listed(scene.suspects, id) }

  used = @used - @tenants[id].memory
  @note_scene(at)
  @note_suspect(id)
  @overload = @overload_after(@overload, used, @limit, at)
  @scrape = none
  @used = used
  _ = @tenants.swap_remove(id)
}

// Returns an eviction's cause, once its victim has been released, and the moment that it's about.
// That's just before the kill, or else just before the end of a recent overload that the victim was
// in.
pub fn Machine.explain(
  edit self,
  victim: ContainerId,
  at: Moment,
  opened_at: Moment?,
) -> (Cause, Moment?) {
  proved require opened_at is not none and @excuses_opening(opened_at)
  claim identical(self, Machine { ..old self, cause: @cause }) and @excuses_opening(opened_at)
  claim if @scene is some(scene) and at - scene.until <= 60s and is_listed(scene.suspects, victim) {
    result.0 == @cause and result.1 == scene.until
  } else {
    result.0 is :unknown and result.1 is none
  }

  scene = @scene else return (:unknown, none)
  if at - scene.until > max_eviction_lag
      or scene.suspects.find_last_where(suspect => suspect.id == victim) is none {
    return (:unknown, none)
  }

  cause = @cause else blame.diagnose(@with_every_suspect(scene), opened_at)
  @cause = cause
  (cause, scene.until)
}

fn Machine.with_every_suspect(self, take scene: Scene) -> Scene {
  proved require @scene == scene
  claim result == Scene { ..old scene, suspects: result.suspects }
  claim @snapshot is some(then)
    and were_tenants(result.suspects, then)
    and every id, _ in then.tenants { is_listed(result.suspects, id) }

  scene.suspects.reserve(@tenants.size)
  for id, tenant in @tenants {
    invariant @snapshot is some(then) and every other, _ in then.tenants {
      is_listed(scene.suspects, other)
        or (_rest.has(other) and @tenants.get(other)?.changed_after != @scenes)
    }

    if tenant.changed_after != @scenes {
      scene.suspects.push(suspect_of(tenant, id, scene.overload.since - @window))
    }
  }

  scene
}

// Call this before each change, since any may be the one that ends an overload.
fn Machine.note_scene(edit self, at: Moment) {
  overload = @overload else return
  @scene = Scene { overload, until: at, used: @used, limit: @limit, suspects: [] }
  @scenes += 1
  @cause = none
  @snapshot = proof_only(Snapshot { until: at, used: @used, limit: @limit, tenants: @tenants })
}

// Call this before a tenant changes or leaves.
fn Machine.note_suspect(edit self, id: ContainerId) {
  require @tenants.has(id)

  edit scene = @scene else return
  edit tenant = @tenants[id]
  if tenant.changed_after == @scenes { return }
  scene.suspects.push(suspect_of(tenant, id, scene.overload.since - @window))
  tenant.changed_after = @scenes
}

// Call this before a change is made, since an overload that begins records the state before it.
fn Machine.overload_after(
  edit self,
  before: Overload?,
  used: Int,
  limit: ByteCount,
  at: Moment,
) -> Overload? {
  if used <= limit { return none }
  if before is some(ongoing) {
    return Overload { ..ongoing, highest_limit: max(ongoing.highest_limit, limit) }
  }

  @overloads += 1
  Overload { number: @overloads, since: at, highest_limit: @limit, arrivals_before: @arrivals }
}

fn suspect_of(tenant: Tenant, id: ContainerId, start: Moment) -> Suspect {
  Suspect {
    id,
    memory: tenant.memory,
    growth: tenant.growth_since(start),
    placed_at: tenant.placed_at,
    placed_with: tenant.placed_with,
    arrival: tenant.arrival,
  }
}
