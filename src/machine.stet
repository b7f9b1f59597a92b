// A machine's tenants, and the memory that they use.
import ./events { ByteCount }
import ./service { ContainerId }

pub data Tenant { memory: ByteCount }
pub data TooMuchMemory {}

pub type Machine {
  pub readonly name: Text,
  pub readonly limit: ByteCount,
  pub readonly tenants: Map<ContainerId, Tenant> = Map(),
  pub readonly used: ByteCount = 0,
}

pub fn Machine.new(name: Str, limit: ByteCount) -> Machine { Machine { name, limit } }

pub fn Machine.set_limit(edit self, limit: ByteCount) { @limit = limit }

pub fn Machine.admit(edit self, id: ContainerId, memory: ByteCount) {
  require not @tenants.has(id)

  @used = @used.checked_add(memory) else fail TooMuchMemory {}
  @tenants[id] = Tenant { memory }
}

pub fn Machine.measure(edit self, id: ContainerId, memory: ByteCount) {
  edit tenant = @tenants.get(id) else panic("a running container is a tenant of its machine")
  @used = (@used - tenant.memory).checked_add(memory) else fail TooMuchMemory {}
  tenant.memory = memory
}

pub fn Machine.release(edit self, id: ContainerId) {
  tenant = @tenants.swap_remove(id) else panic("a running container is a tenant of its machine")
  @used -= tenant.memory
}
