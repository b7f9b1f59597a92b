// Charges each eviction, and each moment below strength, to one origin, and adds up what each cost.
import ./cluster { Cluster }
import ./origins { Origin }
import ./service { ContainerId }

pub data Cost {
  evictions: Int = 0,
  knock_ons: Int = 0,
  // Time below strength. Several services' can add up to more than a Duration holds.
  micros: i128 = 0,
}

fn Cost.add(edit self, other: Cost) {
  @evictions += other.evictions
  @knock_ons += other.knock_ons
  @micros += other.micros
}

// One eviction or one stretch below strength. `service` is the position of the one that it hit.
data Charge { origin: Origin, service: Size, at: Moment, cost: Cost }

// All that's charged to one origin.
pub data Account {
  origin: Origin,
  first: Moment,
  cost: Cost = Cost {},
  micros_by_service: Map<Size, Int> = Map(),
}

// Returns the names of the services that it hit, starting with the one that lost the most time.
pub fn Account.services_hit(self, cluster: Cluster) -> List<Text> {
  hits = @micros_by_service.map((service, micros) => (-micros, copy cluster.services[service].name))
  hits.sorted().map(((_, name)) => name)
}

// Returns the account of each origin that's charged anything, worst first. If `only` is a
// service's position, it counts just what hit that service.
pub fn rank_origins(cluster: Cluster, only: Size?) -> List<Account> {
  var charges = all_charges(cluster)
  charges.retain(charge => only is none or only == charge.service)
  var accounts = add_up(charges)
  accounts.sort_by(
    account => (-account.cost.evictions, -account.cost.micros, account.origin.wording())
  )
  accounts
}

pub fn total(accounts: [Account]) -> Cost {
  var sum = Cost {}
  for account in accounts { sum.add(account.cost) }
  sum
}

fn all_charges(cluster: Cluster) -> List<Charge> {
  var charges = List<Charge>(), origin_by_victim = Map<ContainerId, Origin>()
  for index, traced in origins.trace_evictions(cluster) {
    eviction = cluster.evictions[index]
    cost = Cost { evictions: 1, knock_ons: if traced.is_knock_on { 1 } else { 0 } }
    charges.push(Charge {
      origin: traced.origin,
      service: eviction.victim.service,
      at: eviction.at,
      cost,
    })

    origin_by_victim[eviction.victim] = traced.origin
  }

  for index, service in cluster.services {
    for stretch in service.shortages.stretches(cluster.end) {
      origin = origins.shortage_origin(cluster, index, stretch.vacancy, origin_by_victim)
      cost = Cost { micros: (stretch.to - stretch.from).micros() }
      charges.push(Charge { origin, service: index, at: stretch.from, cost })
    }
  }

  charges
}

fn add_up(charges: [Charge]) -> List<Account> {
  var accounts = Map<Origin, Account>()
  for charge in charges {
    edit account = accounts.get_or_insert_by(charge.origin, () => {
      Account { origin: charge.origin, first: charge.at }
    })

    account.first = min(account.first, charge.at)
    account.cost.add(charge.cost)
    account.micros_by_service.get_or_insert(charge.service, 0) += Int(charge.cost.micros)
  }

  accounts.values()
}
